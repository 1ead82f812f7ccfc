// Takes 14 minutes. PROGRAM is the built server, and PORT is a free port.
import tasks
import ../test/support/caller { with_server }
import ../test/support/unread { Unread, finished_call, stopped_call }

fn main() {
  with_server(port => {
    _ = tasks.all(
      () => read_after(7m, finished_call(port, "finished", 60)),
      () => tasks.map([2, 9, 12, 14, 64], categories => {
        read_after(14m, stopped_call(port, "stopped-{categories}", categories))
      }),
    )
  })
}

fn read_after(pause: Duration, take call: Unread) {
  _ = tasks.sleep(pause)
  call.read_report()
}
