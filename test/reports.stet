// Runs the built server on real sockets, whose buffers decide how much of a report is on its way.
import net
import tasks
import ./support/caller { check, with_server }
import ./support/unread { Unread, finished_call, stopped_call }

fn main() {
  with_server(port => {
    late_lines(port)
    calling_again(port)
  })

  shutting_down()
}

fn late_lines(port: net.Port) {
  _ = tasks.map([false, true], repeats => {
    tasks.all(
      () => send_late(finished_call(port, "finished-{repeats}", 60), repeats),
      () => tasks.map([9, 10, 12, 14, 64], categories => {
        send_late(stopped_call(port, "stopped-{categories}-{repeats}", categories), repeats)
      }),
    )
  })
}

// Sends a blank line, or repeats the last answer, in a pause before the report.
fn send_late(take call: Unread, repeats: Bool) {
  _ = tasks.sleep(3s)
  line = if repeats { copy call.last_answer } else { "" }
  call.send(line)
  call.read_report()
}

// The caller leaves its end of each connection open.
fn calling_again(port: net.Port) {
  var calls = List<Unread>()
  for _ in 0..2 {
    var call = finished_call(port, "again", 2)
    started = Clock.monotonic()
    call.read_report()
    check(Clock.monotonic() - started < 1s, "the connection should close straight after `done`")
    calls.push(call)
  }
}

// A report that has all been written doesn't hold up a shutdown, though it hasn't been read.
fn shutting_down() {
  var calls = List<Unread>(), stopping = Clock.monotonic()
  with_server(port => {
    calls = [2, 9].map(categories => stopped_call(port, "unread-{categories}", categories))
    _ = tasks.sleep(3s)
    stopping = Clock.monotonic()
  })

  check(Clock.monotonic() - stopping < 3s, "a shutdown shouldn't wait for a caller to read")
}
