// Sees a call's report through to the caller. A write only hands it to this machine's system, and
// once the socket is closed, that drops what's left within minutes, or at once if anything arrives.
import net
import tasks
import server/listener { Connection }
import ./time_limits { Phase, max_pause }

// Nothing wakes a task when the caller's system takes more output, so we have to look. We look
// often for the end of the report, which frees the call's place in the server. Seeing that the
// caller is still reading only restarts `max_pause`, so that can wait longer.
const end_check_interval = 100ms
const progress_check_interval = 1s

// Runs `write`, ends the output, and waits until the caller's system has all of it. Any input is
// ignored. This gives up if the caller neither sends nor takes anything for `max_pause`.
pub fn deliver(edit connection: Connection, write: fn(edit Connection) fails listener.EndReason) {
  socket = connection.socket
  Phase.report.begin(edit connection)
  tasks.cancel_when(
    () => {
      write(edit connection)
      connection.flush()
      Net.shutdown(socket)
      wait_until_taken(socket)
    },
    () => ignore_input(socket),
  )

  // The wait was cut short, so the listener shouldn't begin another.
  if Net.unacked_bytes(socket) > 0 { Net.close(socket) }
}

// The first looks come quickly, since a call keeps its place in the server meanwhile.
fn wait_until_taken(socket: net.ConnId) {
  var interval = 1ms
  while Net.unacked_bytes(socket) > 0 and not listener.is_draining() {
    if tasks.sleep(interval) is not :woke { return }
    interval = min(interval * 2, end_check_interval)
  }
}

// Returns once the caller has been idle for `max_pause`, or has reset the connection.
fn ignore_input(socket: net.ConnId) {
  var deadline = Clock.monotonic() + max_pause, taken = bytes_taken(socket)
  while Clock.monotonic() < deadline and tasks.yield_now() {
    var input = List<u8>()
    match tasks.limit_waits(progress_check_interval, () => Net.read(socket, edit input, 1 << 16)) {
      :ok(_) | :timed_out => {}
      // A caller who has closed just its sending side may still be reading. Every read now returns
      // at once, so this sleep stands in for its wait.
      :closed if Net.peek(socket) is not :broken => _ = tasks.sleep(progress_check_interval)
      :closed | :canceled | :malformed => return
    }

    taken_before = replace(edit taken, bytes_taken(socket))
    if not input.is_empty() or taken != taken_before { deadline = Clock.monotonic() + max_pause }
  }
}

fn bytes_taken(socket: net.ConnId) -> Int { Net.bytes_written(socket) - Net.unacked_bytes(socket) }
