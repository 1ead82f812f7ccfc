// Handles one connection, which carries one call.
import net
import tasks
import server/listener { Connection }
import ./plan { Invalid, Plan }
import ./wire

pub const options: listener.Options = listener.Options {
  shutdown_timeout: 4s,
  files_per_connection: 0,
  memory_per_connection: 32 << 20,
  limits: tasks.Limits { cpu: :per_slice(10s), memory: 128 << 20 },
}

pub fn handle_call(edit connection: Connection) {
  run_call(edit connection) catch Invalid(e) {
    connection.send(wire.error_line(:invalid, e.message))
  }
}

fn run_call(edit connection: Connection) {
  :start(start) = receive(edit connection)
  plan = Plan(start.options, start.forbidden)
  total = plan.wanted_pairs().size
  connection.send(wire.encode(:started(wire.Started { update: start.update, total })))
}

fn receive(edit connection: Connection) -> wire.FromCaller {
  connection.mark_idle()  // A shutdown doesn't wait for a caller who has yet to speak.
  wire.decode(connection.read_line(wire.max_line_size))
}

pub fn send_goodbye(socket: net.Conn, reason: listener.EndReason) {
  line = match reason {
    :full => wire.error_line(:full, "the server has no room for this call")
    :idle => wire.error_line(:timed_out, "the caller was silent for too long")
    :draining => wire.error_line(:shutting_down, "the server is shutting down")
    :too_long => wire.error_line(:too_long, "a line is over {wire.max_line_size} bytes")
    :stopped(_) | :closed | :aborted => return
  }

  _ = Net.write(socket, line)
}
