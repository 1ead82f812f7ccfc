// Handles one connection, which carries one call.
import net
import tasks
import server/listener { Connection }
import ./call { Call }
import ./plan { Invalid, Plan }
import ./report
import ./updates
import ./wire

// Somebody may have to go and look for the car.
const answer_timeout = 15m

pub const options: listener.Options = listener.Options {
  shutdown_timeout: 4s,
  files_per_connection: 0,
  memory_per_connection: 32 << 20,
  limits: tasks.Limits { cpu: :per_slice(10s), memory: 128 << 20 },
}

pub fn handle_call(edit connection: Connection) {
  claim never uses Connection.send except [send, send_error]

  run_call(edit connection) catch Invalid(e) { send_error(edit connection, :invalid, e.message) }
}

fn run_call(edit connection: Connection) {
  :start(start) = receive(edit connection)
    else fail Invalid { message: "the first message must be a start" }
  hold = updates.hold(start.update)
    else return send_error(edit connection, :busy, "{start.update} already has a call open")

  var call = Call(Plan(start.options, start.forbidden), start.attempts)
  send(edit connection, call, report.started(call, start.update))
  connection.flush()
  connection.idle_timeout = answer_timeout
  pick_cars(edit connection, edit call)

  // This comes before the report, so a caller who has read that can call again at once.
  hold.end()
  send_report(edit connection, call)
}

fn pick_cars(edit connection: Connection, edit call: Call) {
  while call.ending is none {
    call.advance()
    if call.proposal is not none {
      send(edit connection, call, report.question(call))
      take_answer(edit connection, edit call)
    } else if call.ending is none and listener.is_draining() {
      // A hard plan can go a long while without a read, which is what usually notices a shutdown.
      connection.mark_idle()
      fail listener.EndReason.draining
    }

    let_others_run()
  }
}

// A bad answer gets an error, and the question stands, so that a slip doesn't cost the whole call.
fn take_answer(edit connection: Connection, edit call: Call) {
  loop {
    apply_answer(edit call, receive(edit connection)) catch Invalid(e) {
      send_error(edit connection, :invalid, e.message)
      continue
    }

    return
  }
}

fn apply_answer(edit call: Call, answer: wire.FromCaller) {
  id = call.answers() + 1
  match answer {
    :accept(acceptance) if acceptance.id == id => call.accept()
    :refuse(refusal) if refusal.id == id => {
      call.refuse(call.ledger.plan.find_options(refusal.lacking))
    }
    :stop => call.stop()
    :accept(_) | :refuse(_) | :start(_) => fail Invalid { message: "question {id} needs an answer" }
  }
}

fn send_report(edit connection: Connection, call: Call) {
  for at in 0..call.ledger.accepted.size {
    send(edit connection, call, report.test_at(call, at))
    let_others_run()
  }

  for gap in call.gaps() {
    send(edit connection, call, report.gap(call, gap))
    let_others_run()
  }

  send(edit connection, call, report.summary(call))
}

// Only a shutdown cancels a call.
fn let_others_run() {
  if not tasks.yield_now() { fail listener.EndReason.draining }
}

fn send(edit connection: Connection, call: Call, message: wire.FromServer) {
  proved require report.is_true(message, call)

  connection.send(wire.encode(message))
}

fn send_error(edit connection: Connection, code: wire.Code, message: Str) {
  connection.send(wire.error_line(code, message))
}

fn receive(edit connection: Connection) -> wire.FromCaller {
  connection.mark_idle()  // A shutdown doesn't wait for a caller who has yet to speak.
  wire.decode(connection.read_line(wire.max_line_size))
}

pub fn send_goodbye(socket: net.Conn, reason: listener.EndReason) {
  line = match reason {
    :full => wire.error_line(:full, "the server has no room for this call")
    :idle => wire.error_line(:timed_out, "the caller was silent for too long")
    :draining => wire.error_line(:shutting_down, "the server is shutting down")
    :too_long => wire.error_line(:too_long, "a line is over {wire.max_line_size} bytes")
    :stopped(_) | :closed | :aborted => return
  }

  _ = Net.write(socket, line)
}
