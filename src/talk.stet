// Handles one connection, which carries one call.
import net
import tasks
import server/listener { Connection }
import ./call { Call, Ending, Gap }
import ./ledger { Ledger }
import ./plan { Invalid, Plan }
import ./updates
import ./wire

// Somebody may have to go and look for the car.
const answer_timeout = 15m

pub const options: listener.Options = listener.Options {
  shutdown_timeout: 4s,
  files_per_connection: 0,
  memory_per_connection: 32 << 20,
  limits: tasks.Limits { cpu: :per_slice(10s), memory: 128 << 20 },
}

pub fn handle_call(edit connection: Connection) {
  run_call(edit connection) catch Invalid(e) {
    connection.send(wire.error_line(:invalid, e.message))
  }
}

fn run_call(edit connection: Connection) {
  :start(start) = receive(edit connection)
    else fail Invalid { message: "the first message must be a start" }
  hold = updates.hold(start.update)
    else return connection.send(wire.error_line(:busy, "{start.update} already has a call open"))

  var call = Call(Plan(start.options, start.forbidden), start.attempts)
  send(edit connection, :started(wire.Started { update: start.update, total: call.ledger.total() }))
  connection.flush()
  connection.idle_timeout = answer_timeout
  ending = pick_cars(edit connection, edit call)

  // This comes before the report, so a caller who has read that can call again at once.
  hold.end()
  send_report(edit connection, call, ending)
}

fn pick_cars(edit connection: Connection, edit call: Call) -> Ending {
  loop {
    if call.ending is some(ending) { return ending }
    call.advance()
    if call.proposal is some(car) {
      question = wire.Question {
        id: call.ledger.accepted.size + call.ledger.refused.size + 1,
        car: call.ledger.plan.name_options(car),
        covered: call.ledger.covered.size,
      }

      send(edit connection, :ask(question))
      take_answer(edit connection, edit call, question.id)
    } else if call.ending is none and listener.is_draining() {
      // A hard plan can go a long while without a read, which is what usually notices a shutdown.
      connection.mark_idle()
      fail listener.EndReason.draining
    }

    let_others_run()
  }
}

// A bad answer gets an error, and the question stands, so that a slip doesn't cost the whole call.
fn take_answer(edit connection: Connection, edit call: Call, id: Int) {
  loop {
    apply_answer(edit call, id, receive(edit connection)) catch Invalid(e) {
      connection.send(wire.error_line(:invalid, e.message))
      continue
    }

    return
  }
}

fn apply_answer(edit call: Call, id: Int, answer: wire.FromCaller) {
  match answer {
    :accept(acceptance) if acceptance.id == id => call.accept()
    :refuse(refusal) if refusal.id == id => {
      call.refuse(call.ledger.plan.find_options(refusal.lacking))
    }
    :stop => call.stop()
    :accept(_) | :refuse(_) | :start(_) => fail Invalid { message: "question {id} needs an answer" }
  }
}

fn send_report(edit connection: Connection, call: Call, ending: Ending) {
  plan = call.ledger.plan
  for car in call.ledger.accepted {
    send(edit connection, :test(wire.Test { car: plan.name_options(car) }))
    let_others_run()
  }

  for Gap { pair, reason } in call.gaps() {
    send(edit connection, :gap(wire.Gap { pair: plan.name_options([pair.low, pair.high]), reason }))
    let_others_run()
  }

  send(edit connection, :done(summarize(call.ledger, ending)))
}

fn summarize(ledger: Ledger, ending: Ending) -> wire.Summary {
  wire.Summary {
    ending,
    tests: ledger.accepted.size,
    refused: ledger.refused.size,
    covered: ledger.covered.size,
    gaps: ledger.missing.size,
    total: ledger.total(),
  }
}

// Only a shutdown cancels a call.
fn let_others_run() {
  if not tasks.yield_now() { fail listener.EndReason.draining }
}

fn send(edit connection: Connection, message: wire.FromServer) {
  connection.send(wire.encode(message))
}

fn receive(edit connection: Connection) -> wire.FromCaller {
  connection.mark_idle()  // A shutdown doesn't wait for a caller who has yet to speak.
  wire.decode(connection.read_line(wire.max_line_size))
}

pub fn send_goodbye(socket: net.Conn, reason: listener.EndReason) {
  line = match reason {
    :full => wire.error_line(:full, "the server has no room for this call")
    :idle => wire.error_line(:timed_out, "the caller was silent for too long")
    :draining => wire.error_line(:shutting_down, "the server is shutting down")
    :too_long => wire.error_line(:too_long, "a line is over {wire.max_line_size} bytes")
    :stopped(_) | :closed | :aborted => return
  }

  _ = Net.write(socket, line)
}
