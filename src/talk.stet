// Handles one connection, which carries one call.
import net
import tasks
import server/listener { Connection }
import ./call { Call }
import ./delivery { deliver }
import ./garage { Garage, has_listing, is_listed_for }
import ./plan { Invalid, Option, Plan, are_called, has_catalog, has_pairings, is_called, obeys }
import ./report
import ./tested { Entry, find_tests, has_entries, has_pair }
import ./time_limits { Phase }
import ./updates
import ./wire

pub const options: listener.Options = listener.Options {
  idle_timeout: Phase.before_start.max_silence,
  write_timeout: Phase.before_start.max_unread,
  close_wait: time_limits.close_wait,
  shutdown_timeout: time_limits.shutdown_timeout,
  files_per_connection: 0,
  memory_per_connection: 32 << 20,
  limits: tasks.Limits { cpu: :per_slice(10s), memory: 128 << 20 },
}

pub fn handle_connection(edit connection: Connection) {
  claim never uses Connection.send except [send, send_error]

  // Only an answer that has just been read can accept or refuse a car, withdraw a vehicle or stop
  // the call.
  claim never uses Call.accept except [apply_answer]
  claim never uses Call.refuse except [apply_answer]
  claim never uses Call.withdraw except [apply_answer]
  claim never uses Call.stop except [apply_answer]
  claim before apply_answer(_, answer) {
    last receive_answer returned heard and identical(heard, answer)
  }

  {
    wire.Opening { start, entries } = wire.decode_opening(read_line(edit connection))
    run_call(edit connection, start, entries)
  } catch Invalid(e) {
    send_error(edit connection, :invalid, e.message)
  }
}

// Runs a call from its start to its report, and fails before the first reply if the start is bad.
fn run_call(edit connection: Connection, start: wire.Start, entries: [Entry]) {
  // Whatever is sent is about the plan that was submitted, and its update was free.
  claim before send(_, call, _) {
    has_catalog(call.ledger.plan, start.options)
      and has_pairings(call.ledger.plan, start.forbidden)
      and has_listing(call.ledger.garage, call.ledger.plan, start.garage)
      and has_entries(call.tested, entries, call.ledger.plan, call.ledger.garage)
      and call.attempts() == start.attempts
  }

  claim before send(_, _, _) {
    any updates.hold(update) returned held { update == start.update and held is not none }
  }

  // A call keeps one record from start to end, and is reported unless it's cut off.
  claim Call.new.calls.size <= 1
  claim if succeeds { send_report returned _ or updates.hold returned none }

  // Rule 1, with nothing in it but what the caller wrote and what the caller reads.
  claim before send(_, _, message) {
    if message is :ask(question) { obeys(question.car, start.options, start.forbidden) }
  }

  // In the same terms, the vehicle that a question names can be its car.
  claim before send(_, _, message) {
    if message is :ask(question) { is_listed_for(start.garage, question.vehicle, question.car) }
  }

  // And no gap is a pair in a car that the caller brought.
  claim before send(_, _, message) {
    if message is :gap(gap) {
      every entry in entries { not has_pair(entry, gap.pair) }
    }
  }

  hold = updates.hold(start.update)
    else return send_error(edit connection, :busy, "{start.update} already has a call open")

  plan = Plan(start.options, start.forbidden)
  garage = Garage(plan, start.garage)
  tests = find_tests(plan, garage, entries)
  var call = Call(plan, start.attempts, garage, tests)
  send(edit connection, call, report.started(call, start.update))
  connection.flush()
  Phase.questions.begin(edit connection)
  pick_cars(edit connection, edit call)

  // This comes before the report, so a caller who has read that can call again at once.
  hold.end()
  deliver(edit connection, output => send_report(edit output, call))
}

fn pick_cars(edit connection: Connection, edit call: Call) {
  while call.ending is none {
    call.advance()
    if call.proposal is not none {
      send(edit connection, call, report.question(call))
      take_answer(edit connection, edit call)
    } else if call.ending is none and listener.is_draining() {
      // A hard plan can go a long while without a read, which is what usually notices a shutdown.
      connection.mark_idle()
      fail listener.EndReason.draining
    }

    let_others_run()
  }
}

// A bad answer gets an error, and the question stands, so that a slip doesn't cost the whole call.
fn take_answer(edit connection: Connection, edit call: Call) {
  has_garage = call.ledger.garage.is_listed
  loop {
    apply_answer(edit call, receive_answer(edit connection, has_garage)) catch Invalid(e) {
      send_error(edit connection, :invalid, e.message)
      continue
    }

    return
  }
}

fn apply_answer(edit call: Call, answer: wire.FromCaller) {
  spec asked = (old call).answers() + 1
  claim if fails { identical(call, old call) }

  // A car joins the list just when the caller accepts its question.
  claim if answer is :accept(acceptance) and acceptance.id == asked {
    succeeds
      and old call.proposal is some(car)
      and call.ledger.accepted == old call.ledger.accepted + [car]
      and call.follows_booking(old call)
  } else {
    call.ledger.accepted == old call.ledger.accepted
      and call.ledger.bookings == old call.ledger.bookings
  }

  // A vehicle is taken out just when the caller withdraws its question, in a call with a garage.
  claim if answer is :withdraw(withdrawal)
      and withdrawal.id == asked
      and call.ledger.garage.is_listed {
    succeeds and call.follows_withdrawal(old call)
  } else {
    identical(call.ledger.withdrawn, old call.ledger.withdrawn)
  }

  // A fair refusal or a stop is never turned down.
  claim if answer is :refuse(refusal)
      and refusal.id == asked
      and refusal.lacking.size <= 2
      and old call.proposal is some(car) {
    succeeds == every category, name in refusal.lacking {
      any option in car { is_called(call.ledger.plan, option, category, name) }
    }
  }

  claim if answer is :stop {
    succeeds and call.ending == :stopped
  } else {
    call.ending == old call.ending
  }

  // A refusal rules out the proposal and the cars that have what it names, and nothing else does.
  claim if succeeds and answer is :refuse(refusal) {
    refusal.id == asked and any lacking: List<Option> {
      are_called(call.ledger.plan, lacking, refusal.lacking)
        and call.follows_refusal(old call, lacking)
    }
  } else {
    identical(call.ledger.refused, old call.ledger.refused)
      and identical(call.ledger.shortages, old call.ledger.shortages)
  }

  // The next question has a new id, so an answer that's repeated can't count twice.
  claim if succeeds and answer is not :stop { call.answers() == asked }

  id = call.answers() + 1
  match answer {
    :accept(acceptance) if acceptance.id == id => call.accept()
    :refuse(refusal) if refusal.id == id => {
      call.refuse(call.ledger.plan.find_options(refusal.lacking))
    }
    :withdraw(withdrawal) if withdrawal.id == id => call.withdraw()
    :stop => call.stop()
    :accept(_) | :refuse(_) | :withdraw(_) | :start(_) => fail Invalid {
      message: "question {id} needs an answer",
    }
  }
}

fn send_report(edit connection: Connection, call: Call) {
  claim before send(_, _, message) { report.is_line(message, send.calls.size, call) }
  claim if succeeds {
    send.calls.size == call.ledger.accepted.size + call.ledger.missing.size + 1
  }

  for at in 0..call.ledger.accepted.size {
    invariant send.calls.size == at

    send(edit connection, call, report.test_at(call, at))
    let_others_run()
  }

  for at, gap in call.gaps() {
    invariant send.calls.size == call.ledger.accepted.size + at

    send(edit connection, call, report.gap(call, gap))
    let_others_run()
  }

  send(edit connection, call, report.summary(call))
}

// Only a shutdown cancels a call, unless its caller is no longer listening.
fn let_others_run() {
  if not tasks.yield_now() { fail listener.EndReason.draining }
}

fn send(edit connection: Connection, call: Call, message: wire.FromServer) {
  proved require report.is_true(message, call)

  connection.send(wire.encode(message))
}

fn send_error(edit connection: Connection, code: wire.Code, message: Str) {
  connection.send(wire.error_line(code, message))
}

fn receive_answer(edit connection: Connection, has_garage: Bool) -> wire.FromCaller {
  wire.decode_answer(read_line(edit connection), has_garage)
}

fn read_line(edit connection: Connection) -> List<u8> {
  connection.mark_idle()  // A shutdown doesn't wait for a caller who has yet to speak.
  connection.read_line(wire.max_line_size)
}

pub fn send_goodbye(socket: net.Conn, reason: listener.EndReason) {
  line = match reason {
    :full => wire.error_line(:full, "the server has no room for this call")
    :idle => wire.error_line(:timed_out, "the caller was silent for too long")
    :draining => wire.error_line(:shutting_down, "the server is shutting down")
    :too_long => wire.error_line(:too_long, "a line is over {wire.max_line_size} bytes")
    :stopped(_) | :closed | :aborted => return
  }

  _ = Net.write(socket, line)
}
