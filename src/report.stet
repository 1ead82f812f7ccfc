// What the caller is told about a call, and what it means for that to be true. Nothing but an error
// is sent without a proof that it is.
import ./call { Call, Gap }
import ./ledger { Ledger, is_covered, is_worth_asking }
import ./plan { Pair, are_called, counts, wants }
import ./wire { FromServer }

pub spec fn is_true(message: FromServer, call: Call) -> Bool {
  ledger = call.ledger
  match message {
    :started(started) => counts(started.total, pair => wants(ledger.plan, pair))
    :ask(question) => call.proposal is some(car)
      and is_worth_asking(ledger, car)
      and are_called(ledger.plan, car, question.car)
      and question.id == call.answers() + 1
      and counts(question.covered, pair => is_covered(ledger.accepted, pair))
    :test(test) => any car in ledger.accepted { are_called(ledger.plan, car, test.car) }
    :gap(gap) => any pair: Pair {
      call.has_gap(pair, gap.reason) and are_called(ledger.plan, [pair.low, pair.high], gap.pair)
    }
    :done(summary) => call.ending == summary.ending
      and summary.tests == ledger.accepted.size
      and summary.refused == ledger.refused.size
      and counts(summary.covered, pair => is_covered(ledger.accepted, pair))
      and counts(
        summary.gaps,
        pair => wants(ledger.plan, pair) and not is_covered(ledger.accepted, pair),
      )
      and counts(summary.total, pair => wants(ledger.plan, pair))
      and summary.covered + summary.gaps == summary.total
    :error(_) => false
  }
}

// The report has each accepted car in turn, then each gap, and then the summary.
pub spec fn is_line(message: FromServer, at: Int, call: Call) -> Bool {
  Ledger { plan, accepted, missing, .. } = call.ledger
  match message {
    :test(test) => accepted.get(at) is some(car) and are_called(plan, car, test.car)
    :gap(line) => call.gaps().get(at - accepted.size) is some(gap)
      and are_called(plan, [gap.pair.low, gap.pair.high], line.pair)
      and line.reason == gap.reason
    :done(_) => at == accepted.size + missing.size
    :started(_) | :ask(_) | :error(_) => false
  }
}

pub fn started(call: Call, update: Str) -> FromServer {
  claim is_true(result, call)

  :started(wire.Started { update, total: call.ledger.total() })
}

pub fn question(call: Call) -> FromServer {
  claim result is :ask(_) and is_true(result, call)

  car = call.proposal else panic("there is no proposal to ask about")
  :ask(wire.Question {
    id: call.answers() + 1,
    car: call.ledger.plan.name_options(car),
    covered: call.ledger.covered.size,
  })
}

pub fn test_at(call: Call, at: Size) -> FromServer {
  claim is_true(result, call)
  claim result is :test(test) and are_called(call.ledger.plan, call.ledger.accepted[at], test.car)

  :test(wire.Test { car: call.ledger.plan.name_options(call.ledger.accepted[at]) })
}

pub fn gap(call: Call, gap: Gap) -> FromServer {
  proved require call.has_gap(gap.pair, gap.reason)
  claim is_true(result, call)

  pair = call.ledger.plan.name_options([gap.pair.low, gap.pair.high])
  :gap(wire.Gap { pair, reason: gap.reason })
}

pub fn summary(call: Call) -> FromServer {
  claim result is :done(_) and is_true(result, call)

  ledger = call.ledger
  :done(wire.Summary {
    ending: call.ending else panic("the call hasn't ended"),
    tests: ledger.accepted.size,
    refused: ledger.refused.size,
    covered: ledger.covered.size,
    gaps: ledger.missing.size,
    total: ledger.total(),
  })
}
