// What the caller is told about a call, and what it means for that to be true. Nothing but an error
// is sent without a proof that it is.
import ./call { Call, Gap }
import ./ledger { Ledger, is_covered, is_first_choice, is_worth_asking }
import ./plan { Pair, are_called, counts, wants }
import ./wire { FromServer }

pub spec fn is_true(message: FromServer, call: Call) -> Bool {
  ledger = call.ledger
  match message {
    :started(started) => counts(started.total, pair => wants(ledger.plan, pair))
    :ask(question) => call.proposal is some(car)
      and is_worth_asking(ledger, car)
      and are_called(ledger.plan, car, question.car)
      and (any vehicle: Size {
        is_first_choice(ledger, vehicle, car)
          and ledger.garage.vehicles[vehicle].name == question.vehicle
      })
      and question.id == call.answers() + 1
      and counts(question.covered, pair => is_covered(ledger.accepted, pair))
    :test(test) => any at in 0..ledger.accepted.size { is_test(test, at, ledger) }
    :gap(gap) => any pair: Pair {
      call.has_gap(pair, gap.reason) and are_called(ledger.plan, [pair.low, pair.high], gap.pair)
    }
    :done(summary) => call.ending == summary.ending
      and summary.tests == ledger.accepted.size
      and (summary.vehicles is not none) == ledger.garage.is_listed
      and (if summary.vehicles is some(count) { counts_vehicles(count, ledger.bookings) })
      and summary.refused == ledger.refused.size
      and counts(summary.covered, pair => is_covered(ledger.accepted, pair))
      and counts(
        summary.gaps,
        pair => wants(ledger.plan, pair) and not is_covered(ledger.accepted, pair),
      )
      and counts(summary.total, pair => wants(ledger.plan, pair))
      and summary.covered + summary.gaps == summary.total
    :error(_) => false
  }
}

spec fn is_test(test: wire.Test, at: Int, ledger: Ledger) -> Bool {
  ledger.accepted.get(at) is some(car)
    and are_called(ledger.plan, car, test.car)
    and ledger.garage.vehicles[ledger.bookings[at]].name == test.vehicle
}

spec fn counts_vehicles(count: Int, bookings: [Size]) -> Bool {
  any vehicles: Set<Size> {
    vehicles.size == count
      and every vehicle: Size { vehicles.has(vehicle) == bookings.has(vehicle) }
  }
}

// The report has each accepted car in turn, then each gap, and then the summary.
pub spec fn is_line(message: FromServer, at: Int, call: Call) -> Bool {
  Ledger { plan, accepted, missing, .. } = call.ledger
  match message {
    :test(test) => is_test(test, at, call.ledger)
    :gap(line) => call.gaps().get(at - accepted.size) is some(gap)
      and are_called(plan, [gap.pair.low, gap.pair.high], line.pair)
      and line.reason == gap.reason
    :done(_) => at == accepted.size + missing.size
    :started(_) | :ask(_) | :error(_) => false
  }
}

pub fn started(call: Call, update: Str) -> FromServer {
  claim is_true(result, call)

  :started(wire.Started { update, total: call.ledger.total() })
}

pub fn question(call: Call) -> FromServer {
  claim result is :ask(_) and is_true(result, call)

  car = call.proposal else panic("there is no proposal to ask about")
  :ask(wire.Question {
    id: call.answers() + 1,
    car: call.ledger.plan.name_options(car),
    vehicle: call.ledger.garage.vehicles[call.vehicle()].name,
    covered: call.ledger.covered.size,
  })
}

pub fn test_at(call: Call, at: Size) -> FromServer {
  claim is_true(result, call)
  claim result is :test(test) and is_test(test, at, call.ledger)

  ledger = call.ledger
  :test(wire.Test {
    car: ledger.plan.name_options(ledger.accepted[at]),
    vehicle: ledger.garage.vehicles[ledger.bookings[at]].name,
  })
}

pub fn gap(call: Call, gap: Gap) -> FromServer {
  proved require call.has_gap(gap.pair, gap.reason)
  claim is_true(result, call)

  pair = call.ledger.plan.name_options([gap.pair.low, gap.pair.high])
  :gap(wire.Gap { pair, reason: gap.reason })
}

pub fn summary(call: Call) -> FromServer {
  claim result is :done(_) and is_true(result, call)

  ledger = call.ledger
  :done(wire.Summary {
    ending: call.ending else panic("the call hasn't ended"),
    tests: ledger.accepted.size,
    vehicles: if ledger.garage.is_listed { ledger.booked.size } else { none },
    refused: ledger.refused.size,
    covered: ledger.covered.size,
    gaps: ledger.missing.size,
    total: ledger.total(),
  })
}
