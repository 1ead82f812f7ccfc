// One call, without its connection. The picker suggests cars, but a car only becomes the proposal
// if the ledger allows it.
import ./garage { Garage }
import ./ledger {
  Ledger, adds_a_pair, adds_withdrawal, is_first_choice, is_ruled_out, is_worth_asking,
}
import ./picker { Picker }
import ./plan { Car, Invalid, Option, Pair, Plan, Shortage, contains, needs }
import ./reasons { Attempts, Reason, can_supply, default_attempts, explains }
import ./tested { Test, fits }

// Every refused car has to be remembered, so this bounds a call's memory.
const default_max_refusals = 100_000

pub type Ending =
  | finished  // Every pair is covered or was set aside.
  | stopped   // The caller had had enough.
  | too_many_refusals

pub type Call {
  pub readonly ledger: Ledger,
  pub readonly proposal: Car? = none,  // the car that the caller has to answer for
  pub readonly ending: Ending? = none,
  pub readonly tested: ProofOnly<List<Test>>,  // the cars that came with the start
  brought: Size,                               // how many of those were accepted
  picker: Picker,
  max_refusals: Int = default_max_refusals,
}
  // A proposal has no forbidden pairing, covers a new pair, has never been refused, has nothing
  // that the caller has said that it lacks, and has a vehicle that isn't withdrawn.
  claim if @proposal is some(car) { is_worth_asking(@ledger, car) }

  claim @proposal is none or @ending is none
  claim if @ending == :too_many_refusals { @ledger.refused.size >= @max_refusals }

  // The list begins with the cars that were brought, and no pair in any of them is missing.
  claim @brought == worth_listing(@tested).size and begins_with(@ledger, worth_listing(@tested))
  claim covers_all(@ledger, @tested)
  claim every method { identical(@tested, old @tested) }

  // No missing pair is lost sight of, and a call only finishes once each has a reason.
  claim every pair in @ledger.missing { @picker.tracks(pair) }
  claim if @ending == :finished {
    every pair in @ledger.missing { @picker.reason(pair) != :untried }
  }

  // The reasons stay true, whatever is accepted or refused later.
  claim @picker.matches(@ledger)
  claim if @proposal is some(car) { @picker.aimed(car) }
  claim every method { @picker.attempts == old @picker.attempts }

  // A refusal, a shortage or a withdrawal is never forgotten, and the plan and garage never change.
  claim every method { @ledger.withdrawn.has_all(old @ledger.withdrawn) }
  claim every method { @ledger.shortages.has_all(old @ledger.shortages) }
  claim every method { @ledger.refused.has_all(old @ledger.refused) }
  claim every method { identical(@ledger.plan, old @ledger.plan) }
  claim every method { identical(@ledger.garage, old @ledger.garage) }

// The tests in their order, without those that cover no new pair.
spec fn worth_listing(tests: [Test]) -> [Test] {
  last = tests.last() else return []
  earlier = worth_listing(tests[..tests.size - 1])
  if adds_a_pair(earlier.map(test => test.car), last.car) { earlier + [last] } else { earlier }
}

spec fn begins_with(ledger: Ledger, tests: [Test]) -> Bool {
  tests.size <= ledger.accepted.size and every at, test in tests {
    ledger.accepted[at] == test.car and ledger.bookings[at] == test.vehicle
  }
}

spec fn covers_all(ledger: Ledger, tests: [Test]) -> Bool {
  every test in tests {
    every pair: Pair {
      if contains(test.car, pair) { ledger.covered.has(pair) }
    }
  }
}

pub fn Call.new(
  take plan: Plan,
  attempts: Attempts = default_attempts,
  take garage: Garage = Garage.unlisted(),
  tested: [Test] = [],
) -> Call {
  proved require every test in tested { fits(test, plan, garage) }
  claim identical(result.ledger.garage, garage) and result.ledger.withdrawn.is_empty()
  claim identical(result.ledger.plan, plan) and result.answers() == 0
  claim result.ledger.refused.is_empty() and result.ledger.shortages.is_empty()
  claim result.attempts() == attempts and result.ending is none
  claim result.tested == tested

  var picker = Picker(plan, attempts, garage: garage), ledger = Ledger(plan, garage)
  for at, test in tested {
    invariant identical(ledger.plan, old plan) and identical(ledger.garage, old garage)
    invariant ledger.refused.is_empty() and ledger.withdrawn.is_empty()
    invariant ledger.accepted.size == worth_listing(tested[..at]).size
    invariant begins_with(ledger, worth_listing(tested[..at])) and covers_all(ledger, tested[..at])
    invariant picker.matches(ledger) and picker.attempts == attempts
    invariant every pair in ledger.missing { picker.tracks(pair) }

    if ledger.bring(test) { picker.note_accepted(test.car) }
  }

  Call { tested: proof_only(tested), brought: ledger.accepted.size, ledger, picker }
}

pub spec fn Call.attempts(self) -> Attempts { @picker.attempts }

// How many questions have been answered.
pub fn Call.answers(self) -> Int {
  @ledger.accepted.size - @brought + @ledger.refused.size + @ledger.withdrawn.size
}

// The vehicle to book for the proposal.
pub fn Call.vehicle(self) -> Size {
  claim @proposal is some(car) and is_first_choice(@ledger, result, car)

  car = @proposal else panic("there is no proposal")
  @ledger.vehicle_for(car) else panic("a proposal has a vehicle")
}

// Does a short piece of work, after which there may be a proposal or an ending.
pub fn Call.advance(edit self) {
  require @proposal is none and @ending is none
  claim identical(@ledger, old @ledger)

  if @ledger.refused.size >= @max_refusals {
    @ending = :too_many_refusals
    return
  }

  match @picker.pick(@ledger) {
    :car(car) => {
      if not @ledger.may_propose(car) { panic("the picker chose a car that can't be proposed") }
      @proposal = car
    }
    :working => {}
    :finished => @ending = :finished
  }
}

// The proposal is neither accepted nor refused.
pub fn Call.stop(edit self) {
  claim identical(@ledger, old @ledger)

  @proposal = none
  @ending = :stopped
}

pub fn Call.accept(edit self) {
  claim old @proposal is some(car) and @ledger.accepted == old @ledger.accepted + [car]
  claim @follows_booking(old self) and identical(@ledger.withdrawn, old @ledger.withdrawn)
  claim identical(@ledger.refused, old @ledger.refused)
  claim identical(@ledger.shortages, old @ledger.shortages)

  car = @proposal.take() else panic("there is no proposal to accept")
  @ledger.accept(car)
  @picker.note_accepted(car)
}

// The proposal's vehicle has been booked for one more test.
pub spec fn Call.follows_booking(self, earlier: Call) -> Bool {
  earlier.proposal is some(car)
    and @ledger.bookings.last() is some(vehicle)
    and is_first_choice(earlier.ledger, vehicle, car)
    and @ledger.bookings == earlier.ledger.bookings + [vehicle]
}

pub fn Call.withdraw(edit self) {
  claim succeeds == @ledger.garage.is_listed
  claim if succeeds { @follows_withdrawal(old self) } else { identical(self, old self) }

  if not @ledger.garage.is_listed { fail Invalid { message: "this call has no garage" } }

  vehicle = @vehicle()
  spec before = @ledger
  @ledger.withdraw(vehicle)
  @picker.note_withdrawn(vehicle, proof_only(before), proof_only(@ledger))
  @proposal = none
}

// A withdrawal takes out the proposal's vehicle, and leaves the tests and the refusals as they
// were.
pub spec fn Call.follows_withdrawal(self, earlier: Call) -> Bool {
  earlier.proposal is some(car) and any vehicle: Size {
    is_first_choice(earlier.ledger, vehicle, car)
      and adds_withdrawal(earlier.ledger, @ledger, vehicle)
  }
}

// `lacking` may name an option or a pair in the proposal that the caller can't supply in any car.
pub fn Call.refuse(edit self, lacking: [Option] = []) {
  claim old @proposal is some(car)
    and succeeds == (lacking.size <= 2 and every option in lacking { car.has(option) })

  claim if succeeds { @follows_refusal(old self, lacking) }
  claim if fails { identical(self, old self) }
  claim @ledger.accepted == old @ledger.accepted and @ledger.bookings == old @ledger.bookings
  claim identical(@ledger.withdrawn, old @ledger.withdrawn)

  car = @proposal else panic("there is no proposal to refuse")
  shortage = shortage_in(car, lacking)
  spec before = @ledger
  @ledger.refuse(car, shortage)
  @picker.note_refused(car, shortage, proof_only(before), proof_only(@ledger))
  @proposal = none
}

// A refusal rules out the proposal and every car that has all of `lacking`, and no other car.
pub spec fn Call.follows_refusal(self, earlier: Call, lacking: [Option]) -> Bool {
  earlier.proposal is some(refused)
    and @ledger.refused.has(refused)
    and @ledger.refused.size == earlier.ledger.refused.size + 1
    and every car: Car {
      is_ruled_out(@ledger, car)
        == (is_ruled_out(earlier.ledger, car) or car == refused or has_all_of(car, lacking))
    }
}

// A refusal that names nothing says nothing of other cars.
pub spec fn has_all_of(car: [Option], lacking: [Option]) -> Bool {
  lacking.size > 0 and every option in lacking { car.has(option) }
}

fn shortage_in(car: Car, lacking: [Option]) -> Shortage? {
  claim if succeeds {
    every other: Car {
      has_all_of(other, lacking) == (result is some(shortage) and needs(other, shortage))
    }
  }

  if not lacking.all(option => car.has(option)) {
    fail Invalid { message: "lacking may only name options of the proposed car" }
  }

  match lacking {
    [] => none
    [option] => :option(option)
    [a, b] => :pair(Pair(a, b))
    else => fail Invalid { message: "lacking may name at most two options" }
  }
}

pub data Gap { pair: Pair, reason: Reason }

// The pair is missing, and the reason is true of it.
pub spec fn Call.has_gap(self, pair: Pair, reason: Reason) -> Bool {
  @ledger.missing.has(pair)
    and explains(reason, pair, @ledger, @attempts())
    and (reason != :untried or @ending != :finished)
}

pub fn Call.gaps(self) -> List<Gap> {
  claim result.size == @ledger.missing.size
  claim every pair: Pair {
    result.any(gap => gap.pair == pair) == @ledger.missing.has(pair)
  }

  claim every gap in result { @has_gap(gap.pair, gap.reason) }

  pairs = @ledger.missing.keys().sorted_by(pair => (pair.low, pair.high))
  pairs.map(pair => Gap { pair, reason: @picker.reason(pair) })
}

// A caller who accepts every question gets each pair that the garage can supply, unless a search
// couldn't tell.
pub proof fn accepting_all_covers_the_garage(call: Call, pair: Pair, reason: Reason) {
  require call.ending == :finished and call.has_gap(pair, reason)
  require call.ledger.refused.is_empty() and call.ledger.withdrawn.is_empty()
  claim reason == :undecided or not can_supply(call.ledger.garage, call.ledger.plan, pair)
}
