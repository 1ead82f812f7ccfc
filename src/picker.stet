// Chooses which car to ask for next. It aims at one open pair, has the finder look for a car with
// it, and has the improver fill that with other open pairs. If there's no car, it sets the pair
// aside, and has the explainer say why.
import bitset { BitSet }
import ./budget { Budget, DeadEnds }
import ./explainer { Explainer }
import ./finder { Finder, Pool }
import ./fleet { Fleet }
import ./garage { Garage }
import ./improver { Improver }
import ./ledger { Ledger, adds_refusal, adds_withdrawal, is_in_garage, is_ruled_out }
import ./plan { Car, Option, Pair, Plan, Shortage, contains, is_permitted, needs, wants }
import ./prospects { Prospects }
import ./reasons {
  Attempts, Reason, can_supply, default_attempts, explains, has_no_fixed_vehicle_left,
  refusals_with,
}
import ./space { Space }

// A call goes through these in order, and only moves on when no pair is open.
type Stage =
  | first_round   // It aims at every pair that's missing.
  | second_round  // It aims again at some that were left undecided.
  | review        // It asks for nothing more, and checks if the given-up pairs still have cars.

pub type Picker {
  stage: Stage = :first_round,
  left: Pool,  // the plan and the garage, without what the caller lacks or has withdrawn
  explainer: Explainer,
  finder: Finder,
  prospects: Prospects,
  pub readonly attempts: Attempts,
  target: Pair? = none,  // what the latest car was aimed at
  failed_attempts: Map<Pair, Int> = Map(),
  gaps: Map<Pair, Reason> = Map(),
  to_review: List<Pair> = [],  // pairs that were given up, and may since have run out of cars
}
  claim every _, reason in @gaps { reason != :untried }

// The picker will either aim at the pair, or can say why it won't.
pub spec fn Picker.tracks(self, pair: Pair) -> Bool { @prospects.is_open(pair) or @gaps.has(pair) }

pub spec fn Picker.tracks_all_of(self, earlier: Picker) -> Bool {
  every pair: Pair {
    if earlier.tracks(pair) { @tracks(pair) }
  }
}

// The picker searches among the right cars, and all that it has concluded is true.
pub spec fn Picker.matches(self, ledger: Ledger) -> Bool {
  @explainer.matches(ledger.plan, ledger.garage)
    and (every car: Car {
      if is_permitted(ledger.plan, car) and not @left.space.allows(car) {
        any shortage in ledger.shortages { needs(car, shortage) }
      }
    })
    and @left.fleet.mirrors(ledger.garage, ledger.withdrawn, @left.space)
    and (every pair in @to_review { can_supply(ledger.garage, ledger.plan, pair) })
    and (every pair, count in @failed_attempts { count <= refusals_with(ledger.refused, pair) })
    and every pair, reason in @gaps { explains(reason, pair, ledger, @attempts) }
}

pub spec fn Picker.aimed(self, car: Car) -> Bool { @target is some(pair) and contains(car, pair) }

pub fn Picker.new(
  plan: Plan,
  attempts: Attempts = default_attempts,
  dead_ends: DeadEnds = DeadEnds {},
  garage: Garage = Garage.unlisted(),
) -> Picker {
  claim every pair: Pair {
    if wants(plan, pair) { result.tracks(pair) }
  }

  claim every ledger: Ledger {
    if identical(ledger.plan, plan) and identical(ledger.garage, garage) { result.matches(ledger) }
  }

  claim result.attempts == attempts

  space = Space(plan)
  pool = Pool { fleet: Fleet(garage, space), space }
  Picker {
    prospects: Prospects(pool.space.partners, plan.categories.size),
    explainer: Explainer(pool),
    left: pool,
    finder: Finder { budget: Budget(dead_ends) },
    attempts,
  }
}

pub type Pick = car(Car) | working | finished

// Does at most one pair's worth of work, so that other calls can run in between.
pub fn Picker.pick(edit self, ledger: Ledger) -> Pick {
  proved require @matches(ledger)
  claim @matches(ledger)
  claim if result is :car(car) { @aimed(car) }
  claim @tracks_all_of(old self)
  claim if result is :finished {
    every pair: Pair {
      if @tracks(pair) { @reason(pair) != :untried }
    }
  }

  if @prospects.best_target() is some(target) { return @aim_at(target, ledger) }

  match @stage {
    :first_round => {
      @stage = :second_round
      @reopen_undecided(ledger)
    }
    :second_round => @stage = :review
    :review => @review(@to_review.pop() else return :finished, ledger)
  }

  :working
}

// Returns a car that has the target, or else sets the target aside.
fn Picker.aim_at(edit self, target: Pair, ledger: Ledger) -> Pick {
  proved require @matches(ledger)
  claim @matches(ledger) and @tracks_all_of(old self)
  claim if result is :car(car) { @aimed(car) } else { result is :working }

  @target = target
  holders = @left.fleet.holders(@left.space, target, ledger.refused)
  spec before = @left.fleet
  outcome =
    @finder.find_in_vehicles(edit @left, target, holders, ledger.refused, :promising(@prospects))
  if outcome is :undecided {
    proof leaves_no_fixed_vehicle(before, @left.space, ledger, target)
  }

  match take outcome {
    :found(car) => {
      improver = Improver { target, pool: @left, prospects: @prospects, ledger }
      return :car(improver.best_car(car, holders, edit @finder))
    }
    :no_car => @set_aside(target, @explainer.explain(target, ledger, edit @finder))
    :undecided => @set_aside(target, :undecided)
  }

  :working
}

proof fn leaves_no_fixed_vehicle(fleet: Fleet, space: Space, ledger: Ledger, pair: Pair) {
  require fleet.mirrors(ledger.garage, ledger.withdrawn, space)
  require fleet.has_answer(:undecided, space, pair, ledger.refused)
  require every car: Car {
    if is_permitted(ledger.plan, car) and not space.allows(car) { is_ruled_out(ledger, car) }
  }

  claim has_no_fixed_vehicle_left(ledger, pair)
}

// An option that's in no test by now may be in no car at all. Its open pairs will have drawn other
// pairs' searches to it, and used up the reserve. So those pairs get another try, away from it.
fn Picker.reopen_undecided(edit self, ledger: Ledger) {
  proved require @matches(ledger)
  claim @matches(ledger) and @tracks_all_of(old self)

  var unused = BitSet().complement(ledger.plan.options.size)
  for car in ledger.accepted {
    for option in car { unused.remove(option) }
  }

  pairs = ledger.missing.filter(pair => {
    @reason(pair) == :undecided and not unused.has(pair.low) and not unused.has(pair.high)
  })

  if unused.is_empty() or pairs.is_empty() { return }

  @left.space.avoid(unused)
  @explainer.avoid(unused)
  @finder.budget.begin_round()
  for pair in pairs { @prospects.reopen(pair) }
}

// A pair that was given up did have a car, so if none is left, it's the answers that took them.
fn Picker.review(edit self, pair: Pair, ledger: Ledger) {
  proved require @matches(ledger) and can_supply(ledger.garage, ledger.plan, pair)
  claim @matches(ledger) and @tracks_all_of(old self)

  if not ledger.missing.has(pair) { return }

  holders = @left.fleet.holders(@left.space, pair, ledger.refused)
  outcome =
    @finder.find_in_vehicles(edit @left, pair, holders, ledger.refused, :promising(@prospects))
  if outcome is :no_car { @set_aside(pair, :unavailable) }
}

pub fn Picker.note_accepted(edit self, car: Car) {
  claim every pair: Pair {
    if (old self).tracks(pair) { @tracks(pair) or contains(car, pair) }
  }

  @prospects.note_accepted(car)
}

// Notes a refusal that the ledger has just recorded. One that names a shortage isn't a failed
// attempt, since that shortage won't come up again.
pub fn Picker.note_refused(
  edit self,
  car: Car,
  shortage: Shortage?,
  before: ProofOnly<Ledger>,
  after: ProofOnly<Ledger>,
) {
  proved require @matches(before) and @aimed(car) and adds_refusal(before, after, car, shortage)
  proved require is_permitted(before.plan, car) and is_in_garage(before.garage, car)
  claim @matches(after) and @tracks_all_of(old self)

  prove every pair: Pair {
    refusals_with(after.refused, pair)
      == refusals_with(before.refused, pair) + Int(contains(car, pair))
  }

  prove every other: Car {
    if is_ruled_out(before, other) { is_ruled_out(after, other) }
  }

  prove every pair, reason in @gaps { explains(reason, pair, after, @attempts) }
  prove @matches(after)
  if shortage is some(lacked) { return @left.space.rule_out(lacked) }

  @prospects.note_refused(car)
  target = @target else panic("a refusal follows a pick")
  @failed_attempts.increment(target)
  prove @matches(after)
  if @failed_attempts.get(target) == @attempts {
    @set_aside(target, :given_up)
    @to_review.push(target)
  }
}

// Notes a withdrawal that the ledger has just recorded.
pub fn Picker.note_withdrawn(
  edit self,
  vehicle: Size,
  before: ProofOnly<Ledger>,
  after: ProofOnly<Ledger>,
) {
  proved require @matches(before) and adds_withdrawal(before, after, vehicle)
  claim @matches(after) and @tracks_all_of(old self)

  @left.fleet.withdraw(vehicle)
}

// Says why a pair that's still missing wasn't covered.
pub fn Picker.reason(self, pair: Pair) -> Reason { @gaps.get(pair) else :untried }

fn Picker.set_aside(edit self, pair: Pair, reason: Reason) {
  proved require reason != :untried
  claim @tracks_all_of(old self)

  @prospects.close(pair)
  @gaps[pair] = reason
}
