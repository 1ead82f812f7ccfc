// Chooses which car to ask for next. It aims at one open pair, and fills in the rest of the car so
// as to cover many others.
import random
import ./ledger { Ledger }
import ./plan { Car, Option, Pair, Plan, Shortage, contains, wants }
import ./prospects { Prospects, Worth, chance_of_supply }
import ./search { Outcome, Space }

// Why a pair wasn't covered.
pub type Reason =
  | impossible   // Every car that has it also has a forbidden pairing.
  | unavailable  // Some permitted cars have it, but the caller can't supply any of them.
  | given_up     // As many cars were aimed at it, and refused, as the caller allowed.
  | undecided    // A search ran out of budget before it could tell if a car is left, or why not.
  | untried      // The call ended while it was still open.

// How many cars that are aimed at one pair may be refused without a reason.
pub type Attempts = Int where it >= 1
pub const default_attempts = 10

// How many dead ends the searches may meet. Each gets `per_search`. A harder one draws on a reserve
// for the whole call, so that a plan in which every pair is hard still finishes.
pub data DeadEnds { per_search: Int = 100, reserve: Int = 5_000_000 }
const max_dead_ends = 50_000  // in one search

// Each proposal is the best of several cars. A small plan can afford to compare more of them.
fn candidates_for(plan: Plan) -> Int {
  (100_000 / (plan.options.size * plan.categories.size)).clamp(10, 50)
}

const polishing_rounds = 4

pub type Picker {
  permitted: Space,  // what the plan allows
  available: Space,  // the same, without what the caller has said that it lacks
  prospects: Prospects,
  attempts: Attempts,
  candidates: Int,
  target: Pair? = none,  // what the latest car was aimed at
  failed_attempts: Map<Pair, Int> = Map(),
  gaps: Map<Pair, Reason> = Map(),
  dead_ends: DeadEnds,
  rng: random.Rng = random.new(1),  // The seed is fixed, so that the same call gets the same cars.
}
  claim every _, reason in @gaps { reason != :untried }

// The picker will either aim at the pair, or can say why it won't.
pub spec fn Picker.tracks(self, pair: Pair) -> Bool { @prospects.is_open(pair) or @gaps.has(pair) }

pub spec fn Picker.tracks_all_of(self, earlier: Picker) -> Bool {
  every pair: Pair {
    if earlier.tracks(pair) { @tracks(pair) }
  }
}

pub fn Picker.new(
  plan: Plan,
  attempts: Attempts = default_attempts,
  dead_ends: DeadEnds = DeadEnds {},
) -> Picker {
  claim every pair: Pair {
    if wants(plan, pair) { result.tracks(pair) }
  }

  space = Space(plan)
  Picker {
    prospects: Prospects(space.partners, plan.categories.size),
    permitted: space,
    available: space,
    attempts,
    dead_ends,
    candidates: candidates_for(plan),
  }
}

pub type Pick = car(Car) | set_aside | finished

// Does one pair's worth of work.
pub fn Picker.pick(edit self, ledger: Ledger) -> Pick {
  claim @tracks_all_of(old self)
  claim if result is :finished {
    every pair: Pair {
      if @tracks(pair) { @reason(pair) != :untried }
    }
  }

  target = @prospects.best_target() else return :finished
  @target = target
  match @find_car(target, ledger.refused) {
    :found(car) => return :car(@best_car(car, target, ledger.refused))
    :no_car => @set_aside(target, @explain_no_car(target, ledger))
    :undecided => @set_aside(target, :undecided)
  }

  :set_aside
}

pub fn Picker.note_accepted(edit self, car: Car) {
  claim every pair: Pair {
    if (old self).tracks(pair) { @tracks(pair) or contains(car, pair) }
  }

  @prospects.note_accepted(car)
}

// A refusal that names a shortage isn't a failed attempt, since that shortage won't come up again.
pub fn Picker.note_shortage(edit self, shortage: Shortage) { @available.rule_out(shortage) }

pub fn Picker.note_unexplained_refusal(edit self, car: Car) {
  claim @tracks_all_of(old self)

  @prospects.note_refused(car)
  target = @target else panic("a refusal follows a pick")
  @failed_attempts.increment(target)
  if @failed_attempts.get(target) == @attempts { @set_aside(target, :given_up) }
}

// Says why a pair that's still missing wasn't covered.
pub fn Picker.reason(self, pair: Pair) -> Reason { @gaps.get(pair) else :untried }

// Takes one search's budget from the reserve. The caller puts back what it doesn't use.
fn Picker.draw_budget(edit self) -> Int {
  budget = min(@dead_ends.per_search + @dead_ends.reserve, max_dead_ends)
  @dead_ends.reserve -= budget - @dead_ends.per_search
  budget
}

fn Picker.find_car(edit self, target: Pair, refused: Set<Car>) -> Outcome {
  var budget = @draw_budget()
  outcome = @search(target, refused, edit budget)
  @dead_ends.reserve += budget
  outcome
}

fn Picker.search(edit self, target: Pair, refused: Set<Car>, edit budget: Int) -> Outcome {
  @available.find_car(target, refused, edit budget, (chosen, option) => {
    Worth { gain, risk } = @prospects.worth_of_option(option, chosen)
    (F64(gain) + 1.0 + @rng.float()) * chance_of_supply(risk)
  })
}

// `first` is a car that has the target. This looks for a better one, but doesn't search hard.
fn Picker.best_car(edit self, take first: Car, target: Pair, refused: Set<Car>) -> Car {
  var cars: List<Car> = [first]
  for _ in 1..@candidates {
    var budget = @dead_ends.per_search
    if @search(target, refused, edit budget) is :found(car) { cars.push(car) }
  }

  for edit car in cars { @polish(edit car, target, refused) }
  cars.max_by(car => @prospects.worth_of_car(car).expected_gain())
    else panic("there is a first car")
}

// Swaps each option outside the target for the best one that fits with the rest of the car.
fn Picker.polish(edit self, edit car: Car, target: Pair, refused: Set<Car>) {
  var worth = @prospects.worth_of_car(car)
  for _ in 0..polishing_rounds {
    for category in 0..car.size {
      if car[category] == target.low or car[category] == target.high { continue }

      previous = car.remove(category)
      rest = worth.minus(@prospects.worth_of_option(previous, car))
      (best, best_worth) = @available.options_that_fit(category, car)
          .map(option => (option, rest.plus(@prospects.worth_of_option(option, car))))
          .max_by(((_, each)) => (each.expected_gain(), @rng.float()))
        else panic("the previous option fits")
      car.insert(category, best)
      if refused.has(car) { car[category] = previous } else { worth = best_worth }
    }
  }
}

// Tells whether the plan alone rules the pair out, or it takes the refusals too.
fn Picker.explain_no_car(edit self, target: Pair, ledger: Ledger) -> Reason {
  if ledger.refused.is_empty() { return :impossible }

  var budget = @draw_budget()
  outcome = @permitted.find_car(target, Set(), edit budget, (_, _) => 0.0)
  @dead_ends.reserve += budget
  match outcome {
    :no_car => :impossible
    :found(_) => :unavailable
    :undecided => :undecided
  }
}

fn Picker.set_aside(edit self, pair: Pair, reason: Reason) {
  proved require reason != :untried
  claim @tracks_all_of(old self)

  @prospects.close(pair)
  @gaps[pair] = reason
}
