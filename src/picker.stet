// Chooses which car to ask for next. It aims at one open pair, and fills in the rest of the car so
// as to cover many others. A pair is open until it's covered or set aside as a gap.
import bitset { BitSet }
import random
import ./ledger { Ledger }
import ./plan { Car, Option, Pair, Plan, pairs_in }
import ./search { Outcome, Space }

// Why a pair wasn't covered.
pub type Reason =
  | impossible   // Every car that has it also has a forbidden pairing.
  | unavailable  // The caller can't supply any permitted car that has it.
  | undecided    // The search neither found a car nor showed that there's none.
  | untried      // The call ended while it was still open.

// Each search may meet `min_dead_ends`. A harder one draws on a reserve for the whole call, so that
// a plan in which every pair is hard still finishes.
const min_dead_ends = 100
const max_dead_ends = 50_000
const dead_ends_per_call = 5_000_000

pub type Picker {
  space: Space,
  open: List<BitSet>,  // for each option, the others with which it makes an open pair
  gaps: Map<Pair, Reason> = Map(),
  dead_end_reserve: Int = dead_ends_per_call,
  rng: random.Rng = random.new(1),  // The seed is fixed, so that the same call gets the same cars.
}

pub fn Picker.new(plan: Plan) -> Picker {
  space = Space(plan)
  Picker { open: space.partners, space }
}

pub type Pick = car(Car) | set_aside | finished

// Does one pair's worth of work.
pub fn Picker.pick(edit self, ledger: Ledger) -> Pick {
  target = @choose_target() else return :finished
  match @find_car(target, ledger.refused) {
    :found(car) => return :car(car)
    :no_car => @set_aside(target, @explain_no_car(target, ledger))
    :undecided => @set_aside(target, :undecided)
  }

  :set_aside
}

pub fn Picker.note_accepted(edit self, car: Car) {
  for pair in pairs_in(car) { @close(pair) }
}

// Says why a pair that's still missing wasn't covered.
pub fn Picker.reason(self, pair: Pair) -> Reason { @gaps.get(pair) else :untried }

// Starts with the options that have the most left to cover, since they set the list's length.
fn Picker.choose_target(self) -> Pair? {
  counts = @open.map(others => others.count())
  first = try counts.find_max_by(count => count)
  second = try @open[first].list().max_by(other => counts[other])
  Pair(Option(first), Option(second))
}

fn Picker.find_car(edit self, target: Pair, refused: Set<Car>) -> Outcome {
  allowed = min(max_dead_ends, min_dead_ends + @dead_end_reserve)
  var budget = allowed
  outcome = @space.find_car(target, refused, edit budget, (chosen, option) => {
    F64(chosen.count(other => @open[option].has(other))) + @rng.float()
  })

  @dead_end_reserve -= max(allowed - budget - min_dead_ends, 0)
  outcome
}

// Tells whether the plan alone rules the pair out, or it takes the refusals too.
fn Picker.explain_no_car(edit self, target: Pair, ledger: Ledger) -> Reason {
  if ledger.refused.is_empty() or @find_car(target, Set()) is :no_car {
    :impossible
  } else {
    :unavailable
  }
}

fn Picker.set_aside(edit self, pair: Pair, reason: Reason) {
  @close(pair)
  @gaps[pair] = reason
}

fn Picker.close(edit self, pair: Pair) {
  @open[pair.low].remove(pair.high)
  @open[pair.high].remove(pair.low)
}
