// Looks for a car that has a pair, within the call's budget.
import bitset { BitSet }
import random { Rng }
import ./budget { Budget }
import ./fleet { Fleet, Holders }
import ./outcome { Outcome, is_answer }
import ./plan { Car, Pair }
import ./prospects { Prospects, Worth, chance_of_supply }
import ./search { find_car }
import ./space { Space }

// A search for a promising car gives up after this many refused ones. Refusals gather where the
// promising cars are, so a few searches that start anywhere come before one that skips them all.
const max_skips = 20
const max_random_starts = 100

// The cars that the space allows, and that one of the fleet's vehicles can be.
pub data Pool { space: Space, fleet: Fleet }

// Which cars a search tries first.
pub type Order =
  | promising(read Prospects)  // those that cover the most, and then any
  | shuffled
  | as_listed  // This draws no random numbers.

// All of a call's searches share these, so each search affects which cars the later ones find.
pub data Finder {
  budget: Budget,
  rng: Rng = random.new(1),  // The seed is fixed, so that the same call gets the same cars.
}

// Looks in the vehicles that hold the pair: first the fixed ones, then all the flexible ones at
// once, and then, if that doesn't settle it, each of those in turn, in a shuffled search.
pub fn Finder.find_in_vehicles(
  edit self,
  edit pool: Pool,
  pair: Pair,
  holders: Holders,
  refused: Set<Car>,
  order: Order,
) -> Outcome {
  proved require pool.fleet.has_holders(holders, pool.space, pair, refused)
  claim (old pool.fleet).has_answer(result, pool.space, pair, refused)
  claim pool.fleet.is_pruned_from(old pool.fleet, pool.space)
  claim identical(pool.space, old pool.space)

  if holders.cars.first() is some(car) { return :found(car) }

  overall = @find_in_options(pool.space, pair, refused, holders.options, order)
  if pool.fleet.is_settled_by(overall, holders) { return overall }

  @budget.spend(budget => {
    pool.fleet.search_each(holders, pool.space, pair, refused, edit budget, (_, _) => @rng.float())
  })
}

// Looks for a car that takes all its options from `among`, whether or not a vehicle can be it.
pub fn Finder.find_in_options(
  edit self,
  space: Space,
  pair: Pair,
  refused: Set<Car>,
  among: BitSet,
  order: Order,
) -> Outcome {
  claim is_answer(result, space, pair, refused, among)

  per_search = @budget.per_search()
  @budget.spend(budget => {
    if order is :as_listed {
      return find_car(space, pair, refused, edit budget, (_, _) => 0.0, among: among)
    }

    if order is :promising(prospects) {
      outcome = search_promising(space, pair, refused, among, prospects, edit budget, edit @rng)
      if outcome is not :undecided or budget == 0 { return outcome }
    }

    search_shuffled(space, pair, refused, among, per_search, edit budget, edit @rng)
  })
}

// Favors the options that cover the most, and gives up if it keeps coming to refused cars.
pub fn search_promising(
  space: Space,
  pair: Pair,
  refused: Set<Car>,
  among: BitSet,
  prospects: Prospects,
  edit budget: Int,
  edit rng: Rng,
) -> Outcome {
  claim is_answer(result, space, pair, refused, among)

  find_car(space, pair, refused, edit budget, (chosen, option) => {
    Worth { gain, risk } = prospects.worth_of_option(option, chosen)
    (F64(gain) + 1.0 + rng.float()) * chance_of_supply(risk)
  }, max_skips, among)
}

// Takes any car, promising or not. Each short start gets `per_start` dead ends, and only the last
// search, which skips any number of refused cars, draws on `budget`.
fn search_shuffled(
  space: Space,
  pair: Pair,
  refused: Set<Car>,
  among: BitSet,
  per_start: Int,
  edit budget: Int,
  edit rng: Rng,
) -> Outcome {
  claim is_answer(result, space, pair, refused, among)

  // More starts than this would cost more than skipping every refused car.
  for _ in 0..min(refused.size / max_skips, max_random_starts) {
    var share = per_start
    outcome = find_car(space, pair, refused, edit share, (_, _) => rng.float(), max_skips, among)
    if outcome is not :undecided { return outcome }
  }

  find_car(space, pair, refused, edit budget, (_, _) => rng.float(), among: among)
}
