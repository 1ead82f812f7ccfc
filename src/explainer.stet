// Tells whether it's the plan, the garage or the caller's answers that leave no car with a pair.
import bitset { BitSet }
import ./finder { Finder, Order, Pool }
import ./garage { Garage, every_option }
import ./ledger { Ledger }
import ./plan { Car, Pair, Plan, is_permitted, pairs_in }
import ./reasons { Attempts, Reason, can_supply, explains, has_no_car_left, is_possible }

// Most pairs may be gaps, so each car that's found is made to speak for all of its pairs.
pub type Explainer {
  listed: Pool,  // the plan and the garage, whatever the caller has answered since
  known_possible: Set<Pair> = Set(),  // pairs that have been seen in a permitted car
  known_in_garage: Set<Pair> = Set(),  // the same, for a car that a listed vehicle can be
}

// The explainer searches among the right cars, and all that it has noted is true.
pub spec fn Explainer.matches(self, plan: Plan, garage: Garage) -> Bool {
  (every car: Car { @listed.space.allows(car) == is_permitted(plan, car) })
    and @listed.fleet.mirrors(garage, Set(), @listed.space)
    and (every pair in @known_possible { is_possible(plan, pair) })
    and every pair in @known_in_garage { can_supply(garage, plan, pair) }
}

pub fn Explainer.new(take listed: Pool) -> Explainer { Explainer { listed } }

pub fn Explainer.avoid(edit self, options: BitSet) { @listed.space.avoid(options) }

pub fn Explainer.explain(edit self, pair: Pair, ledger: Ledger, edit finder: Finder) -> Reason {
  proved require @matches(ledger.plan, ledger.garage) and has_no_car_left(ledger, pair)
  claim @matches(ledger.plan, ledger.garage)
  claim result != :untried and every attempts: Attempts { explains(result, pair, ledger, attempts) }

  if @known_in_garage.has(pair) { return :unavailable }

  // A call without a garage neither shuffles this search nor notes its car. Doing either would use
  // other random numbers or dead ends, and so change that call's later cars and reasons.
  has_garage = ledger.garage.is_listed
  order: Order = if has_garage { :shuffled } else { :as_listed }

  // Until an answer takes some cars away, those that are left are all that were listed.
  if not ledger.refused.is_empty() or not ledger.withdrawn.is_empty() {
    holders = @listed.fleet.holders(@listed.space, pair, Set())
    match finder.find_in_vehicles(edit @listed, pair, holders, Set(), order) {
      :found(car) => {
        if has_garage { @known_in_garage.extend(pairs_in(car)) }
        return :unavailable
      }
      :undecided => return :undecided
      :no_car => {}
    }
  }

  // No listed vehicle has the pair, and without a garage, the one vehicle can be any car.
  if not has_garage { return :impossible }

  if @known_possible.has(pair) { return :not_in_garage }
  match finder.find_in_options(@listed.space, pair, Set(), every_option(), :shuffled) {
    :found(car) => {
      @known_possible.extend(pairs_in(car))
      :not_in_garage
    }
    :no_car => :impossible
    :undecided => :undecided
  }
}
