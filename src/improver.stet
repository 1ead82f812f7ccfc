// Given one car that has the target, looks for a better one, but doesn't search hard.
import bitset { BitSet }
import random { Rng }
import ./finder { Finder, Pool, search_promising }
import ./fleet { Holders }
import ./ledger { Ledger }
import ./plan { Car, Pair, Plan, contains }
import ./prospects { Prospects }

// Each proposal is the best of several cars. A small plan can afford to compare more of them.
fn candidates_for(plan: Plan) -> Int {
  (100_000 / (plan.options.size * plan.categories.size)).clamp(10, 50)
}

const polishing_rounds = 4

pub data Improver { target: Pair, pool: read Pool, prospects: read Prospects, ledger: read Ledger }

// Weighs `first`, every fixed vehicle that has the target, and a sample of the flexible ones.
pub fn Improver.best_car(self, take first: Car, holders: Holders, edit finder: Finder) -> Car {
  proved require contains(first, @target) and every car in holders.cars { contains(car, @target) }
  claim contains(result, @target)

  Pool { space, fleet } = @pool
  home = fleet.vehicle_for(first) else panic("the first car is in a vehicle")
  var setups: List<(Size, Car)> = [(home, first)], flexible = copy holders.flexible
  finder.rng.shuffle(edit flexible)
  if not flexible.is_empty() {
    for at in 1..candidates_for(@ledger.plan) {
      vehicle = flexible[at % flexible.size]
      among = fleet.vehicles[vehicle]
      var budget = finder.budget.per_search()
      outcome = search_promising(
        space,
        @target,
        @ledger.refused,
        among,
        @prospects,
        edit budget,
        edit finder.rng,
      )
      if outcome is :found(car) { setups.push((vehicle, car)) }
    }
  }

  var cars = List<Car>()
  for (vehicle, car) in setups {
    cars.push(@polish(car, fleet.vehicles[vehicle], edit finder.rng))
  }

  cars.extend(holders.cars)
  cars.max_by(car => @prospects.worth_of_car(car).expected_gain())
    else panic("there is a first car")
}

// Swaps each option outside the target for the best one that fits with the rest of the car.
fn Improver.polish(self, take car: Car, among: BitSet, edit rng: Rng) -> Car {
  claim if contains(old car, @target) { contains(result, @target) }

  var worth = @prospects.worth_of_car(car)
  for _ in 0..polishing_rounds {
    for category in 0..car.size {
      if car[category] == @target.low or car[category] == @target.high { continue }

      previous = car.remove(category)
      rest = worth.minus(@prospects.worth_of_option(previous, car))
      (best, best_worth) = @pool.space.options_that_fit(category, car, among)
          .map(option => (option, rest.plus(@prospects.worth_of_option(option, car))))
          .max_by(((_, each)) => (each.expected_gain(), rng.float()))
        else panic("the previous option fits")
      car.insert(category, best)
      if @ledger.refused.has(car) { car[category] = previous } else { worth = best_worth }
    }
  }

  car
}
