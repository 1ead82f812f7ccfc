import random
import ./helpers { garage_of, pigeonhole_plan, plan_of }
import ./plan { Plan }
import ./worlds { check_outcome, random_vehicles, random_world }

fn search_each(plan: Plan, vehicles: [List<Option>], pair: Pair, max_dead_ends: Int) -> Outcome {
  space = Space(plan)
  var fleet = Fleet(garage_of(plan, vehicles), space), budget = max_dead_ends
  holders = fleet.holders(space, pair, Set())
  fleet.search_each(holders, space, pair, Set(), edit budget, (_, _) => 0.0)
}

test "a car is found exactly when a vehicle can be one that wasn't refused" (seed: u64) {
  var rng = random.new(seed)
  world = random_world(edit rng)
  vehicles = random_vehicles(world, edit rng)
  share = rng.float()
  refused = Set.of(world.cars().filter(_ => rng.chance(share)))
  left = world.cars().filter(car => {
    not refused.has(car) and vehicles.any(vehicle => world.can_be(vehicle, car))
  })

  space = Space(world.plan())
  var fleet = Fleet(garage_of(world.plan(), vehicles), space)
  for pair in world.pairs() {
    holders = fleet.holders(space, pair, refused)
    var budget = 1_000_000
    outcome: Outcome = if holders.cars.first() is some(car) {
      :found(car)
    } else {
      fleet.search_each(holders, space, pair, refused, edit budget, (_, _) => rng.float())
    }

    check_outcome(outcome, pair, left)
  }
}

test "a vehicle that's withdrawn, or can only be forbidden cars, holds no pair" {
  plan = plan_of([2, 2, 2, 2], forbidden: [(1, 2)])
  space = Space(plan)
  var fleet = Fleet(garage_of(plan, [[1, 2], [0], [0, 2, 4, 6], [1]]), space)
  fleet.withdraw(1)
  holders = fleet.holders(space, Pair(4, 6), Set())
  expect holders.cars == [[0, 2, 4, 6]] and holders.flexible == [3]
}

test "a vehicle holds no pair if it takes a search to see that all its cars are forbidden" {
  plan = pigeonhole_plan(4, 4)
  fleet = Fleet(garage_of(plan, [[0, 1, 4, 5, 8, 9]]), Space(plan))
  expect fleet.vehicles[0].is_empty()
}

// Every option but the last of each category, in a plan with eight in each.
fn without_last_options() -> List<Option> {
  List.filled_by(64, i => Option(i)).filter(i => i % 8 != 7)
}

test "a hard vehicle doesn't use up the budget of an easy one, or pass for having no car" {
  plan = pigeonhole_plan(8, 8)
  expect search_each(plan, [without_last_options()], Pair(0, 9), 20) == :undecided
  expect search_each(plan, [without_last_options(), []], Pair(0, 9), 20) is :found(_)
}

test "vehicles that are alike take one search" {
  plan = plan_of([2, 2, 2], forbidden: [(0, 4), (2, 5)])
  expect search_each(plan, List.filled(100, List<Option>()), Pair(0, 2), 1) == :no_car
}
