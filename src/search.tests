import random
import ./helpers { has_both, pigeonhole_plan, plan_of, random_world }

fn find(plan: Plan, pair: Pair, max_dead_ends: Int) -> Outcome {
  var budget = max_dead_ends
  Space(plan).find_car(pair, Set(), edit budget, (_, _) => 0.0)
}

test "a car is found exactly when one exists that wasn't refused" (seed: u64) {
  var rng = random.new(seed)
  world = random_world(edit rng)
  share = rng.float()
  refused = world.cars().filter(_ => rng.chance(share))
  left = world.cars().filter(car => not refused.has(car))
  refused_set = Set.of(refused.map(car => car.map(number => Option(number))))

  space = Space(world.plan())
  for (a, b) in world.pairs() {
    var budget = 1000
    match space.find_car(
      Pair(Option(a), Option(b)),
      refused_set,
      edit budget,
      (_, _) => rng.float(),
    ) {
      :found(car) => {
        numbers = car.map(option => Int(option))
        expect left.has(numbers) and has_both(numbers, (a, b))
      }
      :no_car => expect not left.any(car => has_both(car, (a, b)))
      :undecided => panic("a small world needs few dead ends")
    }
  }
}

test "the options that rank highest are tried first" {
  var budget = 0
  space = Space(plan_of([1, 1, 3, 3], forbidden: [(0, 7)]))
  outcome = space.find_car(Pair(0, 1), Set(), edit budget, (_, option) => F64(option))
  expect outcome == :found([0, 1, 4, 6])
}

test "a clash is found quickly behind 50 unrelated categories" {
  // Every pairing between the last two categories is forbidden.
  var forbidden = List<(Int, Int)>()
  for a in 100..105 {
    for b in 105..110 { forbidden.push((a, b)) }
  }

  expect find(plan_of(List.filled(50, 2) + [5, 5], forbidden), Pair(0, 2), 500) == :no_car
}

test "a search that runs out of budget doesn't say that there's no car" {
  plan = pigeonhole_plan(8, 7)
  expect find(plan, Pair(0, 8), 10) == :undecided
  expect find(plan, Pair(0, 8), 1000) == :no_car
}
