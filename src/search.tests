import random
import ./helpers { pigeonhole_plan, plan_of }
import ./plan { Plan }
import ./worlds { World, check_outcome, has_both, random_options, random_world }

fn find(plan: Plan, pair: Pair, max_dead_ends: Int) -> Outcome {
  var budget = max_dead_ends
  find_car(Space(plan), pair, Set(), edit budget, (_, _) => 0.0)
}

test "a car is found exactly when one exists that wasn't refused" (seed: u64) {
  var rng = random.new(seed)
  world = random_world(edit rng)
  share = rng.float()
  refused = world.cars().filter(_ => rng.chance(share))
  left = world.cars().filter(car => not refused.has(car))

  space = Space(world.plan())
  for pair in world.pairs() {
    var budget = 1000
    outcome = find_car(space, pair, Set.of(refused), edit budget, (_, _) => rng.float())
    check_outcome(outcome, pair, left)
  }
}

test "the options that rank highest are tried first" {
  var budget = 0
  space = Space(plan_of([1, 1, 3, 3], forbidden: [(0, 7)]))
  outcome = find_car(space, Pair(0, 1), Set(), edit budget, (_, option) => F64(option))
  expect outcome == :found([0, 1, 4, 6])
}

test "a clash is found quickly behind 50 unrelated categories" {
  // Every pairing between the last two categories is forbidden.
  var forbidden = List<(Int, Int)>()
  for a in 100..105 {
    for b in 105..110 { forbidden.push((a, b)) }
  }

  expect find(plan_of(List.filled(50, 2) + [5, 5], forbidden), Pair(0, 2), 500) == :no_car
}

// Two of its categories have few pairs left, or none, and the rest have most of theirs.
fn random_tangle(edit rng: random.Rng) -> World {
  sizes = List.filled_by(rng.between(4, 5), _ => rng.between(3, 5))
  tight_share = min(0.7 + rng.float() * 0.4, 1.0)
  other_share = rng.float() * 0.2
  forbidden = World { sizes, forbidden: [] }.pairs().filter(pair => {
    is_tight = pair.low < sizes[0] and pair.high < sizes[0] + sizes[1]
    rng.chance(if is_tight { tight_share } else { other_share })
  })

  World { sizes, forbidden }
}

test "categories that no pairing mentions don't make a small tangle hard" (seed: u64) {
  var rng = random.new(seed)
  world = random_tangle(edit rng)
  cars = world.cars()

  unrelated = List.filled_by(59, _ => rng.between(2, 3))
  space = Space(World { ..world, sizes: world.sizes + unrelated }.plan())
  for pair in world.pairs() {
    var budget = 100  // what a search gets once the call's reserve is spent
    outcome = find_car(space, pair, Set(), edit budget, (_, _) => rng.float())
    expect outcome is not :undecided
    expect (outcome is :found(_)) == cars.any(car => has_both(car, pair))
  }
}

test "a search that runs out of budget doesn't say that there's no car" {
  plan = pigeonhole_plan(8, 7)
  expect find(plan, Pair(0, 8), 10) == :undecided
  expect find(plan, Pair(0, 8), 1000) == :no_car
}

test "a search among some of the options finds a car exactly when they make one" (seed: u64) {
  var rng = random.new(seed)
  world = random_world(edit rng)
  among = random_options(world, edit rng)
  cars = world.cars().filter(car => car.all(option => among.has(option)))

  space = Space(world.plan())
  for pair in world.pairs() {
    var budget = 1000
    outcome = find_car(space, pair, Set(), edit budget, (_, _) => rng.float(), among: among)
    check_outcome(outcome, pair, cars)
  }
}
