import random
import ./helpers { plan_of }
import ./worlds { random_options, random_world }

test "pruning loses no car" (seed: u64) {
  var rng = random.new(seed)
  world = random_world(edit rng)
  before = random_options(world, edit rng)
  var after = copy before
  prune(Space(world.plan()), edit after)
  for car in world.cars() {
    expect car.all(option => after.has(option)) == car.all(option => before.has(option))
  }
}

test "pruning follows a chain of forbidden pairings" {
  space = Space(plan_of([2, 2, 2], forbidden: [(2, 4), (0, 3)]))
  var options = BitSet.of([0, 1, 2, 3, 4])
  prune(space, edit options)
  expect options.list() == [1, 3, 4]

  options = BitSet.of([0, 2, 3, 4])
  prune(space, edit options)
  expect options.is_empty()
}
