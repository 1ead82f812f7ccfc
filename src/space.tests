import ./helpers { plan_of }

test "options that leave no choice make one car, which may be forbidden" {
  space = Space(plan_of([2, 2, 2], forbidden: [(1, 4)]))
  expect space.only_car(BitSet.of([1, 2, 4])) == [1, 2, 4]
  expect space.only_car(BitSet.of([1, 2, 4, 5])) is none
  expect space.has_car([1, 2, 5]) and not space.has_car([1, 2, 4])
}
