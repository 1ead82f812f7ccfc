import ./helpers { plan_of }

test "only accepted cars count, and each pair counts once" {
  var ledger = Ledger(plan_of([2, 2, 2], forbidden: [(1, 4)]))
  expect ledger.total() == 11

  ledger.refuse([1, 3, 5])
  expect ledger.covered.size == 0
  ledger.accept([0, 2, 4])
  expect ledger.covered.size == 3
  ledger.accept([0, 2, 5])
  expect ledger.covered.size == 5 and ledger.total() == 11
}

test "a car can't be proposed if it's forbidden, was refused or adds nothing" {
  var ledger = Ledger(plan_of([2, 2, 2], forbidden: [(1, 4)]))
  expect not ledger.may_propose([1, 2, 4])

  expect ledger.may_propose([1, 3, 5])
  ledger.refuse([1, 3, 5])
  expect not ledger.may_propose([1, 3, 5])

  ledger.accept([0, 2, 4])
  ledger.accept([0, 3, 5])
  expect ledger.may_propose([0, 2, 5])
  ledger.accept([1, 2, 5])
  expect not ledger.may_propose([0, 2, 5])
}

test "a car can't be proposed if it has an option or a pair that the caller lacks" {
  var ledger = Ledger(plan_of([2, 2, 2]))
  ledger.refuse([0, 2, 4], :option(4))
  expect not ledger.may_propose([1, 3, 4]) and ledger.may_propose([0, 2, 5])

  ledger.refuse([0, 2, 5], :pair(Pair(0, 5)))
  expect not ledger.may_propose([0, 3, 5]) and ledger.may_propose([1, 2, 5])
}
