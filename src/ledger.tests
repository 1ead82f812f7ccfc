import ./helpers { garage_of, plan_of }

test "only accepted cars count, and each pair counts once" {
  var ledger = Ledger(plan_of([2, 2, 2], forbidden: [(1, 4)]))
  expect ledger.total() == 11

  ledger.refuse([1, 3, 5])
  expect ledger.covered.size == 0
  ledger.accept([0, 2, 4])
  expect ledger.covered.size == 3
  ledger.accept([0, 2, 5])
  expect ledger.covered.size == 5 and ledger.total() == 11
}

test "a car can't be proposed if it's forbidden, was refused or adds nothing" {
  var ledger = Ledger(plan_of([2, 2, 2], forbidden: [(1, 4)]))
  expect not ledger.may_propose([1, 2, 4])

  expect ledger.may_propose([1, 3, 5])
  ledger.refuse([1, 3, 5])
  expect not ledger.may_propose([1, 3, 5])

  ledger.accept([0, 2, 4])
  ledger.accept([0, 3, 5])
  expect ledger.may_propose([0, 2, 5])
  ledger.accept([1, 2, 5])
  expect not ledger.may_propose([0, 2, 5])
}

test "a car can't be proposed if it has an option or a pair that the caller lacks" {
  var ledger = Ledger(plan_of([2, 2, 2]))
  ledger.refuse([0, 2, 4], :option(4))
  expect not ledger.may_propose([1, 3, 4]) and ledger.may_propose([0, 2, 5])

  ledger.refuse([0, 2, 5], :pair(Pair(0, 5)))
  expect not ledger.may_propose([0, 3, 5]) and ledger.may_propose([1, 2, 5])
}

fn ledger_with(vehicles: [List<Option>]) -> Ledger {
  plan = plan_of([2, 2, 2])
  Ledger(plan, garage_of(plan, vehicles))
}

test "a car can't be proposed unless a vehicle that's left can be it" {
  var ledger = ledger_with([[0, 2], [0, 2, 4]])
  expect ledger.may_propose([0, 2, 5]) and not ledger.may_propose([0, 3, 5])

  ledger.withdraw(0)
  expect ledger.may_propose([0, 2, 4]) and not ledger.may_propose([0, 2, 5])
}

test "a car goes in the first vehicle that's already in a test, or else in the first" {
  var ledger = ledger_with([[0, 2, 4], [0, 2], [0]])
  expect ledger.vehicle_for([0, 2, 4]) == 0

  ledger.accept([0, 3, 4])
  expect ledger.vehicle_for([0, 2, 4]) == 2

  ledger.withdraw(2)
  expect ledger.vehicle_for([0, 2, 4]) == 0

  ledger.accept([0, 2, 5])
  ledger.accept([0, 2, 4])
  expect ledger.bookings == [2, 1, 1] and ledger.booked.size == 2
}

test "of two vehicles in tests, the first listed is chosen, and not the first booked" {
  var ledger = ledger_with([[0], [2]])
  ledger.accept([1, 2, 4])
  ledger.accept([0, 3, 4])
  expect ledger.bookings == [1, 0] and ledger.vehicle_for([0, 2, 5]) == 0
}

test "a car that's brought books its own vehicle, unless it covers nothing new" {
  var ledger = ledger_with([[0], [0], [0]])
  expect ledger.bring(Test { car: [0, 2, 4], vehicle: 2 })
  expect not ledger.bring(Test { car: [0, 2, 4], vehicle: 1 })
  expect ledger.accepted == [[0, 2, 4]] and ledger.covered.size == 3
  expect ledger.bookings == [2] and ledger.vehicle_for([0, 3, 5]) == 2
}
