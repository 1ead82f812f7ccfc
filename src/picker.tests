import ./helpers { pigeonhole_plan }
import ./worlds { World }

test "once the reserve is spent, hard pairs are set aside as undecided" {
  ledger = Ledger(pigeonhole_plan(9, 8))
  var picker = Picker(ledger.plan, dead_ends: DeadEnds { reserve: 150 })
  while picker.pick(ledger) is :working {}

  expect picker.finder.budget.reserve == 0
  expect ledger.missing.all(pair => picker.reason(pair) == :undecided)
}

// Only the time limit can fail this for being slow. Picks that went through the refused cars would
// take minutes, where these take a second.
test "a pick stays quick when the most promising cars have all been refused" {
  sizes: List<Int> = each(List.filled(17, 2), List.filled(11, 3), [2, 2, 2, 30, 30, 30])
  world = World { sizes, forbidden: [] }
  cars = world.cars()
  var ledger = Ledger(world.plan())
  var picker = Picker(ledger.plan)

  // Suspicion of the last car's options makes the picker favor the same cars each time.
  for _ in 0..10 { picker.prospects.note_refused(cars[cars.size - 1]) }
  :car(favorite) = picker.pick(ledger) else panic("every car is available")
  for car in cars.filter(car => car[..3] == favorite[..3]) { ledger.refuse(car) }

  for _ in 0..200 {
    expect picker.pick(ledger) is :car(car) and ledger.may_propose(car)
  }
}
