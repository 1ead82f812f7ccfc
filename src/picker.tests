import ./helpers { pigeonhole_plan }

test "once the reserve is spent, hard pairs are set aside as undecided" {
  ledger = Ledger(pigeonhole_plan(9, 8))
  var picker = Picker(ledger.plan, dead_ends: DeadEnds { reserve: 150 })
  while picker.pick(ledger) is :set_aside {}

  expect picker.dead_ends.reserve == 0
  expect ledger.missing.all(pair => picker.reason(pair) == :undecided)
}
