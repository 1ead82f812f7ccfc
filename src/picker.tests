import ./helpers { pigeonhole_plan }

test "once the reserve is spent, hard pairs are set aside as undecided" {
  ledger = Ledger(pigeonhole_plan(9, 8))
  var picker = Picker { ..Picker(ledger.plan), dead_end_reserve: 150 }
  while picker.pick(ledger) is :set_aside {}

  expect picker.dead_end_reserve == 0
  expect ledger.missing.all(pair => picker.reason(pair) == :undecided)
}
