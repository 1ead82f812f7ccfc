import json
import ./helpers { plan_of }

fn parse(options: Str, forbidden: Str = "[]") -> Plan {
  Plan(json.decode<Map<Name, List<Name>>>(options), json.decode<List<Named>>(forbidden))
}

fn objection(options: Str, forbidden: Str = "[]") -> Text {
  _ = parse(options, forbidden) catch Invalid(e) { return e.message }
  "none"
}

const small = `{"engine":["ev","v8"],"region":["EU","US"]}`

test "a pairing is forbidden whichever way round it's written, and however often" {
  plan = parse(small, `[{"region":"EU","engine":"v8"},{"engine":"v8","region":"EU"}]`)
  expect plan.forbidden.keys() == [Pair(1, 2)]
  expect plan.wanted_pairs() == Set.of([Pair(0, 2), Pair(0, 3), Pair(1, 3)])
}

test "two categories may use the same name for an option" {
  plan = parse(`{"roof":["yes","no"],"hitch":["no","yes"]}`, `[{"roof":"yes","hitch":"yes"}]`)
  expect plan.forbidden.keys() == [Pair(0, 3)]
}

test "a forbidden pairing can't name three options" {
  expect objection(`{"a":["x"],"b":["x"],"c":["x"]}`, `[{"a":"x","b":"x","c":"x"}]`)
    == "a forbidden pairing must name two options"
}

test "a plan that makes no sense is rejected" {
  expect objection(`{"engine":["ev"]}`) == "there must be 2 to 64 categories"
  expect objection(`{"engine":["ev"],"radio":[]}`) == "radio has no options"
  expect objection(`{"engine":["ev"],"radio":["fm","fm"]}`) == "radio lists fm twice"
  expect objection(small, `[{"engine":"ev"}]`) == "a forbidden pairing must name two options"
  expect objection(small, `[{"engine":"ev","roof":"EU"}]`) == "there is no category roof"
  expect objection(small, `[{"engine":"EU","region":"EU"}]`) == "engine has no option EU"
}

test "the limits are exact" {
  expect plan_of([8; 64]).wanted_pairs().size == 64 * 63 / 2 * 8 * 8
  expect plan_of([1; 65]) fails Invalid { message: "there must be 2 to 64 categories" }
  expect plan_of([256, 257]) fails Invalid { message: "there are more than 512 options in all" }
}

test "a permitted car has one option from each category, and no forbidden pairing" {
  plan = plan_of([2, 2, 2], forbidden: [(1, 4)])
  expect plan.permits([0, 2, 4]) and plan.permits([1, 2, 5])
  expect not plan.permits([1, 2, 4])
  expect not plan.permits([0, 2]) and not plan.permits([0, 1, 5]) and not plan.permits([0, 2, 6])
}
