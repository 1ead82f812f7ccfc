// Calls that bring cars which have already been tested.
import json
import server/scenarios
import ./client { send, send_all, with_server }
import ./messages { Lists, Start, accept, entry, named, refuse, software_start, stop, withdraw }
import ./replies { cars, fatal_error, field, gaps_for, of_type, setups, tally }

fn two_vehicle_start() -> Start { software_start().with_garage(["A=ev/EU/s1", "B=ev/EU/any"]) }

const four_cars: List<Text> = ["ev/EU/s1", "ev/EU/s2", "v8/US/s1", "v8/US/s2"]

test "a car that's brought is covered before question 1, and is in the report" with scenarios {
  with_server(() => {
    opening = send("a", software_start().bringing([entry(named("ev/EU/s1"))]).line())
    expect opening[0] == `{"type":"started","update":"ota-1","total":11}`
    expect field(opening[1..], "id") == "1" and field(opening[1..], "covered") == "3"

    lines = send("a", stop())
    expect cars(lines, "test") == ["ev/EU/s1"] and gaps_for(lines, "untried").size == 8
    expect lines[9]
      == `{"type":"done","ending":"stopped","tests":1,"refused":0,"covered":3,"gaps":8,"total":11}`
  })
}

test "only what the brought cars lack is asked for, and they come first" with scenarios {
  with_server(() => {
    question =
      send("a", software_start().bringing(four_cars.map(car => entry(named(car)))).line())[1..]
    expect field(question, "id") == "1" and field(question, "covered") == "10"
    expect cars(question, "ask")[0].starts_with("ev/US/")

    lines = send("a", accept(1))
    expect cars(lines, "test") == four_cars + cars(question, "ask")
    expect lines[5]
      == `{"type":"done","ending":"finished","tests":5,"refused":0,"covered":11,"gaps":0,"total":11}`
  })
}

test "cars that cover everything get the report at once, in the plan's order" with scenarios {
  with_server(() => {
    var entries = four_cars.map(car => entry(named(car))) + [entry(named("ev/US/s1"))]
    entries[0] = `{"car":{"software":"s1","region":"EU","engine":"ev"}}`
    expect send("a", software_start().bringing(entries).line()) == [
      `{"type":"started","update":"ota-1","total":11}`,
      `{"type":"test","car":{"engine":"ev","region":"EU","software":"s1"}}`,
      `{"type":"test","car":{"engine":"ev","region":"EU","software":"s2"}}`,
      `{"type":"test","car":{"engine":"v8","region":"US","software":"s1"}}`,
      `{"type":"test","car":{"engine":"v8","region":"US","software":"s2"}}`,
      `{"type":"test","car":{"engine":"ev","region":"US","software":"s1"}}`,
      `{"type":"done","ending":"finished","tests":5,"refused":0,"covered":11,"gaps":0,"total":11}`,
      "(closed)",
    ]
  })
}

test "a brought car's vehicle is already in a test" with scenarios {
  with_server(() => {
    lines =
      send_all([two_vehicle_start().bringing([entry(named("ev/EU/s2"), "B")]).line(), accept(1)])
    expect setups(lines, "ask") == ["B=ev/EU/s1"] and tally(lines) == [2, 1, 0, 5, 6]
    expect gaps_for(lines, "not_in_garage").size == 6
  })
}

test "a brought car stands when its vehicle is withdrawn" with scenarios {
  with_server(() => {
    start = two_vehicle_start().bringing([entry(named("ev/EU/s2"), "B")]).line()
    lines = send_all([start, withdraw(1), accept(2)])
    expect setups(lines, "ask") == ["B=ev/EU/s1", "A=ev/EU/s1"]
    expect setups(lines, "test") == ["B=ev/EU/s2", "A=ev/EU/s1"] and tally(lines) == [2, 2, 0, 5, 6]
  })
}

test "a brought car that covers nothing new is left out, and so is its vehicle" with scenarios {
  with_server(() => {
    entries = [
      entry(named("ev/EU/s1"), "B"),
      entry(named("ev/EU/s1"), "A"),
      entry(named("ev/EU/s2"), "B"),
    ]
    lines = send("a", two_vehicle_start().bringing(entries).line())
    expect setups(lines, "test") == ["B=ev/EU/s1", "B=ev/EU/s2"] and tally(lines) == [2, 1, 0, 5, 6]
  })
}

// Returns the part of an `invalid` start's message that says where the fault is.
fn place_of_fault(start: Str) -> Text {
  lines = send("a", start)
  expect fatal_error(lines) == "invalid"
  json.parse(lines[0]).at("message").text().cut(':').0
}

test "a bad entry makes the start invalid, and the error points to the first" with scenarios {
  bad = each(
    entry(named("ev/EU")),
    entry(named("v6/US/s2")),
    entry(named("v8/US/s2/red")),
    entry(named("v8/EU/s2")),
    entry(named("v8/US/s2"), "A"),
    entry(named("ev/EU/s1"), "A"),  // This one would also cover nothing new.
    entry(named("/US/s2")),
    entry(named("{"v".repeat(101)}/US/s2")),
    entry(named("v8/US/s2")).replace(`"engine"`, `"engine":"ev","engine"`),
    entry(named("v8/US/s2")).replace(`"car"`, `"vehicle":null,"car"`),
    entry(named("v8/US/s2")).replace(`"car"`, `"type":"test","car"`),
    "\{}",
    "null",
  )
  rest: List<Text> = each([], [entry(named("v8/EU/s1"))], ["7"])
  with_server(() => {
    start = software_start().bringing([entry(named("ev/EU/s1")), bad] + rest).line()
    expect place_of_fault(start) == "tested entry 2"
  })
}

test "with a garage, an entry needs a listed vehicle that can be its car" with scenarios {
  vehicle: Text? = each(none, "Z", "A", "")
  with_server(() => {
    start = two_vehicle_start()
      .bringing([entry(named("ev/EU/s1"), "A"), entry(named("ev/EU/s2"), vehicle)])
      .line()
    expect place_of_fault(start) == "tested entry 2"
  })
}

test "an empty list of tested cars is the same as none" with scenarios {
  start = each(software_start(), two_vehicle_start())
  with_server(() => {
    answers = [accept(1), refuse(2), stop()].join("\n")
    expect send("a", "{start.bringing([]).line()}\n{answers}")
      == send("b", "{start.line()}\n{answers}")
  })
}

test "the tested cars have to be one list" with scenarios {
  tested = each("null", "\{}", entry(named("ev/EU/s1")), `"ev"`, `[],"tested":[]`)
  with_server(() => {
    expect fatal_error(send("a", software_start().line_with("tested", tested))) == "invalid"
  })
}

test "a start that brings cars is read as strictly as any other" with scenarios {
  start = software_start().bringing([entry(named("ev/EU/s1"))]).line()
  line =
    each(start.replace("forbidden", "forbiden"), start.replace(`"type"`, `"type":"start","type"`))
  with_server(() => { expect fatal_error(send("a", line)) == "invalid" })
}

test "a call that was stopped can be carried on from its tests" with scenarios {
  var options = Lists()
  for at, size in [5, 4, 6, 8, 3, 3, 2, 3] { options["c{at}"] = List.filled_by(size, i => "o{i}") }
  start = Start { options }
  with_server(() => {
    first = send_all([start.line()] + List.filled_by(20, i => accept(i + 1)) + [stop()])
    tests = of_type(first, "test")
    entries = tests.map(line => line.replace(`"type":"test",`, ""))
    var lines = copy send("b", start.bringing(entries).line())[1..]
    expect tests.size == 20 and field(lines, "id") == "1"
    expect field(lines, "covered") == field(of_type(first, "done"), "covered")

    while lines is [question] {
      lines = send("b", accept(json.parse(question).at("id").int()))
    }

    expect lines[..20] == tests and field(of_type(lines, "done"), "covered") == "492"
  })
}
