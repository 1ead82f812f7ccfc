// Calls with a garage.
import json
import server/scenarios
import ./client { send, send_all, with_server }
import ./messages { Start, accept, free_start, refuse, small_start, software_start, stop, withdraw }
import ./replies { fatal_error, field, gaps_for, invalid_message, of_type, setups, tally }

// A start for the plan with software versions, and these vehicles.
fn garage_line(vehicles: [Str]) -> Text { software_start().with_garage(vehicles).line() }

test "fixed vehicles are each asked for, and what they lack is not in the garage" with scenarios {
  with_server(() => {
    lines = send_all([garage_line(["A=ev/EU/s1", "B=v8/US/s2"]), accept(1), accept(2)])
    expect lines[0] == `{"type":"started","update":"ota-1","total":11}`
    expect setups(lines, "ask").sorted() == ["A=ev/EU/s1", "B=v8/US/s2"]
    expect setups(lines, "test") == setups(lines, "ask") and tally(lines) == [2, 2, 0, 6, 5]
    expect gaps_for(lines, "not_in_garage") == ["ev+US", "ev+s2", "v8+s1", "EU+s2", "US+s1"]
  })
}

test "one vehicle serves in many tests, and one that's forbidden in none" with scenarios {
  with_server(() => {
    lines = send_all([garage_line(["C=v8/EU/any", "A=ev/EU/any"]), accept(1), accept(2)])
    expect setups(lines, "ask").sorted() == ["A=ev/EU/s1", "A=ev/EU/s2"]
    expect tally(lines) == [2, 1, 0, 5, 6]
    expect gaps_for(lines, "not_in_garage")
      == ["ev+US", "v8+US", "v8+s1", "v8+s2", "US+s1", "US+s2"]
  })
}

test "a withdrawn vehicle's car is asked for in another, and uses no attempt" with scenarios {
  with_server(() => {
    start = Start { ..software_start(), attempts: 1 }.with_garage(["A=ev/EU/s1", "B=ev/EU/s1"])
    lines = send_all([start.line(), withdraw(1), accept(2)])
    expect setups(lines, "ask") == ["A=ev/EU/s1", "B=ev/EU/s1"]
    expect setups(lines, "test") == ["B=ev/EU/s1"] and tally(lines) == [1, 1, 0, 3, 8]
    expect gaps_for(lines, "not_in_garage").size == 8
  })
}

test "a refused car isn't asked for in another vehicle" with scenarios {
  with_server(() => {
    lines = send_all([garage_line(["A=ev/EU/s1", "B=ev/EU/s1"]), refuse(1)])
    expect setups(lines, "ask") == ["A=ev/EU/s1"] and tally(lines) == [0, 0, 1, 0, 11]
    expect gaps_for(lines, "unavailable") == ["ev+EU", "ev+s1", "EU+s1"]
    expect gaps_for(lines, "not_in_garage").size == 8
  })
}

test "a test stands when its vehicle is withdrawn" with scenarios {
  with_server(() => {
    lines = send_all([garage_line(["A=ev/EU/any"]), accept(1), withdraw(2)])
    expect setups(lines, "ask") == ["A=ev/EU/s1", "A=ev/EU/s2"]
    expect setups(lines, "test") == ["A=ev/EU/s1"] and tally(lines) == [1, 1, 0, 3, 8]
    expect gaps_for(lines, "unavailable") == ["ev+s2", "EU+s2"]
    expect gaps_for(lines, "not_in_garage").size == 6
  })
}

test "an empty garage gets no questions, and no impossible pair to shop for" with scenarios {
  with_server(() => {
    lines = send("a", software_start().forbidding(["v8/EU", "v8/US"]).with_garage([]).line())
    expect lines[0] == `{"type":"started","update":"ota-1","total":10}`
    expect setups(lines, "ask") == [] and tally(lines) == [0, 0, 0, 0, 10]
    expect gaps_for(lines, "impossible") == ["v8+s1", "v8+s2"]
    expect gaps_for(lines, "not_in_garage").size == 8
  })
}

test "a bad vehicle makes the start invalid, and the error names it" with scenarios {
  name = each("A", "A".repeat(100))
  rest = each(
    `{"engine":[]}`,
    `{"engine":["v6"]}`,
    `{"engine":["ev","ev"]}`,
    `{"color":["red"]}`,
    `{"color":[]}`,
    `{"engine":["ev"],"engine":["v8"]}`,
    `{"engine":"ev"}`,
    `{"engine":[""]}`,
    "null",
    "\{},\"{name}\":\{}",
  )
  with_server(() => {
    lines = send("a", software_start().line_with("garage", "\{\"B\":\{},\"{name}\":{rest}}"))
    expect fatal_error(lines) == "invalid"
    expect json.parse(lines[0]).at("message").text().contains(name)
  })
}

test "a garage has to be an object, with names of 1 to 100 bytes" with scenarios {
  line = each(
    software_start().line_with("garage", "null"),
    software_start().line_with("garage", "[]"),
    garage_line(["=any"]),
    garage_line(["{"A".repeat(101)}=any"]),
  )
  with_server(() => { expect fatal_error(send("a", line)) == "invalid" })
}

test "a withdrawal with the wrong id changes nothing" with scenarios {
  line = each(withdraw(1), withdraw(3), `{"type":"withdraw"}`)
  with_server(() => {
    _ = send_all([garage_line(["A=ev/EU/s1", "B=ev/EU/s1"]), withdraw(1)])
    expect field(send("a", line), "code") == `"invalid"`
    expect setups(send("a", accept(2)), "test") == ["B=ev/EU/s1"]
  })
}

test "a call with a garage lists `withdraw` among the messages, and stops at once" with scenarios {
  with_server(() => {
    _ = send("a", free_start().with_garage(["A=ev"]).line())
    expect invalid_message(send("a", `{"type":"hello"}`))
      == `"type": must be start, accept, refuse, withdraw or stop`
    expect field(send("a", `{"type":"stop","id":1}`), "code") == `"invalid"`

    lines = send("a", stop())
    expect gaps_for(lines, "untried") == ["ev+EU", "ev+US", "v8+EU", "v8+US"]
    expect lines[4..] == [
      `{"type":"done","ending":"stopped","tests":0,"vehicles":0,"refused":0,"covered":0,"gaps":4,"total":4}`,
      "(closed)",
    ]
  })
}

test "a call without a garage knows nothing of vehicles or withdrawals" with scenarios {
  with_server(() => {
    lines = send_all([small_start().line(), withdraw(1), accept(1), accept(2), accept(3)])
    expect lines[2]
      == `{"type":"error","code":"invalid","message":"\"type\": must be start, accept, refuse or stop"}`
    expect of_type(lines, "test").size == 3 and not lines.any(line => line.contains("vehicle"))
  })
}
