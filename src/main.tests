// These tests run the real main on a simulated network and clock.
import json
import server/scenarios { checkpoint, send_sigterm, wait, write_bytes }

fn with_server(scenario: fn()) {
  scenarios.run(main, settings: ["--listen", "127.0.0.1:8090"], scenario)
}

// Sends a line on the named connection, and returns the lines that come back.
fn send(connection: Str, line: Str) -> List<Text> { exchange(connection, "{line}\n") }

fn receive(connection: Str) -> List<Text> { exchange(connection, "") }

// If the server closes the connection, the last of the lines is "(closed)".
fn exchange(connection: Str, text: Str) -> List<Text> {
  reply = write_bytes(connection, text, 1s)
  var lines = reply.bytes().utf8_lossy().lines().map(line => Text(line))
  if reply.is_closed() { lines.push("(closed)") }
  lines
}

// Returns the code of an error that closed the connection.
fn fatal_error(lines: [Text]) -> Text {
  expect lines[1..] == ["(closed)"]
  json.parse(lines[0]).at("code").text()
}

// A plan with three permitted cars, each of which is the only one to cover its pair.
fn small_start(update: Str = "ota-1") -> Text {
  `{"type":"start","update":"`
    + update
    + `","options":{"engine":["ev","v8"],"region":["EU","US"]},`
    + `"forbidden":[{"engine":"v8","region":"EU"}]}`
}

test "a call starts with the number of pairs to cover" with scenarios {
  with_server(() => {
    expect send("a", small_start())[0] == `{"type":"started","update":"ota-1","total":3}`
  })
}

test "a bad first line gets an error, and closes the connection" with scenarios {
  line = each(
    "hello",
    "",
    small_start(update: ""),
    small_start().replace("forbidden", "forbiden"),
    small_start().replace(`"region":[`, `"engine":[`),
    small_start().replace(`"region":"EU"`, `"region":"Mars"`),
  )
  with_server(() => { expect fatal_error(send("a", line)) == "invalid" })
}

test "a line that's too long gets an error" with scenarios {
  with_server(() => {
    expect fatal_error(send("a", " ".repeat((1 << 20) + 1))) == "too_long"
  })
}
