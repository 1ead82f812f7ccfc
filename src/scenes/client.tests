// Runs the real main on a simulated network and clock, and talks to it.
import server/listener
import server/scenarios { write_bytes }
import ../main
import ../talk
import ../updates { Updates }

pub fn with_server(scenario: fn()) {
  scenarios.run(main.main, settings: ["--listen", "127.0.0.1:8090"], scenario)
}

// The real limit comes from the machine's memory, so this is `main` with a small one.
pub fn serve_two_calls() -> u8 {
  with Updates = updates.new() {
    _ = listener.serve(
      "127.0.0.1",
      8090,
      listener.Options { ..talk.options, max_connections: 2 },
      _ => {},
      connection => talk.handle_connection(edit connection),
      talk.send_goodbye,
    )
  }

  0
}

// Sends a line on the named connection, and returns the lines that come back.
pub fn send(connection: Str, line: Str) -> List<Text> { exchange(connection, "{line}\n") }

pub fn send_all(lines: [Text]) -> List<Text> { send("a", lines.join("\n")) }

pub fn receive(connection: Str) -> List<Text> { exchange(connection, "") }

// If the server closes the connection, the last of the lines is "(closed)".
pub fn exchange(connection: Str, text: Str) -> List<Text> {
  reply = write_bytes(connection, text, 1s)
  var lines = reply.bytes().utf8_lossy().lines().map(line => Text(line))
  if reply.is_closed() { lines.push("(closed)") }
  lines
}
