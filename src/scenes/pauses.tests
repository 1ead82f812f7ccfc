// The time limits, and reports that are read slowly.
import json
import net
import server/listener
import server/scenarios { wait }
import ./client { exchange, receive, send, serve_two_calls, with_server }
import ./messages { Lists, Start, accept, small_start, stop }
import ./replies { fatal_error, field }

test "a caller has a minute to start" with scenarios {
  with_server(() => {
    expect receive("a") == [] and receive("b") == []
    wait(55s)
    expect send("a", small_start().line())[0] == `{"type":"started","update":"ota-1","total":3}`
    wait(5s)
    expect fatal_error(receive("b")) == "timed_out"
  })
}

test "a caller has 15 minutes for each answer" with scenarios {
  with_server(() => {
    _ = send("a", small_start().line())
    wait(14m)
    expect field(send("a", accept(1)), "id") == "2"
    wait(15m)
    expect fatal_error(receive("a")) == "timed_out"
  })
}

test "the time limits count silence, so anything that arrives restarts them" with scenarios {
  with_server(() => {
    for part in small_start().line().split(':') {
      _ = exchange("a", if part.ends_with("]}") { "{part}\n" } else { "{part}:" })
      wait(50s)
    }

    wait(13m)
    expect field(send("a", ""), "code") == `"invalid"`
    wait(14m)
    expect field(send("a", accept(1)), "covered") == "1"
  })
}

// Starts a call whose report, at the default size, is more than the network holds unread. Unlike
// `send`, this leaves the reading to the test.
fn start_long_call(update: Str, size: Int = 30) -> listener.Connection {
  names = List.filled_by(size, i => i.zero_pad(100))
  var options = Lists()
  options["a"] = names
  options["b"] = names
  var connection = listener.wrap_outgoing(net.connect("127.0.0.1", 8090).into_id(), 1s)
  connection.send(Start { update, options }.line() + "\n")
  connection
}

test "a caller who is slow to read a long report still gets it" with scenarios {
  with_server(() => {
    var connection = start_long_call("ota-1")
    connection.send(stop() + "\n")
    wait(2m)
    lines = List.filled_by(903, _ => connection.read_line(1000).utf8_lossy())
    expect field(lines[902..], "gaps") == "900"
  })
}

type Pause = Int where 0 <= it < 15 * 60  // in seconds

// Accepts three cars and stops, and returns the replies. It pauses once, after `before` of them.
fn replies_with_pause(update: Str, before: Int, pause: Duration) -> List<Text> {
  var connection = start_long_call(update)
  var lines = List<Text>()
  loop {
    lines.push(connection.read_line(1000).utf8_lossy())
    if lines.size == before { wait(pause) }

    message = json.parse(lines[lines.size - 1])
    if message.at("type").text() == "done" { return lines }
    if message.at("type").text() == "ask" {
      id = message.at("id").int()
      answer = if id <= 3 { accept(id) } else { stop() }
      connection.send("{answer}\n")
    }
  }
}

test "a pause of under 15 minutes changes nothing, wherever it comes" (pause: Pause)
    with scenarios {
  set_time_limit(120s)

  // After `started`, a question, the last question, a test, an early gap and a late one.
  before = each(1, 2, 5, 6, 100, 900)
  with_server(() => {
    expect replies_with_pause("ota-1", before, Duration.from_seconds(pause))
      == replies_with_pause("ota-1", before, 0s)
  })
}

// Stops a call at its first question, and leaves the report unread. It has `size * size` gaps.
fn stop_long_call(update: Str, size: Int = 30) -> listener.Connection {
  var connection = start_long_call(update, size)
  for _ in 0..2 { _ = connection.read_line(1000) }
  connection.send(stop() + "\n")
  connection
}

// Reads up to `count` lines, and fewer if the server closes the connection. A reset fails.
fn read_lines(edit connection: listener.Connection, count: Int = 1000) -> List<Text> {
  var lines = List<Text>()
  while lines.size < count {
    lines.push((connection.read_line(1000) catch :closed { break }).utf8_lossy())
  }

  lines
}

table LateInput | text: Text       | times: Int {
  blank_line    | "\n"             | 1
  repeated_stop | stop() + "\n"    | 1
  late_accept   | accept(1) + "\n" | 1
  part_of_line  | "\{"             | 1
  flood         | "too long "      | 200_000
}

// After each pause, the caller sends something, and then reads some lines.
data Delay { pause: Pause, input: LateInput, lines: u8 }

type SideSize = Int where 1 <= it <= 30

test "a report is whole, whatever its size and whatever is sent in its pauses" (
  size: SideSize,
  delays: [Delay?; 3],
) with scenarios {
  set_time_limit(120s)

  with_server(() => {
    var prompt = stop_long_call("ota-1", size)
    whole = read_lines(edit prompt)
    expect field(whole[size * size..], "gaps") == "{size * size}"

    var connection = stop_long_call("ota-1", size), lines = List<Text>()
    for delay in delays.filter_map(each => each) {
      wait(Duration.from_seconds(delay.pause))
      connection.send(delay.input.text.repeat(delay.input.times))
      connection.flush()
      lines.append(read_lines(edit connection, min(delay.lines, whole.size - lines.size - 1)))
    }

    expect lines + read_lines(edit connection) == whole
  })
}

test "reading on restarts the time limit, even after closing the sending side" with scenarios {
  with_server(() => {
    var connection = stop_long_call("ota-1", 50), lines = List<Text>()
    if each(false, true) { Net.shutdown(connection.socket) }
    for _ in 0..3 {
      wait(14m)
      lines.append(read_lines(edit connection))
    }

    expect field(lines[2500..], "gaps") == "2500"
  })
}

test "a report that's left unread keeps its place in the server for 15 minutes" with scenarios {
  scenarios.run(serve_two_calls, () => {
    _ = List.filled_by(2, i => stop_long_call("unread-{i}"))
    wait(14m)
    expect fatal_error(send("a", small_start().line())) == "full"
    wait(2m)
    expect send("b", small_start().line())[0] == `{"type":"started","update":"ota-1","total":3}`
  })
}

test "callers who have read their reports and stay connected don't fill the server" with scenarios {
  scenarios.run(serve_two_calls, () => {
    for _ in 0..10 {
      var connection = stop_long_call("ota-1", 2)
      expect field(read_lines(edit connection)[4..], "gaps") == "4"
    }
  })
}
