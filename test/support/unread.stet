// Calls that have ended, and whose reports the caller has yet to read.
import json
import net
import server/listener { Connection }
import ./caller { Report, check, start_line }

pub unique type Unread {
  socket: net.Conn,
  connection: Connection,
  expected: Report,
  pub readonly last_answer: Text,
}

// Accepts every car of two categories that each have `size` options.
pub fn finished_call(port: net.Port, update: Str, size: Int) -> Unread {
  total = size * size
  expected = Report { tests: total, refused: 0, covered: total, gaps: 0, total }
  answer(port, update, [size, size], List.filled_by(total, i => accept(i + 1)), expected)
}

// Accepts one car, in a plan with eight options in each category, and then stops.
pub fn stopped_call(port: net.Port, update: Str, categories: Int) -> Unread {
  covered = categories * (categories - 1) / 2
  expected = Report { tests: 1, refused: 0, covered, gaps: covered * 63, total: covered * 64 }
  answer(port, update, List.filled(categories, 8), [accept(1), `{"type":"stop"}`], expected)
}

fn accept(id: Int) -> Text { "\{\"type\":\"accept\",\"id\":{id}}" }

fn answer(port: net.Port, update: Str, sizes: [Int], answers: [Text], expected: Report) -> Unread {
  socket = net.connect("127.0.0.1", port)
  var connection = listener.wrap_outgoing(socket.id(), 60s)
  connection.send(start_line(update, sizes, []))
  check(connection.read_line(1000).contains("started"), "{update} didn't start")
  for line in answers {
    check(connection.read_line(1 << 16).contains("ask"), "{update} ended too soon")
    connection.send("{line}\n")
  }

  Unread { socket, connection, expected, last_answer: answers[answers.size - 1] }
}

pub fn Unread.send(edit self, line: Str) {
  @connection.send("{line}\n")
  @connection.flush()
}

// Checks that the whole report comes, and then the close and nothing else.
pub fn Unread.read_report(edit self) {
  for _ in 0..@expected.tests { _ = @read("test") }
  for _ in 0..@expected.gaps { _ = @read("gap") }
  check(json.parse(@read("done")).root().decode<Report>() == @expected, "the summary is wrong")
  _ = @connection.read_some(1) catch :closed { return }
  panic("something came after the report")
}

fn Unread.read(edit self, kind: Str) -> List<u8> {
  line = @connection.read_line(1 << 16) catch e { panic("the report broke off: {e}") }
  check(json.parse(line).at("type").text() == kind, "the report should have had a {kind} next")
  line
}
