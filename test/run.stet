// Runs the built server on real sockets, with the largest plans and many callers at once.
import exec
import json
import net
import tasks
import server/listener
import ./support/caller { Named, call, check, pairing, pigeonholes, start_line, with_server }

fn main() {
  with_server(port => {
    many_callers(port)
    largest_plans(port)
    longest_line(port)
    fails_to_start([], exit_code: 2)
    fails_to_start(["--listen", "127.0.0.1:{port}"], exit_code: 1)  // That port is taken.
  })
}

// Each caller lacks one option, and doesn't say which.
fn many_callers(port: net.Port) {
  _ = tasks.map_index(20, i => {
    forbidden = [pairing(0, 0, 1, 0), pairing(1, 1, 2, 2)]
    report = call(port, "ota-{i}", [4, 3, 3, 5], forbidden, car => car[3] != i % 5)
    check(report.gaps == 4 + 3 + 3, "only the missing option's pairs should be gaps")
  })
}

fn largest_plans(port: net.Port) {
  widest = call(port, "widest", List.filled(64, 8), [pairing(0, 0, 63, 7)], _ => true)
  check(widest.gaps == 0 and widest.tests <= 185, "the widest plan should have a short, full list")

  longest = call(port, "longest", [256, 256], [], _ => true)
  check(longest.tests == 256 * 256, "the longest list should have every car")

  // No car exists, but no search could show that in a lifetime.
  hardest = call(port, "hardest", List.filled(23, 22), pigeonholes(23, 22), _ => true)
  check(hardest.tests == 0, "the hardest plan has no cars")
}

// Empty pairings take the most memory for their length.
fn longest_line(port: net.Port) {
  socket = net.connect("127.0.0.1", port)
  var connection = listener.wrap_outgoing(socket.id(), 60s)
  connection.send(start_line("junk", [1, 1], List.filled(349_000, Named())))
  reply = json.parse(connection.read_line(1000))
  check(reply.at("code").text() == "invalid", "empty pairings should be rejected")
}

fn fails_to_start(arguments: [Text], exit_code: Int) {
  program = Env.get("PROGRAM") else panic("PROGRAM isn't set")
  run = exec.run(exec.any_program(program, arguments), timeout: 30s)
  check(run.status is :exited(code) and code == exit_code, "the exit code should be {exit_code}")
  check(
    run.unchecked_output.is_empty() and not run.error.is_empty(),
    "only standard error should say why",
  )
}
