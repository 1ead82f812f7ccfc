// Runs the built server on real sockets, with as many tested cars as fit on a line.
import json
import net
import random
import server/listener
import ./support/caller { Entry, Garage, call, check, start_line, with_server }

fn main() {
  with_server(port => {
    widest_plan(port)
    longest_list(port)
    largest_garage(port)
    most_entries(port)
  })
}

fn entry(car: [Int], vehicle: Text? = none) -> Entry {
  Entry { car: Map.of_pairs(List.filled_by(car.size, at => ("{at}", "{car[at]}"))), vehicle }
}

// No car has the last category's last option, as if that were new. Most of them add no pair.
fn widest_plan(port: net.Port) {
  var rng = random.new(1)
  tested = List.filled_by(
    1_800,
    _ => entry(List.filled_by(64, at => rng.below(if at == 63 { 7 } else { 8 }))),
  )
  report = call(port, "widest", List.filled(64, 8), [], _ => true, tested: tested)
  check(report.gaps == 0, "the new option's pairs should be covered")
}

fn longest_list(port: net.Port) {
  tested = List.filled_by(36_000, i => entry([i / 256, i % 256]))
  report = call(port, "longest", [256, 256], [], _ => true, tested: tested)
  check(report.tests == 256 * 256, "the list should have every car once")
}

// Every car is in the vehicle that takes longest to find.
fn largest_garage(port: net.Port) {
  var garage = Garage()
  for at in 0..5_000 { garage[at.zero_pad(4)] = Map() }
  tested = List.filled_by(21_900, i => entry([i / 148, i % 148], "4999"))
  report = call(port, "garage", [148, 148], [], _ => true, garage: garage, tested: tested)
  check(report.tests == 148 * 148, "the list should have every car once")
}

// Entries of one digit take the most memory for their length.
fn most_entries(port: net.Port) {
  socket = net.connect("127.0.0.1", port)
  var connection = listener.wrap_outgoing(socket.id(), 60s)
  line = start_line("junk", [1, 1], [], tested: [entry([0, 0])])
  connection.send(line.replace("}}]", "}}{",0".repeat(524_000)}]"))
  reply = json.parse(connection.read_line(1000))
  check(reply.at("message").text().starts_with("tested entry 2:"), "a digit should be rejected")
}
