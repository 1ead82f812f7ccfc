// Starts the built server and calls it. This shares no code with the server, and counts the
// coverage for itself.
import exec
import json { Json }
import net
import settings
import server/listener

pub type Named = Map<Text, Text>

// For each vehicle, its lists by category.
pub type Garage = Map<Text, Map<Text, List<Text>>>

// A car that has already been tested.
pub data Entry { car: Named, vehicle: Text? = none }

data Start {
  kind: Text = "start",
  update: Text,
  options: Map<Text, List<Text>>,
  forbidden: List<Named>,
  attempts: Int,
  garage: Garage?,
  tested: List<Entry>?,
}

Start is Json { kind as "type" }

// Runs the scenario against the server that PROGRAM names, and then shuts that down.
pub fn with_server<E>(scenario: fn(net.Port) fails E) {
  program = Env.get("PROGRAM") else panic("PROGRAM isn't set")
  port = settings.port("PORT") else panic("PORT isn't set")
  command = exec.any_program(program, ["--listen", "127.0.0.1:{port}"])
  :started(server) = exec.start(command, exec.Start { output: :pipe, error: :inherit })
    else panic("the server didn't start")
  if Exec.stream(server, :output)?.next() is none { panic("the server didn't start") }

  scenario(port)

  // A shutdown doesn't wait for a long search to finish.
  socket = net.connect("127.0.0.1", port)
  var connection = listener.wrap_outgoing(socket.id(), 60s)
  connection.send(start_line("cut-short", List.filled(23, 22), pigeonholes(23, 22)))
  check(connection.read_line(1000).contains("started"), "the last call didn't start")
  check(exec.stop(server, :term, 10s) is :exited(0), "the server didn't stop cleanly")
  check(connection.read_line(1000).contains("shutting_down"), "the caller wasn't told why")
}

pub fn check(is_right: Bool, problem: Str) {
  if not is_right { panic("{problem}") }
}

pub fn pairing(category: Int, option: Int, other_category: Int, other_option: Int) -> Named {
  Map.of_pairs([("{category}", "{option}"), ("{other_category}", "{other_option}")])
}

// Forbids any two of the categories from `first` on to have the same option.
pub fn pigeonholes(categories: Int, size: Int, first: Int = 0) -> List<Named> {
  var forbidden = List<Named>()
  for b in first..first + categories {
    for a in first..b {
      forbidden.append(List.filled_by(size, option => pairing(a, option, b, option)))
    }
  }

  forbidden
}

// Categories and options are named by their positions.
pub fn start_line(
  update: Str,
  sizes: [Int],
  forbidden: [Named],
  attempts: Int = 10,
  garage: Garage? = none,
  tested: List<Entry>? = none,
) -> Text {
  var options = Map<Text, List<Text>>()
  for at, size in sizes { options["{at}"] = List.filled_by(size, i => "{i}") }
  json.encode(Start { update, options, forbidden, attempts, garage, tested }) + "\n"
}

// A category and an option, and then a later category and an option.
pub type Pair = (Int, Int, Int, Int)

fn number(text: Str) -> Int { text.to_int() else panic("a name isn't a number") }

fn to_pair(named: Named) -> Pair {
  [a, b] = named.entry_list() else panic("a pair should have two options")
  (number(a.key), number(a.value), number(b.key), number(b.value))
}

pub fn pairs_in(car: [Int]) -> List<Pair> {
  var pairs = List<Pair>()
  for b in 0..car.size {
    for a in 0..b { pairs.push((a, car[a], b, car[b])) }
  }

  pairs
}

fn can_be(garage: Garage, vehicle: Str, car: [Int]) -> Bool {
  lists = garage.get(vehicle) else return false
  lists.all((category, names) => names.has("{car[number(category)]}"))
}

pub data Report is Json { tests: Int, refused: Int, covered: Int, gaps: Int, total: Int }

// Runs one call to its end, and checks every line against the rules. If there's a `reason`, every
// gap has to have it.
pub fn call(
  port: net.Port,
  update: Str,
  sizes: [Int],
  forbidden: [Named],
  can_supply: fn([Int]) -> Bool,
  attempts: Int = 10,
  garage: Garage? = none,
  reason: Str? = none,
  tested: List<Entry>? = none,
) -> Report {
  socket = net.connect("127.0.0.1", port)
  var connection = listener.wrap_outgoing(socket.id(), 120s)
  connection.send(start_line(update, sizes, forbidden, attempts, garage, tested))

  banned = Set.of(forbidden.map(named => to_pair(named)))
  total = (sizes.sum().pow(2) - sizes.sum(size => size * size)) / 2 - banned.size
  var accepted = List<List<Int>>(), refused = Set<List<Int>>(), listed = List<List<Int>>()
  var covered = Set<Pair>(), gaps = Set<Pair>()
  for entry in tested else [] {
    car = entry.car.map((_, name) => number(name))
    pairs = pairs_in(car)
    if not pairs.all(pair => covered.has(pair)) { accepted.push(car) }
    covered.extend(pairs)
  }

  loop {
    message = json.parse(connection.read_line(1 << 16))
    match message.at("type").text()[..] {
      "started" => check(message.at("total").int() == total, "the total is wrong")
      "ask" => {
        car = message.at("car").decode<Named>().map((_, name) => number(name))
        pairs = pairs_in(car)
        check(message.at("covered").int() == covered.size, "the count so far is wrong")
        check(not pairs.any(pair => banned.has(pair)), "a car has a forbidden pairing")
        check(not pairs.all(pair => covered.has(pair)), "a car covers nothing new")
        check(not refused.has(car), "a refused car came back")
        if garage is some(vehicles) {
          check(can_be(vehicles, message.at("vehicle").text(), car), "a vehicle can't be its car")
        }

        is_available = can_supply(car)
        answer = if is_available { "accept" } else { "refuse" }
        connection.send("\{\"type\":\"{answer}\",\"id\":{message.at("id").int()}}\n")
        if is_available {
          accepted.push(car)
          covered.extend(pairs)
        } else {
          refused.add(car)
        }
      }
      "test" => listed.push(message.at("car").decode<Named>().map((_, name) => number(name)))
      "gap" => {
        pair = to_pair(message.at("pair").decode<Named>())
        check(not covered.has(pair) and not banned.has(pair) and gaps.add(pair), "a gap is wrong")
        check(reason is none or reason == message.at("reason").text(), "a gap's reason is wrong")
      }
      "done" => {
        report = Report {
          tests: accepted.size,
          refused: refused.size,
          covered: covered.size,
          gaps: gaps.size,
          total,
        }

        check(message.root().decode<Report>() == report, "the summary is wrong")
        check(listed == accepted and covered.size + gaps.size == total, "the report is incomplete")
        return report
      }
      else => panic("the server sent an error")
    }
  }
}
