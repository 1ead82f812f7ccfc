// These tests run the real main on a simulated network and clock.
import json
import net
import random
import tasks
import server/listener
import server/scenarios { checkpoint, close, send_sigterm, wait, write_bytes }
import ./model { Model }
import ./plan { Option, Pair }
import ./reasons { Reason }
import ./scenes/messages {
  Lists, Named, Start, accept, entry, free_start, named, refuse, small_start, software_start, stop,
  withdraw,
}
import ./worlds { World, random_vehicles, random_world }

fn with_server(scenario: fn()) {
  scenarios.run(main, settings: ["--listen", "127.0.0.1:8090"], scenario)
}

// Sends a line on the named connection, and returns the lines that come back.
fn send(connection: Str, line: Str) -> List<Text> { exchange(connection, "{line}\n") }

fn receive(connection: Str) -> List<Text> { exchange(connection, "") }

// If the server closes the connection, the last of the lines is "(closed)".
fn exchange(connection: Str, text: Str) -> List<Text> {
  reply = write_bytes(connection, text, 1s)
  var lines = reply.bytes().utf8_lossy().lines().map(line => Text(line))
  if reply.is_closed() { lines.push("(closed)") }
  lines
}

// Returns the code of an error that closed the connection.
fn fatal_error(lines: [Text]) -> Text {
  expect lines[1..] == ["(closed)"]
  json.parse(lines[0]).at("code").text()
}

test "a whole call, with one refusal" with scenarios {
  with_server(() => {
    expect send("a", small_start().line()) == [
      `{"type":"started","update":"ota-1","total":3}`,
      `{"type":"ask","id":1,"car":{"engine":"ev","region":"US"},"covered":0}`,
    ]
    expect send("a", accept(1))
      == [`{"type":"ask","id":2,"car":{"engine":"ev","region":"EU"},"covered":1}`]
    expect send("a", refuse(2))
      == [`{"type":"ask","id":3,"car":{"engine":"v8","region":"US"},"covered":1}`]
    expect send("a", accept(3)) == [
      `{"type":"test","car":{"engine":"ev","region":"US"}}`,
      `{"type":"test","car":{"engine":"v8","region":"US"}}`,
      `{"type":"gap","pair":{"engine":"ev","region":"EU"},"reason":"unavailable"}`,
      `{"type":"done","ending":"finished","tests":2,"refused":1,"covered":2,"gaps":1,"total":3}`,
      "(closed)",
    ]
  })
}

// Returns the one line's value for a field.
fn field(lines: [Text], name: Str) -> Text {
  expect lines.size == 1
  json.parse(lines[0]).at(name).json().text()
}

test "a bad answer changes nothing, and the question stands" with scenarios {
  line = each(
    "yes",
    accept(1),
    refuse(1),
    accept(3),
    withdraw(2),
    `{"type":"accept"}`,
    refuse(2, lacking: named("steam")),
    refuse(2, lacking: named("ev")),
    `{"type":"refuse","id":2,"lacking":{"engine":"v8","engine":"v8"}}`,
    `{"type":"refuse","id":2,"type":"accept"}`,
    `{"type":"accept","id":2,"lacking":{"engine":"v8"}}`,
    small_start().line(),
  )
  with_server(() => {
    _ = send("a", small_start().line())
    expect field(send("a", refuse(1)), "car") == `{"engine":"v8","region":"US"}`
    expect field(send("a", line), "code") == `"invalid"`
    expect field(send("a", accept(2)), "covered") == "1"
  })
}

test "one refusal can rule out an option" with scenarios {
  with_server(() => {
    _ = send("a", small_start().line())
    expect send("a", refuse(1, lacking: named("ev")))
      == [`{"type":"ask","id":2,"car":{"engine":"v8","region":"US"},"covered":0}`]
    expect send("a", accept(2))[1..3] == [
      `{"type":"gap","pair":{"engine":"ev","region":"EU"},"reason":"unavailable"}`,
      `{"type":"gap","pair":{"engine":"ev","region":"US"},"reason":"unavailable"}`,
    ]
  })
}

test "the caller chooses when to give up on a pair, and a call that's stopped says so"
    with scenarios {
  with_server(() => {
    _ = send("a", Start { ..small_start(), attempts: 1 }.line())
    lines = send_all([refuse(1), stop()])
    expect lines.has(`{"type":"gap","pair":{"engine":"ev","region":"US"},"reason":"given_up"}`)
  })
}

// Runs a call that forbids nothing, refusing just the cars with both ev and EU. Returns every line.
fn refuse_ev_in_eu(versions: Int, attempts: Int) -> List<Text> {
  var lines = send("a", Start { ..free_start(versions), attempts }.line())
  while of_type(lines.last_items(1), "ask") is [question] {
    id = json.parse(question).at("id").int()
    is_refused = option_names(question, "car")[..2] == ["ev", "EU"]
    lines.append(send("a", if is_refused { refuse(id) } else { accept(id) }))
  }

  lines
}

test "a pair whose only car was refused is unavailable, though it's out of attempts"
    with scenarios {
  with_server(() => {
    expect refuse_ev_in_eu(versions: 0, attempts: 1).last_items(3) == [
      `{"type":"gap","pair":{"engine":"ev","region":"EU"},"reason":"unavailable"}`,
      `{"type":"done","ending":"finished","tests":3,"refused":1,"covered":3,"gaps":1,"total":4}`,
      "(closed)",
    ]
  })
}

test "a pair whose last attempt was its last car is unavailable" with scenarios {
  with_server(() => {
    lines = refuse_ev_in_eu(versions: 2, attempts: 2)
    done = of_type(lines, "done")
    expect field(done, "ending") == `"finished"` and gaps_for(lines, "unavailable") == ["ev+EU"]
    expect field(done, "refused") == "2" and field(done, "covered") == "11"
  })
}

test "a pair is only given up while it has a car left" with scenarios {
  with_server(() => {
    lines = refuse_ev_in_eu(versions: 4, attempts: each(1, 2, 3, 4))
    asked = cars(lines, "ask").count(car => car.starts_with("ev/EU/"))
    expect gaps_for(lines, if asked < 4 { "given_up" } else { "unavailable" }).has("ev+EU")
  })
}

test "a caller who stops early gets the report so far" with scenarios {
  with_server(() => {
    _ = send("a", small_start().line())
    _ = send("a", accept(1))
    expect send("a", stop()) == [
      `{"type":"test","car":{"engine":"ev","region":"US"}}`,
      `{"type":"gap","pair":{"engine":"ev","region":"EU"},"reason":"untried"}`,
      `{"type":"gap","pair":{"engine":"v8","region":"US"},"reason":"untried"}`,
      `{"type":"done","ending":"stopped","tests":1,"refused":0,"covered":1,"gaps":2,"total":3}`,
      "(closed)",
    ]
  })
}

test "of several calls that start at once for one update, just one runs" with scenarios {
  with_server(() => {
    replies =
      simulate(only: [], () => tasks.map_index(3, i => send("client-{i}", small_start().line())))
    turned_away = replies.filter(lines => lines.has("(closed)"))
    expect turned_away.map(lines => fatal_error(lines)) == ["busy", "busy"]
  })
}

test "an update stays held when other callers are turned away or finish" with scenarios {
  with_server(() => {
    _ = send("a", small_start().line())
    expect fatal_error(send("b", small_start().line())) == "busy"
    _ = refuse_one("ota-2", 1)
    expect fatal_error(send("c", small_start().line())) == "busy"
    expect field(send("a", accept(1)), "covered") == "1"
  })
}

// Runs a call to its end, refusing one question, and returns the last lines.
fn refuse_one(update: Str, refused: Int) -> List<Text> {
  var lines = send(update, small_start(update).line())
  for id in 1..=3 {
    lines = send(update, if id == refused { refuse(id) } else { accept(id) })
  }

  lines
}

test "calls for different updates don't affect each other" with scenarios {
  with_server(() => {
    alone = List.filled_by(3, i => refuse_one("alone-{i}", i + 1))
    together = simulate(only: [], () => tasks.map_index(3, i => refuse_one("ota-{i}", i + 1)))
    expect together == alone and Set.of(alone).size == 3
  })
}

// The real limit comes from the machine's memory, so this is `main` with a small one.
fn serve_two_calls() -> u8 {
  with Updates = updates.new() {
    _ = listener.serve(
      "127.0.0.1",
      8090,
      listener.Options { ..talk.options, max_connections: 2 },
      _ => {},
      connection => talk.handle_connection(edit connection),
      talk.send_goodbye,
    )
  }

  0
}

test "a full server turns a newcomer away, and keeps the calls that it has" with scenarios {
  scenarios.run(serve_two_calls, () => {
    _ = send("a", small_start("ota-1").line())
    _ = send("b", small_start("ota-2").line())
    wait(10m)
    expect fatal_error(send("c", small_start("ota-3").line())) == "full"
    expect field(send("a", accept(1)), "covered") == "1"
    expect field(send("b", accept(1)), "covered") == "1"

    close("a")
    wait(5s)
    expect send("d", small_start("ota-3").line())[0]
      == `{"type":"started","update":"ota-3","total":3}`
  })
}

type Ending = finished | dropped | timed_out | bad_plan

test "an update is free again however its call ends" with scenarios {
  ending = each(Ending.all)
  with_server(() => {
    match ending {
      :finished => _ = refuse_one("ota-1", 1)
      :dropped => {
        _ = send("a", small_start().line())
        close("a")
        wait(1s)
      }
      :timed_out => {
        _ = send("a", small_start().line())
        wait(16m)
      }
      :bad_plan => _ = send("a", small_start().line().replace(`"US"`, `"EU"`))
    }

    expect send("b", small_start().line())[0] == `{"type":"started","update":"ota-1","total":3}`
  })
}

test "a caller has a minute to start" with scenarios {
  with_server(() => {
    expect receive("a") == [] and receive("b") == []
    wait(55s)
    expect send("a", small_start().line())[0] == `{"type":"started","update":"ota-1","total":3}`
    wait(5s)
    expect fatal_error(receive("b")) == "timed_out"
  })
}

test "a caller has 15 minutes for each answer" with scenarios {
  with_server(() => {
    _ = send("a", small_start().line())
    wait(14m)
    expect field(send("a", accept(1)), "id") == "2"
    wait(15m)
    expect fatal_error(receive("a")) == "timed_out"
  })
}

test "the time limits count silence, so anything that arrives restarts them" with scenarios {
  with_server(() => {
    for part in small_start().line().split(':') {
      _ = exchange("a", if part.ends_with("]}") { "{part}\n" } else { "{part}:" })
      wait(50s)
    }

    wait(13m)
    expect field(send("a", ""), "code") == `"invalid"`
    wait(14m)
    expect field(send("a", accept(1)), "covered") == "1"
  })
}

// Starts a call whose report, at the default size, is more than the network holds unread. Unlike
// `send`, this leaves the reading to the test.
fn start_long_call(update: Str, size: Int = 30) -> listener.Connection {
  names = List.filled_by(size, i => i.zero_pad(100))
  var options = Lists()
  options["a"] = names
  options["b"] = names
  var connection = listener.wrap_outgoing(net.connect("127.0.0.1", 8090).into_id(), 1s)
  connection.send(Start { update, options }.line() + "\n")
  connection
}

test "a caller who is slow to read a long report still gets it" with scenarios {
  with_server(() => {
    var connection = start_long_call("ota-1")
    connection.send(stop() + "\n")
    wait(2m)
    lines = List.filled_by(903, _ => connection.read_line(1000).utf8_lossy())
    expect field(lines[902..], "gaps") == "900"
  })
}

type Pause = Int where 0 <= it < 15 * 60  // in seconds

// Accepts three cars and stops, and returns the replies. It pauses once, after `before` of them.
fn replies_with_pause(update: Str, before: Int, pause: Duration) -> List<Text> {
  var connection = start_long_call(update)
  var lines = List<Text>()
  loop {
    lines.push(connection.read_line(1000).utf8_lossy())
    if lines.size == before { wait(pause) }

    message = json.parse(lines[lines.size - 1])
    if message.at("type").text() == "done" { return lines }
    if message.at("type").text() == "ask" {
      id = message.at("id").int()
      answer = if id <= 3 { accept(id) } else { stop() }
      connection.send("{answer}\n")
    }
  }
}

test "a pause of under 15 minutes changes nothing, wherever it comes" (pause: Pause)
    with scenarios {
  set_time_limit(120s)

  // After `started`, a question, the last question, a test, an early gap and a late one.
  before = each(1, 2, 5, 6, 100, 900)
  with_server(() => {
    expect replies_with_pause("ota-1", before, Duration.from_seconds(pause))
      == replies_with_pause("ota-1", before, 0s)
  })
}

// Stops a call at its first question, and leaves the report unread. It has `size * size` gaps.
fn stop_long_call(update: Str, size: Int = 30) -> listener.Connection {
  var connection = start_long_call(update, size)
  for _ in 0..2 { _ = connection.read_line(1000) }
  connection.send(stop() + "\n")
  connection
}

// Reads up to `count` lines, and fewer if the server closes the connection. A reset fails.
fn read_lines(edit connection: listener.Connection, count: Int = 1000) -> List<Text> {
  var lines = List<Text>()
  while lines.size < count {
    lines.push((connection.read_line(1000) catch :closed { break }).utf8_lossy())
  }

  lines
}

table LateInput | text: Text       | times: Int {
  blank_line    | "\n"             | 1
  repeated_stop | stop() + "\n"    | 1
  late_accept   | accept(1) + "\n" | 1
  part_of_line  | "\{"             | 1
  flood         | "too long "      | 200_000
}

// After each pause, the caller sends something, and then reads some lines.
data Delay { pause: Pause, input: LateInput, lines: u8 }

type SideSize = Int where 1 <= it <= 30

test "a report is whole, whatever its size and whatever is sent in its pauses" (
  size: SideSize,
  delays: [Delay?; 3],
) with scenarios {
  set_time_limit(120s)

  with_server(() => {
    var prompt = stop_long_call("ota-1", size)
    whole = read_lines(edit prompt)
    expect field(whole[size * size..], "gaps") == "{size * size}"

    var connection = stop_long_call("ota-1", size), lines = List<Text>()
    for delay in delays.filter_map(each => each) {
      wait(Duration.from_seconds(delay.pause))
      connection.send(delay.input.text.repeat(delay.input.times))
      connection.flush()
      lines.append(read_lines(edit connection, min(delay.lines, whole.size - lines.size - 1)))
    }

    expect lines + read_lines(edit connection) == whole
  })
}

test "reading on restarts the time limit, even after closing the sending side" with scenarios {
  with_server(() => {
    var connection = stop_long_call("ota-1", 50), lines = List<Text>()
    if each(false, true) { Net.shutdown(connection.socket) }
    for _ in 0..3 {
      wait(14m)
      lines.append(read_lines(edit connection))
    }

    expect field(lines[2500..], "gaps") == "2500"
  })
}

test "a report that's left unread keeps its place in the server for 15 minutes" with scenarios {
  scenarios.run(serve_two_calls, () => {
    _ = List.filled_by(2, i => stop_long_call("unread-{i}"))
    wait(14m)
    expect fatal_error(send("a", small_start().line())) == "full"
    wait(2m)
    expect send("b", small_start().line())[0] == `{"type":"started","update":"ota-1","total":3}`
  })
}

test "callers who have read their reports and stay connected don't fill the server" with scenarios {
  scenarios.run(serve_two_calls, () => {
    for _ in 0..10 {
      var connection = stop_long_call("ota-1", 2)
      expect field(read_lines(edit connection)[4..], "gaps") == "4"
    }
  })
}

test "a shutdown doesn't wait for an answer" with scenarios {
  with_server(() => {
    _ = send("a", small_start().line())
    since = checkpoint()
    send_sigterm()
    expect fatal_error(receive("a")) == "shutting_down"
    expect since.exit_codes() == [0]
  })
}

test "a bad first line gets an error, and closes the connection" with scenarios {
  line = each(
    "hello",
    "",
    accept(1),
    small_start(update: "").line(),
    Start { ..small_start(), attempts: 0 }.line(),
    small_start().line().replace("forbidden", "forbiden"),
    small_start().line().replace(`"region":[`, `"engine":[`),
    small_start().forbidding(["v8/Mars"]).line(),
    small_start().line().replace(`"ev"`, "\"{"e".repeat(101)}\""),
    // If a repeated field replaced the first, each of these would lose a forbidden pairing.
    small_start().line_with("forbidden", "[]"),
    small_start().line().replace(`"region":"EU"`, `"region":"EU","region":"US"`),
  )
  with_server(() => { expect fatal_error(send("a", line)) == "invalid" })
}

test "a line that's too long gets an error" with scenarios {
  with_server(() => {
    expect fatal_error(send("a", " ".repeat((1 << 20) + 1))) == "too_long"
  })
}

// The proofs stop at the JSON, so these are names that it could mangle or mix up.
const awkward_names: List<Text> = [
  "a",
  "A",
  "a ",
  "type",
  "null",
  "\"\\",
  "\n",
  "\u{e9}",
  "e\u{301}",
  "\u{1f697}".repeat(25),
]

fn vehicle_name(at: Int) -> Text {
  if at < awkward_names.size { awkward_names[at] } else { "vehicle {at}" }
}

// Returns the number of the vehicle that a line names. A call without a garage has vehicle 0.
fn read_vehicle(line: Str, model: Model) -> Int {
  name = json.parse(line).at("vehicle").opt_text()
  expect (name is none) == (model.garage is none)
  garage = model.garage else return 0
  List.filled_by(garage.size, at => vehicle_name(at)).find_where(each => each == name)
    else panic("a vehicle wasn't listed")
}

// A category's name and an option's name for each of a world's options.
type Names { options: List<(Text, Text)> }

fn Names.new(world: World, edit rng: random.Rng) -> Names {
  var options = List<(Text, Text)>()
  for at, category in rng.sample(awkward_names, world.sizes.size) {
    for name in rng.sample(awkward_names, world.sizes[at]) { options.push((category, name)) }
  }

  Names { options }
}

fn Names.name(self, options: [Option]) -> Named { Map.of(options, at => @options[at]) }

fn Names.read(self, line: Str, member: Str) -> List<Option> {
  json.parse(line).at(member).decode<Map<Text, Text>>().map((category, name) => {
    Option(@options.find((category, name)) else panic("a name wasn't submitted"))
  })
}

fn by_category(options: [(Text, Text)]) -> Lists {
  var lists = Lists()
  for (category, name) in options { lists.get_or_insert(category, []).push(name) }
  lists
}

fn Names.garage(self, vehicles: [List<Option>]) -> Map<Text, Lists> {
  var garage = Map<Text, Lists>()
  for at, vehicle in vehicles {
    garage[vehicle_name(at)] = by_category(vehicle.map(option => @options[option]))
  }

  garage
}

// Each car gives its categories in a random order.
fn Names.random_entries(self, edit model: Model, edit rng: random.Rng) -> List<Text> {
  model.bring_random_cars(edit rng).map(((car, vehicle)) => {
    entry(@name(rng.sample(car, car.size)), model.garage.map(_ => vehicle_name(vehicle)))
  })
}

fn Names.start(self, update: Str, model: Model, edit rng: random.Rng) -> Start {
  Start {
    update,
    options: by_category(@options),
    attempts: model.attempts,
    garage: model.garage.map(vehicles => @garage(vehicles)),
    forbidden: model.world.forbidden.map(pair => @name(rng.sample([pair.low, pair.high], 2))),
  }
}

// Runs a call with random answers, and checks every line against the model.
fn check_random_call(update: Str, seed: u64, has_garage: Bool = false, brings_cars: Bool = false) {
  var rng = random.new(seed)
  var model = Model {
    world: random_world(edit rng),
    attempts: rng.between(1, 4),
    may_be_undecided: false,
  }

  if has_garage { model.garage = random_vehicles(model.world, edit rng) }
  names = Names(model.world, edit rng)
  var start = names.start(update, model, edit rng)
  if brings_cars {
    start = start.bringing(names.random_entries(edit model, edit rng))
  }

  brought = model.accepted.size
  opening = send(update, start.line())
  total = json.parse(opening[0]).at("total").int()

  var lines = copy opening[1..]
  while lines is [question] {
    car = names.read(question, "car")
    id = json.parse(question).at("id").int()
    model.check_proposal(car)
    model.check_counts(total, json.parse(question).at("covered").int())
    vehicle = read_vehicle(question, model)
    model.check_vehicle(car, vehicle)
    expect id == model.accepted.size - brought + model.refused.size + model.withdrawn.size + 1
    if has_garage and rng.chance(0.2) {
      model.withdrawn.push(vehicle)
      lines = send(update, withdraw(id))
    } else if rng.chance(0.6) {
      model.accepted.push(car)
      model.bookings.push(vehicle)
      lines = send(update, accept(id))
    } else {
      lacking = rng.sample(car, if rng.chance(0.3) { rng.between(1, 2) } else { 0 })
      model.refused.push(car)
      if not lacking.is_empty() { model.lacking.push(lacking) }
      lines = send(update, refuse(id, names.name(lacking)))
    }
  }

  check_report(lines, model, names)
}

fn check_report(lines: [Text], model: Model, names: Names) {
  tests = model.accepted.size
  gaps = model.missing().size
  total = model.world.pairs().size
  expect lines[..tests].map(line => names.read(line, "car")) == model.accepted
  expect lines[..tests].map(line => read_vehicle(line, model)) == model.bookings
  model.check_gaps(lines[tests..tests + gaps].map(line => {
    [low, high] = names.read(line, "pair") else panic("a gap should name two options")
    (
      Pair { low, high },
      Reason.from_name(json.parse(line).at("reason").text()) else panic("no such reason"),
    )
  }))

  vehicles = if model.garage is none { "" } else { "\"vehicles\":{Set.of(model.bookings).size}," }
  expect lines[tests + gaps..] == [
    "\{\"type\":\"done\",\"ending\":\"finished\",\"tests\":{tests},{vehicles}"
      + "\"refused\":{model.refused.size},"
      + "\"covered\":{total - gaps},\"gaps\":{gaps},\"total\":{total}}",
    "(closed)",
  ]
}

test "calls with awkward names, side by side, each agree with the model" (seeds: [u64; 3])
    with scenarios {
  set_time_limit(120s)

  with_server(() => {
    _ = tasks.map_index(3, i => check_random_call("ota-{i}", seeds[i]))
  })
}

test "calls with garages, side by side, each agree with the model" (seeds: [u64; 3])
    with scenarios {
  set_time_limit(120s)

  with_server(() => {
    _ = tasks.map_index(3, i => check_random_call("ota-{i}", seeds[i], has_garage: true))
  })
}

test "calls that carry on, side by side, each agree with the model" (seeds: [u64; 2])
    with scenarios {
  set_time_limit(120s)

  with_server(() => {
    _ = tasks.map_index(
      2,
      i => check_random_call("ota-{i}", seeds[i], has_garage: i == 1, brings_cars: true),
    )
  })
}

fn option_names(line: Str, member: Str) -> List<Text> {
  json.parse(line).at(member).decode<Map<Text, Text>>().values()
}

fn of_type(lines: [Text], kind: Str) -> List<Text> {
  lines.filter(line => line.starts_with("\{\"type\":\"{kind}\""))
}

// The questions or the tests, in the form that `with_garage` takes.
fn setups(lines: [Text], kind: Str) -> List<Text> {
  of_type(lines, kind).map(line => {
    "{json.parse(line).at("vehicle").text()}={option_names(line, "car").join("/")}"
  })
}

fn gaps_for(lines: [Text], reason: Str) -> List<Text> {
  of_type(lines, "gap")
    .filter(line => json.parse(line).at("reason").text() == reason)
    .map(line => option_names(line, "pair").join("+"))
}

// The numbers of tests, vehicles, refusals, covered pairs and gaps in a call that has finished.
fn tally(lines: [Text]) -> List<Int> {
  done = json.parse(lines[lines.size - 2])
  expect done.at("ending").text() == "finished" and lines[lines.size - 1] == "(closed)"
  ["tests", "vehicles", "refused", "covered", "gaps"].map(name => done.at(name).int())
}

// A start for the plan with software versions, and these vehicles.
fn garage_line(vehicles: [Str]) -> Text { software_start().with_garage(vehicles).line() }

fn send_all(lines: [Text]) -> List<Text> { send("a", lines.join("\n")) }

test "fixed vehicles are each asked for, and what they lack is not in the garage" with scenarios {
  with_server(() => {
    lines = send_all([garage_line(["A=ev/EU/s1", "B=v8/US/s2"]), accept(1), accept(2)])
    expect lines[0] == `{"type":"started","update":"ota-1","total":11}`
    expect setups(lines, "ask").sorted() == ["A=ev/EU/s1", "B=v8/US/s2"]
    expect setups(lines, "test") == setups(lines, "ask") and tally(lines) == [2, 2, 0, 6, 5]
    expect gaps_for(lines, "not_in_garage") == ["ev+US", "ev+s2", "v8+s1", "EU+s2", "US+s1"]
  })
}

test "one vehicle serves in many tests, and one that's forbidden in none" with scenarios {
  with_server(() => {
    lines = send_all([garage_line(["C=v8/EU/any", "A=ev/EU/any"]), accept(1), accept(2)])
    expect setups(lines, "ask").sorted() == ["A=ev/EU/s1", "A=ev/EU/s2"]
    expect tally(lines) == [2, 1, 0, 5, 6]
    expect gaps_for(lines, "not_in_garage")
      == ["ev+US", "v8+US", "v8+s1", "v8+s2", "US+s1", "US+s2"]
  })
}

test "a withdrawn vehicle's car is asked for in another, and uses no attempt" with scenarios {
  with_server(() => {
    start = Start { ..software_start(), attempts: 1 }.with_garage(["A=ev/EU/s1", "B=ev/EU/s1"])
    lines = send_all([start.line(), withdraw(1), accept(2)])
    expect setups(lines, "ask") == ["A=ev/EU/s1", "B=ev/EU/s1"]
    expect setups(lines, "test") == ["B=ev/EU/s1"] and tally(lines) == [1, 1, 0, 3, 8]
    expect gaps_for(lines, "not_in_garage").size == 8
  })
}

test "a refused car isn't asked for in another vehicle" with scenarios {
  with_server(() => {
    lines = send_all([garage_line(["A=ev/EU/s1", "B=ev/EU/s1"]), refuse(1)])
    expect setups(lines, "ask") == ["A=ev/EU/s1"] and tally(lines) == [0, 0, 1, 0, 11]
    expect gaps_for(lines, "unavailable") == ["ev+EU", "ev+s1", "EU+s1"]
    expect gaps_for(lines, "not_in_garage").size == 8
  })
}

test "a test stands when its vehicle is withdrawn" with scenarios {
  with_server(() => {
    lines = send_all([garage_line(["A=ev/EU/any"]), accept(1), withdraw(2)])
    expect setups(lines, "ask") == ["A=ev/EU/s1", "A=ev/EU/s2"]
    expect setups(lines, "test") == ["A=ev/EU/s1"] and tally(lines) == [1, 1, 0, 3, 8]
    expect gaps_for(lines, "unavailable") == ["ev+s2", "EU+s2"]
    expect gaps_for(lines, "not_in_garage").size == 6
  })
}

test "an empty garage gets no questions, and no impossible pair to shop for" with scenarios {
  with_server(() => {
    lines = send("a", software_start().forbidding(["v8/EU", "v8/US"]).with_garage([]).line())
    expect lines[0] == `{"type":"started","update":"ota-1","total":10}`
    expect setups(lines, "ask") == [] and tally(lines) == [0, 0, 0, 0, 10]
    expect gaps_for(lines, "impossible") == ["v8+s1", "v8+s2"]
    expect gaps_for(lines, "not_in_garage").size == 8
  })
}

test "a bad vehicle makes the start invalid, and the error names it" with scenarios {
  name = each("A", "A".repeat(100))
  rest = each(
    `{"engine":[]}`,
    `{"engine":["v6"]}`,
    `{"engine":["ev","ev"]}`,
    `{"color":["red"]}`,
    `{"color":[]}`,
    `{"engine":["ev"],"engine":["v8"]}`,
    `{"engine":"ev"}`,
    `{"engine":[""]}`,
    "null",
    "\{},\"{name}\":\{}",
  )
  with_server(() => {
    lines = send("a", software_start().line_with("garage", "\{\"B\":\{},\"{name}\":{rest}}"))
    expect fatal_error(lines) == "invalid"
    expect json.parse(lines[0]).at("message").text().contains(name)
  })
}

test "a garage has to be an object, with names of 1 to 100 bytes" with scenarios {
  line = each(
    software_start().line_with("garage", "null"),
    software_start().line_with("garage", "[]"),
    garage_line(["=any"]),
    garage_line(["{"A".repeat(101)}=any"]),
  )
  with_server(() => { expect fatal_error(send("a", line)) == "invalid" })
}

test "a withdrawal with the wrong id changes nothing" with scenarios {
  line = each(withdraw(1), withdraw(3), `{"type":"withdraw"}`)
  with_server(() => {
    _ = send_all([garage_line(["A=ev/EU/s1", "B=ev/EU/s1"]), withdraw(1)])
    expect field(send("a", line), "code") == `"invalid"`
    expect setups(send("a", accept(2)), "test") == ["B=ev/EU/s1"]
  })
}

test "a call without a garage knows nothing of vehicles or withdrawals" with scenarios {
  with_server(() => {
    lines = send_all([small_start().line(), withdraw(1), accept(1), accept(2), accept(3)])
    expect lines[2]
      == `{"type":"error","code":"invalid","message":"\"type\": must be start, accept, refuse or stop"}`
    expect of_type(lines, "test").size == 3 and not lines.any(line => line.contains("vehicle"))
  })
}

fn two_vehicle_start() -> Start { software_start().with_garage(["A=ev/EU/s1", "B=ev/EU/any"]) }

// The cars of the questions or the tests, in the form that `named` takes.
fn cars(lines: [Text], kind: Str) -> List<Text> {
  of_type(lines, kind).map(line => option_names(line, "car").join("/"))
}

const four_cars: List<Text> = ["ev/EU/s1", "ev/EU/s2", "v8/US/s1", "v8/US/s2"]

test "a car that's brought is covered before question 1, and is in the report" with scenarios {
  with_server(() => {
    opening = send("a", software_start().bringing([entry(named("ev/EU/s1"))]).line())
    expect opening[0] == `{"type":"started","update":"ota-1","total":11}`
    expect field(opening[1..], "id") == "1" and field(opening[1..], "covered") == "3"

    lines = send("a", stop())
    expect cars(lines, "test") == ["ev/EU/s1"] and gaps_for(lines, "untried").size == 8
    expect lines[9]
      == `{"type":"done","ending":"stopped","tests":1,"refused":0,"covered":3,"gaps":8,"total":11}`
  })
}

test "only what the brought cars lack is asked for, and they come first" with scenarios {
  with_server(() => {
    question =
      send("a", software_start().bringing(four_cars.map(car => entry(named(car)))).line())[1..]
    expect field(question, "id") == "1" and field(question, "covered") == "10"
    expect cars(question, "ask")[0].starts_with("ev/US/")

    lines = send("a", accept(1))
    expect cars(lines, "test") == four_cars + cars(question, "ask")
    expect lines[5]
      == `{"type":"done","ending":"finished","tests":5,"refused":0,"covered":11,"gaps":0,"total":11}`
  })
}

test "cars that cover everything get the report at once, in the plan's order" with scenarios {
  with_server(() => {
    var entries = four_cars.map(car => entry(named(car))) + [entry(named("ev/US/s1"))]
    entries[0] = `{"car":{"software":"s1","region":"EU","engine":"ev"}}`
    expect send("a", software_start().bringing(entries).line()) == [
      `{"type":"started","update":"ota-1","total":11}`,
      `{"type":"test","car":{"engine":"ev","region":"EU","software":"s1"}}`,
      `{"type":"test","car":{"engine":"ev","region":"EU","software":"s2"}}`,
      `{"type":"test","car":{"engine":"v8","region":"US","software":"s1"}}`,
      `{"type":"test","car":{"engine":"v8","region":"US","software":"s2"}}`,
      `{"type":"test","car":{"engine":"ev","region":"US","software":"s1"}}`,
      `{"type":"done","ending":"finished","tests":5,"refused":0,"covered":11,"gaps":0,"total":11}`,
      "(closed)",
    ]
  })
}

test "a brought car's vehicle is already in a test" with scenarios {
  with_server(() => {
    lines =
      send_all([two_vehicle_start().bringing([entry(named("ev/EU/s2"), "B")]).line(), accept(1)])
    expect setups(lines, "ask") == ["B=ev/EU/s1"] and tally(lines) == [2, 1, 0, 5, 6]
    expect gaps_for(lines, "not_in_garage").size == 6
  })
}

test "a brought car stands when its vehicle is withdrawn" with scenarios {
  with_server(() => {
    start = two_vehicle_start().bringing([entry(named("ev/EU/s2"), "B")]).line()
    lines = send_all([start, withdraw(1), accept(2)])
    expect setups(lines, "ask") == ["B=ev/EU/s1", "A=ev/EU/s1"]
    expect setups(lines, "test") == ["B=ev/EU/s2", "A=ev/EU/s1"] and tally(lines) == [2, 2, 0, 5, 6]
  })
}

test "a brought car that covers nothing new is left out, and so is its vehicle" with scenarios {
  with_server(() => {
    entries = [
      entry(named("ev/EU/s1"), "B"),
      entry(named("ev/EU/s1"), "A"),
      entry(named("ev/EU/s2"), "B"),
    ]
    lines = send("a", two_vehicle_start().bringing(entries).line())
    expect setups(lines, "test") == ["B=ev/EU/s1", "B=ev/EU/s2"] and tally(lines) == [2, 1, 0, 5, 6]
  })
}

// Returns the part of an `invalid` start's message that says where the fault is.
fn place_of_fault(start: Str) -> Text {
  lines = send("a", start)
  expect fatal_error(lines) == "invalid"
  json.parse(lines[0]).at("message").text().cut(':').0
}

test "a bad entry makes the start invalid, and the error points to the first" with scenarios {
  bad = each(
    entry(named("ev/EU")),
    entry(named("v6/US/s2")),
    entry(named("v8/US/s2/red")),
    entry(named("v8/EU/s2")),
    entry(named("v8/US/s2"), "A"),
    entry(named("ev/EU/s1"), "A"),  // This one would also cover nothing new.
    entry(named("/US/s2")),
    entry(named("{"v".repeat(101)}/US/s2")),
    entry(named("v8/US/s2")).replace(`"engine"`, `"engine":"ev","engine"`),
    entry(named("v8/US/s2")).replace(`"car"`, `"vehicle":null,"car"`),
    entry(named("v8/US/s2")).replace(`"car"`, `"type":"test","car"`),
    "\{}",
    "null",
  )
  rest: List<Text> = each([], [entry(named("v8/EU/s1"))], ["7"])
  with_server(() => {
    start = software_start().bringing([entry(named("ev/EU/s1")), bad] + rest).line()
    expect place_of_fault(start) == "tested entry 2"
  })
}

test "with a garage, an entry needs a listed vehicle that can be its car" with scenarios {
  vehicle: Text? = each(none, "Z", "A", "")
  with_server(() => {
    start = two_vehicle_start()
      .bringing([entry(named("ev/EU/s1"), "A"), entry(named("ev/EU/s2"), vehicle)])
      .line()
    expect place_of_fault(start) == "tested entry 2"
  })
}

test "an empty list of tested cars is the same as none" with scenarios {
  start = each(software_start(), two_vehicle_start())
  with_server(() => {
    answers = [accept(1), refuse(2), stop()].join("\n")
    expect send("a", "{start.bringing([]).line()}\n{answers}")
      == send("b", "{start.line()}\n{answers}")
  })
}

test "the tested cars have to be one list" with scenarios {
  tested = each("null", "\{}", entry(named("ev/EU/s1")), `"ev"`, `[],"tested":[]`)
  with_server(() => {
    expect fatal_error(send("a", software_start().line_with("tested", tested))) == "invalid"
  })
}

test "a start that brings cars is read as strictly as any other" with scenarios {
  start = software_start().bringing([entry(named("ev/EU/s1"))]).line()
  line =
    each(start.replace("forbidden", "forbiden"), start.replace(`"type"`, `"type":"start","type"`))
  with_server(() => { expect fatal_error(send("a", line)) == "invalid" })
}

test "a call that was stopped can be carried on from its tests" with scenarios {
  var options = Lists()
  for at, size in [5, 4, 6, 8, 3, 3, 2, 3] { options["c{at}"] = List.filled_by(size, i => "o{i}") }
  start = Start { options }
  with_server(() => {
    first = send_all([start.line()] + List.filled_by(20, i => accept(i + 1)) + [stop()])
    tests = of_type(first, "test")
    entries = tests.map(line => line.replace(`"type":"test",`, ""))
    var lines = copy send("b", start.bringing(entries).line())[1..]
    expect tests.size == 20 and field(lines, "id") == "1"
    expect field(lines, "covered") == field(of_type(first, "done"), "covered")

    while lines is [question] {
      lines = send("b", accept(json.parse(question).at("id").int()))
    }

    expect lines[..20] == tests and field(of_type(lines, "done"), "covered") == "492"
  })
}

fn invalid_message(lines: [Text]) -> Text {
  error = json.parse(lines[0])
  expect error.at("code").text() == "invalid"
  error.at("message").text()
}

test "lines may come all at once, and end in a carriage return and a newline" with scenarios {
  lines: List<Text> = [small_start().line(), accept(1), refuse(2), accept(3)]
  with_server(() => {
    replies = exchange("b", lines.join("\r\n") + "\r\n")
    expect replies.size == 9 and replies == send_all(lines)
  })
}

test "a line may have 1 MiB, and no more" with scenarios {
  with_server(() => {
    expect field(send("a", free_start().line().pad_end(1 << 20))[..1], "total") == "4"
    expect fatal_error(send("b", free_start().line().pad_end((1 << 20) + 1))) == "too_long"
  })
}

test "the first message has to be a start" with scenarios {
  with_server(() => {
    expect invalid_message(send("a", accept(1))) == "the first message must be a start"
    expect invalid_message(send("b", stop())) == "the first message must be a start"
    expect invalid_message(send("c", withdraw(1)))
      == `"type": must be start, accept, refuse or stop`
  })
}

test "a call with a garage lists `withdraw` among the messages, and stops at once" with scenarios {
  with_server(() => {
    _ = send("a", free_start().with_garage(["A=ev"]).line())
    expect invalid_message(send("a", `{"type":"hello"}`))
      == `"type": must be start, accept, refuse, withdraw or stop`
    expect field(send("a", `{"type":"stop","id":1}`), "code") == `"invalid"`

    lines = send("a", stop())
    expect gaps_for(lines, "untried") == ["ev+EU", "ev+US", "v8+EU", "v8+US"]
    expect lines[4..] == [
      `{"type":"done","ending":"stopped","tests":0,"vehicles":0,"refused":0,"covered":0,"gaps":4,"total":4}`,
      "(closed)",
    ]
  })
}

test "a start's plan is checked first, then its garage, and then its tested cars" with scenarios {
  bad_entry = free_start().bringing([entry(named("ev"))])
  bad_garage_too = bad_entry.with_garage(["A=any/JP"])
  bad_plan_too = bad_garage_too.forbidding(["v6/EU"])
  with_server(() => {
    expect invalid_message(send("a", bad_plan_too.line())) == "engine has no option v6"
    expect invalid_message(send("b", bad_garage_too.line())) == "vehicle A: region has no option JP"
    expect invalid_message(send("c", bad_entry.line())) == "tested entry 1: the car has no region"
  })
}

test "a start for a busy update is read, but its plan isn't checked" with scenarios {
  with_server(() => {
    _ = send("a", free_start().line())
    expect fatal_error(send("b", free_start().forbidding(["v6/EU"]).line())) == "busy"
    expect fatal_error(send("c", free_start().line_with("forbiden", "[]"))) == "invalid"
  })
}
