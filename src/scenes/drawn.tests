// Calls with drawn plans, names and answers, in which every line is checked against the model.
import json
import random
import tasks
import server/scenarios
import ../model { Model }
import ../plan { Option, Pair }
import ../reasons { Reason }
import ../worlds { World, random_vehicles, random_world }
import ./client { send, with_server }
import ./messages { Lists, Named, Start, accept, entry, refuse, withdraw }

// The proofs stop at the JSON, so these are names that it could mangle or mix up.
const awkward_names: List<Text> = [
  "a",
  "A",
  "a ",
  "type",
  "null",
  "\"\\",
  "\n",
  "\u{e9}",
  "e\u{301}",
  "\u{1f697}".repeat(25),
]

fn vehicle_name(at: Int) -> Text {
  if at < awkward_names.size { awkward_names[at] } else { "vehicle {at}" }
}

// Returns the number of the vehicle that a line names. A call without a garage has vehicle 0.
fn read_vehicle(line: Str, model: Model) -> Int {
  name = json.parse(line).at("vehicle").opt_text()
  expect (name is none) == (model.garage is none)
  garage = model.garage else return 0
  List.filled_by(garage.size, at => vehicle_name(at)).find_where(each => each == name)
    else panic("a vehicle wasn't listed")
}

// A category's name and an option's name for each of a world's options.
type Names { options: List<(Text, Text)> }

fn Names.new(world: World, edit rng: random.Rng) -> Names {
  var options = List<(Text, Text)>()
  for at, category in rng.sample(awkward_names, world.sizes.size) {
    for name in rng.sample(awkward_names, world.sizes[at]) { options.push((category, name)) }
  }

  Names { options }
}

fn Names.name(self, options: [Option]) -> Named { Map.of(options, at => @options[at]) }

fn Names.read(self, line: Str, member: Str) -> List<Option> {
  json.parse(line).at(member).decode<Map<Text, Text>>().map((category, name) => {
    Option(@options.find((category, name)) else panic("a name wasn't submitted"))
  })
}

fn by_category(options: [(Text, Text)]) -> Lists {
  var lists = Lists()
  for (category, name) in options { lists.get_or_insert(category, []).push(name) }
  lists
}

fn Names.garage(self, vehicles: [List<Option>]) -> Map<Text, Lists> {
  var garage = Map<Text, Lists>()
  for at, vehicle in vehicles {
    garage[vehicle_name(at)] = by_category(vehicle.map(option => @options[option]))
  }

  garage
}

// Each car gives its categories in a random order.
fn Names.random_entries(self, edit model: Model, edit rng: random.Rng) -> List<Text> {
  model.bring_random_cars(edit rng).map(((car, vehicle)) => {
    entry(@name(rng.sample(car, car.size)), model.garage.map(_ => vehicle_name(vehicle)))
  })
}

fn Names.start(self, update: Str, model: Model, edit rng: random.Rng) -> Start {
  Start {
    update,
    options: by_category(@options),
    attempts: model.attempts,
    garage: model.garage.map(vehicles => @garage(vehicles)),
    forbidden: model.world.forbidden.map(pair => @name(rng.sample([pair.low, pair.high], 2))),
  }
}

// Runs a call with random answers, and checks every line against the model.
fn check_random_call(update: Str, seed: u64, has_garage: Bool = false, brings_cars: Bool = false) {
  var rng = random.new(seed)
  var model = Model {
    world: random_world(edit rng),
    attempts: rng.between(1, 4),
    may_be_undecided: false,
  }

  if has_garage { model.garage = random_vehicles(model.world, edit rng) }
  names = Names(model.world, edit rng)
  var start = names.start(update, model, edit rng)
  if brings_cars {
    start = start.bringing(names.random_entries(edit model, edit rng))
  }

  brought = model.accepted.size
  opening = send(update, start.line())
  total = json.parse(opening[0]).at("total").int()

  var lines = copy opening[1..]
  while lines is [question] {
    car = names.read(question, "car")
    id = json.parse(question).at("id").int()
    model.check_proposal(car)
    model.check_counts(total, json.parse(question).at("covered").int())
    vehicle = read_vehicle(question, model)
    model.check_vehicle(car, vehicle)
    expect id == model.accepted.size - brought + model.refused.size + model.withdrawn.size + 1
    if has_garage and rng.chance(0.2) {
      model.withdrawn.push(vehicle)
      lines = send(update, withdraw(id))
    } else if rng.chance(0.6) {
      model.accepted.push(car)
      model.bookings.push(vehicle)
      lines = send(update, accept(id))
    } else {
      lacking = rng.sample(car, if rng.chance(0.3) { rng.between(1, 2) } else { 0 })
      model.refused.push(car)
      if not lacking.is_empty() { model.lacking.push(lacking) }
      lines = send(update, refuse(id, names.name(lacking)))
    }
  }

  check_report(lines, model, names)
}

fn check_report(lines: [Text], model: Model, names: Names) {
  tests = model.accepted.size
  gaps = model.missing().size
  total = model.world.pairs().size
  expect lines[..tests].map(line => names.read(line, "car")) == model.accepted
  expect lines[..tests].map(line => read_vehicle(line, model)) == model.bookings
  model.check_gaps(lines[tests..tests + gaps].map(line => {
    [low, high] = names.read(line, "pair") else panic("a gap should name two options")
    (
      Pair { low, high },
      Reason.from_name(json.parse(line).at("reason").text()) else panic("no such reason"),
    )
  }))

  vehicles = if model.garage is none { "" } else { "\"vehicles\":{Set.of(model.bookings).size}," }
  expect lines[tests + gaps..] == [
    "\{\"type\":\"done\",\"ending\":\"finished\",\"tests\":{tests},{vehicles}"
      + "\"refused\":{model.refused.size},"
      + "\"covered\":{total - gaps},\"gaps\":{gaps},\"total\":{total}}",
    "(closed)",
  ]
}

test "calls with awkward names, side by side, each agree with the model" (seeds: [u64; 3])
    with scenarios {
  set_time_limit(120s)

  with_server(() => {
    _ = tasks.map_index(3, i => check_random_call("ota-{i}", seeds[i]))
  })
}

test "calls with garages, side by side, each agree with the model" (seeds: [u64; 3])
    with scenarios {
  set_time_limit(120s)

  with_server(() => {
    _ = tasks.map_index(3, i => check_random_call("ota-{i}", seeds[i], has_garage: true))
  })
}

test "calls that carry on, side by side, each agree with the model" (seeds: [u64; 2])
    with scenarios {
  set_time_limit(120s)

  with_server(() => {
    _ = tasks.map_index(
      2,
      i => check_random_call("ota-{i}", seeds[i], has_garage: i == 1, brings_cars: true),
    )
  })
}
