// Calls with drawn plans, names and answers, in which every line is checked against the model.
import json
import random
import tasks
import server/scenarios
import ../call { Gap }
import ../model { Habits, Model, Question, Report }
import ../plan { Option, Pair }
import ../reasons { Reason }
import ../tested { Test }
import ../worlds { World, random_world }
import ./client { send, with_server }
import ./messages { Lists, Named, Start, accept, entry, refuse, withdraw }

// The proofs stop at the JSON, so these are names that it could mangle or mix up.
const awkward_names: List<Text> = [
  "a",
  "A",
  "a ",
  "type",
  "null",
  "\"\\",
  "\n",
  "\u{e9}",
  "e\u{301}",
  "\u{1f697}".repeat(25),
]

fn vehicle_name(at: Int) -> Text {
  if at < awkward_names.size { awkward_names[at] } else { "vehicle {at}" }
}

// Returns the number of the vehicle that a line names. A call without a garage has vehicle 0.
fn read_vehicle(line: Str, model: Model) -> Size {
  name = json.parse(line).at("vehicle").opt_text()
  expect (name is none) == (model.garage is none)
  garage = model.garage else return 0
  List.filled_by(garage.size, at => vehicle_name(at)).find_where(each => each == name)
    else panic("a vehicle wasn't listed")
}

// A category's name and an option's name for each of a world's options.
type Names { options: List<(Text, Text)> }

fn Names.new(world: World, edit rng: random.Rng) -> Names {
  var options = List<(Text, Text)>()
  for at, category in rng.sample(awkward_names, world.sizes.size) {
    for name in rng.sample(awkward_names, world.sizes[at]) { options.push((category, name)) }
  }

  Names { options }
}

fn Names.name(self, options: [Option]) -> Named { Map.of(options, at => @options[at]) }

fn Names.read(self, line: Str, member: Str) -> List<Option> {
  json.parse(line).at(member).decode<Map<Text, Text>>().map((category, name) => {
    Option(@options.find((category, name)) else panic("a name wasn't submitted"))
  })
}

fn by_category(options: [(Text, Text)]) -> Lists {
  var lists = Lists()
  for (category, name) in options { lists.get_or_insert(category, []).push(name) }
  lists
}

fn Names.garage(self, vehicles: [List<Option>]) -> Map<Text, Lists> {
  var garage = Map<Text, Lists>()
  for at, vehicle in vehicles {
    garage[vehicle_name(at)] = by_category(vehicle.map(option => @options[option]))
  }

  garage
}

// Each pairing and each brought car gives its categories in a random order.
fn Names.start(self, update: Str, model: Model, edit rng: random.Rng) -> Start {
  start = Start {
    update,
    options: by_category(@options),
    attempts: model.habits.attempts,
    garage: model.garage.map(vehicles => @garage(vehicles)),
    forbidden: model.world.forbidden.map(pair => @name(rng.sample([pair.low, pair.high], 2))),
  }

  brought = model.brought else return start
  start.bringing(brought.map(test => {
    entry(
      @name(rng.sample(test.car, test.car.size)),
      model.garage.map(_ => vehicle_name(test.vehicle)),
    )
  }))
}

fn Names.read_gap(self, line: Str) -> Gap {
  [low, high] = @read(line, "pair") else panic("a gap should name two options")
  reason = Reason.from_name(json.parse(line).at("reason").text()) else panic("no such reason")
  Gap { pair: Pair { low, high }, reason }
}

// It allows few attempts, so that some pairs are given up.
fn impatient_caller(seed: u64) -> Model {
  var rng = random.new(seed)
  world = random_world(edit rng)
  attempts = rng.between(1, 4)
  Model(world, Habits { attempts, withdrawing: 0.2, refusing: 0.4, explaining: 0.3 }, rng)
}

// Carries messages between the model and the server. The seed chooses the names.
fn relay_call(update: Str, take model: Model, seed: u64) {
  var rng = random.new(~seed)  // The model has used the seed itself.
  names = Names(model.world, edit rng)
  opening = send(update, names.start(update, model, edit rng).line())
  total = json.parse(opening[0]).at("total").int()

  var lines = copy opening[1..]
  while lines is [line] {
    id = json.parse(line).at("id").int()
    question = Question {
      id,
      car: names.read(line, "car"),
      vehicle: read_vehicle(line, model),
      covered: json.parse(line).at("covered").int(),
      total,
    }

    lines = send(update, match model.answer(question) {
      :accept => accept(id)
      :refuse(lacking) => refuse(id, names.name(lacking))
      :withdraw => withdraw(id)
    })
  }

  check_report(lines, total, model, names)
}

fn check_report(lines: [Text], total: Int, model: Model, names: Names) {
  tests = lines[..model.tests.size].map(line => {
    Test { car: names.read(line, "car"), vehicle: read_vehicle(line, model) }
  })

  gaps = lines[tests.size..lines.size - 2].map(line => names.read_gap(line))
  covered = total - gaps.size
  model.check_report(Report { tests, gaps, covered, total })

  booked = Set.of(tests.map(test => test.vehicle))
  vehicles = if model.garage is none { "" } else { "\"vehicles\":{booked.size}," }
  expect lines.last_items(2) == [
    "\{\"type\":\"done\",\"ending\":\"finished\",\"tests\":{tests.size},{vehicles}"
      + "\"refused\":{model.refused.size},"
      + "\"covered\":{covered},\"gaps\":{gaps.size},\"total\":{total}}",
    "(closed)",
  ]
}

fn relay_side_by_side(models: [Model], seeds: [u64]) {
  with_server(() => {
    _ = tasks.map_index(models.size, i => relay_call("ota-{i}", models[i], seeds[i]))
  })
}

test "calls with awkward names, side by side, each agree with the model" (seeds: [u64; 3])
    with scenarios {
  set_time_limit(120s)

  relay_side_by_side(seeds.map(seed => impatient_caller(seed)), seeds)
}

test "calls with garages, side by side, each agree with the model" (seeds: [u64; 3])
    with scenarios {
  set_time_limit(120s)

  relay_side_by_side(seeds.map(seed => impatient_caller(seed).with_garage()), seeds)
}

test "calls that carry on, side by side, each agree with the model" (seeds: [u64; 2])
    with scenarios {
  set_time_limit(120s)

  plain = impatient_caller(seeds[0]).bringing_cars()
  with_garage = impatient_caller(seeds[1]).with_garage().bringing_cars()
  relay_side_by_side([plain, with_garage], seeds)
}
