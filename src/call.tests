import random
import ./budget { DeadEnds }
import ./helpers { garage_of, pigeonhole_plan, pigeonholes, plan_of }
import ./model { Habits, Model, Question, Report }
import ./worlds { World, has_both, random_trap, random_world }

// Runs the call until it has a proposal, or returns none if it finishes first.
fn Call.next_car(edit self) -> Car? {
  while @proposal is none {
    if @ending is not none { return none }
    @advance()
  }

  @proposal
}

fn run(take call: Call, can_supply: fn([Option]) -> Bool) -> Call {
  while call.next_car() is some(car) {
    if can_supply(car) { call.accept() } else { call.refuse() }
  }

  call
}

fn Call.with_dead_ends(
  plan: Plan,
  attempts: Attempts,
  dead_ends: DeadEnds,
  garage: Garage = Garage.unlisted(),
  tested: [Test] = [],
) -> Call {
  call = Call(plan, attempts, garage, tested)
  var picker = Picker(plan, attempts, dead_ends, garage)
  for car in call.ledger.accepted { picker.note_accepted(car) }
  Call { ..call, picker }
}

// It may refuse anything from none of the cars to all of them.
fn caller_for(take world: World, take rng: random.Rng) -> Model {
  refusing = rng.float()
  attempts = rng.between(1, 20)
  Model(world, Habits { attempts, withdrawing: refusing / 3.0, refusing, explaining: 0.2 }, rng)
}

fn random_caller(seed: u64) -> Model {
  var rng = random.new(seed)
  world = random_world(edit rng)
  caller_for(world, rng)
}

// A world that's small enough for the model only runs out of a budget that's as small. So no pair
// may be undecided with the usual one.
fn check_call(take model: Model, dead_ends: DeadEnds = DeadEnds {}) {
  plan = model.world.plan()
  garage = model.garage.map(vehicles => garage_of(plan, vehicles)) else Garage.unlisted()
  tested = model.brought else []
  var call = Call.with_dead_ends(plan, model.habits.attempts, dead_ends, garage, tested)
  expect call.answers() == 0

  while call.next_car() is some(car) {
    question = Question {
      id: call.answers() + 1,
      car,
      vehicle: call.vehicle(),
      covered: call.ledger.covered.size,
      total: call.ledger.total(),
    }

    match model.answer(question) {
      :accept => call.accept()
      :refuse(lacking) => call.refuse(lacking)
      :withdraw => call.withdraw()
    }
  }

  Ledger { accepted, bookings, covered, .. } = call.ledger
  expect bookings.size == accepted.size
  tests = List.filled_by(accepted.size, at => Test { car: accepted[at], vehicle: bookings[at] })
  report = Report { tests, gaps: call.gaps(), covered: covered.size, total: call.ledger.total() }
  model.check_report(report, may_be_undecided: dead_ends != DeadEnds {})
}

test "a call keeps every rule, whatever is refused" (seed: u64) { check_call(random_caller(seed)) }

test "a call keeps every rule when its searches run out of budget" (seed: u64) {
  check_call(random_caller(seed), DeadEnds { per_search: 0, reserve: each(0, 3) })
}

test "a call with a garage keeps every rule, whatever is refused or withdrawn" (seed: u64) {
  check_call(random_caller(seed).with_garage())
}

test "a call with a garage keeps every rule when its searches run out of budget" (seed: u64) {
  dead_ends = DeadEnds { per_search: each(0, 1), reserve: each(0, 3) }
  check_call(random_caller(seed).with_garage(), dead_ends)
}

test "a call that carries on keeps every rule, whatever is brought" (seed: u64) {
  caller = each(random_caller(seed), random_caller(seed).with_garage())
  check_call(caller.bringing_cars())
}

test "a call that carries on keeps every rule when its searches run out of budget" (seed: u64) {
  caller = each(random_caller(seed), random_caller(seed).with_garage())
  check_call(caller.bringing_cars(), DeadEnds { per_search: 0, reserve: 0 })
}

// The other small worlds are seldom hard enough to get a second round.
test "a call keeps every rule when a useless option misleads its searches" (seed: u64) {
  var rng = random.new(seed)
  (world, _) = random_trap(4, 2, edit rng)
  caller = caller_for(world, rng)
  check_call(each(copy caller, caller.with_garage()), DeadEnds {
    per_search: 0,
    reserve: each(0, 3),
  })
}

test "a plan in which everything is forbidden has nothing to cover" {
  call = run(Call(plan_of([1, 1], forbidden: [(0, 1)])), _ => panic("there's no car to ask for"))
  expect call.ledger.total() == 0 and call.gaps().is_empty()
}

test "a plan that's hard to solve, but not too hard, is shown to be impossible" {
  call = run(Call(pigeonhole_plan(6, 5)), _ => panic("there's no car to ask for"))
  expect call.gaps().size == 300 and call.gaps().all(gap => gap.reason == :impossible)
}

// Forbids every pairing between two categories of `size` options, which start at option `first`.
fn clash(first: Int, size: Int) -> List<(Int, Int)> {
  List.filled_by(size * size, i => (first + i / size, first + size + i % size))
}

test "a plain clash between two categories isn't called undecided in a large plan" {
  set_time_limit(120s)

  call = run(Call(plan_of([8, 8] + List.filled(62, 4), clash(0, 8))), _ => panic("there's no car"))
  expect call.gaps().count(gap => gap.reason != :impossible) == 0
}

// Each category is linked to at most one that was drawn before it, so there's no loop. A link
// follows a rule about versions, or forbids pairings at random.
fn random_forest(edit rng: random.Rng) -> Plan {
  sizes = List.filled_by(rng.between(2, 20), _ => rng.between(2, 6))
  order = rng.sample(List.filled_by(sizes.size, at => at), sizes.size)
  var forbidden = List<(Int, Int)>()
  for at in 1..order.size {
    if rng.chance(0.1) { continue }

    child = order[at]
    parent = order[if rng.chance(0.7) { at - 1 } else { rng.below(at) }]
    rule = rng.below(3)
    for a in 0..sizes[parent] {
      for b in 0..sizes[child] {
        is_forbidden = [b < a, (a - b).abs() > 1, rng.chance(0.4)][rule]
        if is_forbidden {
          forbidden.push((sizes[..parent].sum() + a, sizes[..child].sum() + b))
        }
      }
    }
  }

  plan_of(sizes, forbidden)
}

// With no dead ends to spend, a small plan shows what a large one would do on any budget.
test "with no loop in the pairings, a caller who accepts everything has no undecided pair" (
  seed: u64,
) {
  set_time_limit(120s)

  var rng = random.new(seed)
  dead_ends = DeadEnds { per_search: 0, reserve: 0 }
  call = run(Call.with_dead_ends(random_forest(edit rng), default_attempts, dead_ends), _ => true)
  expect call.gaps().count(gap => gap.reason != :impossible) == 0
}

test "useless options cost no other pair its test" (seed: u64) {
  set_time_limit(120s)

  var rng = random.new(seed)
  ecus = rng.between(6, 8)
  (world, useless) = random_trap(ecus, rng.between(1, 3), edit rng)
  plan = world.plan()

  // Each of these vehicles has one address for the same ECU, so together they can be any car.
  addresses =
    world.categories().first_where(options => options.size == ecus) else panic("there's an ECU")
  vehicles: List<List<Option>> = addresses.map(address => [address])
  garage = if rng.chance(0.5) { garage_of(plan, vehicles) } else { Garage.unlisted() }

  dead_ends = DeadEnds { per_search: 10, reserve: rng.below(3000) }
  call = run(Call.with_dead_ends(plan, default_attempts, dead_ends, garage), _ => true)
  expect call.gaps().filter(gap => not useless.has(gap.pair.low) and not useless.has(gap.pair.high))
    == []
}

test "a useless option doesn't use up the reserve that another pair needs" {
  // Nine ECUs share nine addresses, and four radios share four channels. Between those two groups
  // come three categories of two options, whose first options are these.
  legacy = 9 * 9
  front_jammer = legacy + 2
  rear_jammer = legacy + 4
  radios = legacy + 6

  // Legacy takes the first address from every ECU, so no car has it. Each jammer takes the first
  // channel from two of the radios, so no car has both.
  forbidden = pigeonholes(9, 9)
    + List.filled_by(9, ecu => (ecu * 9, legacy))
    + pigeonholes(4, 4, first: radios)
    + List.filled_by(
      4,
      radio => (if radio < 2 { front_jammer } else { rear_jammer }, radios + radio * 4),
    )
  plan = plan_of(List.filled(9, 9) + [2, 2, 2] + List.filled(4, 4), forbidden)
  dead_ends = DeadEnds { per_search: 0, reserve: 1000 }
  call = run(Call.with_dead_ends(plan, default_attempts, dead_ends), _ => true)
  expect call.gaps()
    .has(Gap { pair: Pair(Option(front_jammer), Option(rear_jammer)), reason: :impossible })
}

test "a refusal isn't blamed for a pair that the plan may rule out by itself" {
  // No car has the pair (0, 2). It leaves two options in each of the last three categories, which
  // all have to differ, and it takes two dead ends to see that.
  alike = [(3, 6), (3, 9), (6, 9), (4, 7), (4, 10), (7, 10)]
  plan = plan_of([2, 1, 3, 3, 3], forbidden: [(0, 5), (0, 8), (0, 11)] + alike)
  for (per_search, reason) in [(0, Reason.undecided), (2, :impossible)] {
    var call = Call.with_dead_ends(plan, default_attempts, DeadEnds { per_search, reserve: 0 })
    expect call.next_car() is not none
    call.refuse([2])
    expect call.next_car() is none
    expect call.gaps().has(Gap { pair: Pair(0, 2), reason })
  }
}

fn list_length(sizes: [Int]) -> Int {
  call = run(Call(plan_of(sizes)), _ => true)
  expect call.gaps().is_empty()
  call.ledger.accepted.size
}

test "the list is short" {
  set_time_limit(120s)

  // This is the least possible, since the two largest categories alone make 240 pairs.
  expect list_length([6, 4, 12, 20]) == 240

  // Taking the first car that the search finds gives 21, 16 and 223.
  expect list_length([3; 13]) <= 19
  expect list_length([2; 64]) <= 14
  expect list_length([10; 20]) <= 200
}

// How many cars it takes to always pick the one with the most new pairs.
fn greedy_length(cars: [Car]) -> Int {
  var new_pairs = cars.map(car => { car.flat_map(a => car.filter(b => a < b).map(b => (a, b))) })

  var length = 0
  loop {
    best = Set.of(new_pairs.max_by(pairs => pairs.size) else return length)
    for edit pairs in new_pairs { pairs.retain(pair => not best.has(pair)) }
    new_pairs.retain(pairs => not pairs.is_empty())
    length += 1
  }
}

test "the list from fixed vehicles is about as short as a greedy one" {
  sizes: List<Int> = each([5, 4, 6, 8, 3, 3, 2, 3], List.filled(13, 3))
  variety = each(0.3, 1.0)  // the chance that a vehicle doesn't just take a category's first option
  var rng = random.new(1)
  vehicles = List.filled_by(each(60, 500), _ => {
    List.filled_by(sizes.size, at => {
      Option(sizes[..at].sum() + if rng.chance(variety) { rng.below(sizes[at]) } else { 0 })
    })
  })

  plan = plan_of(sizes)
  call = run(Call(plan, garage: garage_of(plan, vehicles)), _ => true)
  expect call.ledger.accepted.size * 10 <= greedy_length(vehicles) * 11
}

test "a refusal can't blame three options" {
  var call = Call(plan_of([1, 1, 1]))
  expect call.next_car() == [0, 1, 2]
  expect call.refuse([0, 1, 2]) fails Invalid { .. }
  expect call.proposal == [0, 1, 2] and call.ledger.refused.is_empty()
}

test "a caller who refuses everything isn't asked for all 65,536 cars" {
  call = run(Call(plan_of([2; 16]), attempts: 3), _ => false)
  expect call.ledger.refused.size == 3 * call.ledger.total()
  expect call.gaps().all(gap => gap.reason == :given_up)
}

test "a caller who allows enough attempts is asked for every car, down to the last" {
  // This supplies just the last of the 512 cars that it's asked for, or none of them.
  last = each(512, 513)
  var asked = 0
  call = run(Call(plan_of([2; 9]), attempts: 1000), _ => {
    asked += 1
    asked == last
  })

  expect asked == 512 and call.ledger.accepted.size == Int(last == 512)
  expect call.gaps().all(gap => gap.reason == :unavailable)
}

// The caller can't supply the `hidden` pairs, or any pair with a `dead` option, and never says why.
// Returns the gaps that are left although some car that it can supply has them.
fn needless_gaps(dead: [Option], hidden: [Pair]) -> List<Gap> {
  call = run(Call(plan_of([5, 4, 6, 8, 3, 3, 2, 2, 4, 5])), car => {
    not dead.any(option => car.has(option)) and not hidden.any(pair => has_both(car, pair))
  })

  expect call.ledger.accepted.size <= 60
  call.gaps().filter(gap => {
    not dead.has(gap.pair.low) and not dead.has(gap.pair.high) and not hidden.has(gap.pair)
  })
}

test "unexplained refusals are worked around" {
  expect needless_gaps(dead: [1, 22, 29], hidden: []) == []
  expect needless_gaps(dead: [], hidden: [
    Pair(0, 5),
    Pair(2, 30),
    Pair(9, 16),
    Pair(23, 31),
    Pair(33, 41),
  ]) == []
  expect needless_gaps(dead: [15], hidden: [Pair(3, 26), Pair(6, 37)]) == []
}

test "a call ends once it has had too many refusals" {
  call = run(Call { ..Call(plan_of([3, 3, 3])), max_refusals: 5 }, _ => false)
  expect call.ending == :too_many_refusals and call.ledger.refused.size == 5
  expect call.gaps().size == 27 and call.gaps().all(gap => gap.reason == :untried)
}

test "a fixed vehicle covers its pairs, however tangled the plan is" {
  plan = pigeonhole_plan(12, 12)
  diagonal = List.filled_by(12, i => Option(i * 13))
  hard = List.filled_by(144, i => Option(i)).filter(i => i % 12 != 11)
  dead_ends = DeadEnds { per_search: 0, reserve: 0 }
  garage = garage_of(plan, [hard, diagonal])
  call = run(Call.with_dead_ends(plan, default_attempts, dead_ends, garage), _ => true)
  expect call.ledger.bookings == [1] and call.ledger.covered.size == 66
}

test "a withdrawal uses no attempt, however many there are" {
  plan = plan_of([1, 1])
  var call = Call(plan, 1, garage_of(plan, List.filled(4, List<Option>())))
  for vehicle in 0..3 {
    expect call.next_car() == [0, 1] and call.vehicle() == vehicle
    call.withdraw()
  }

  expect run(call, _ => true).ledger.bookings == [3]
}

test "a call without a garage has no vehicle to withdraw" {
  var call = Call(plan_of([1, 1]))
  expect call.next_car() == [0, 1]
  expect call.withdraw() fails Invalid { .. }
  expect call.proposal == [0, 1]
}

test "with a garage, a pair that's out of attempts and of cars is unavailable" {
  plan = plan_of([2, 2, 2])
  call = run(Call(plan, 1, garage_of(plan, [[0, 2, 4]])), _ => false)
  expect call.gaps().count(gap => gap.reason == :unavailable) == 3
}

test "a pair doesn't stay given up once it's lacked, even with no budget" (seed: u64) {
  var rng = random.new(seed)
  plan = random_trap(6, 4, edit rng).0.plan()
  garage = if each(false, true) { garage_of(plan, [[]]) } else { Garage.unlisted() }
  var call = Call.with_dead_ends(plan, 1, DeadEnds { per_search: 0, reserve: 0 }, garage)
  var lacked = List<Option>()
  while call.next_car() is some(car) {
    lacking = rng.sample(car, Int(rng.chance(0.1)))
    call.refuse(lacking)
    lacked.extend(lacking)
  }

  for gap in call.gaps().filter(each => each.reason == :given_up) {
    expect not lacked.has(gap.pair.low) and not lacked.has(gap.pair.high)
  }
}

test "a garage doesn't stop a pair from being given up while cars are left" {
  plan = plan_of([2; 16])
  call = run(Call(plan, 3, garage_of(plan, [[0], [1]])), _ => false)
  expect call.ledger.refused.size == 3 * call.ledger.total()
  expect call.gaps().all(gap => gap.reason == :given_up)
}

test "after a release, one more software version takes just the cars that it has to" {
  // The new version is numbered last, so the old cars' options keep their numbers.
  release = run(Call(plan_of([5, 4, 6, 3, 3, 2, 3, 8])), _ => true).ledger.accepted
  tested = release.map(car => Test { car, vehicle: 0 })
  call = run(Call(plan_of([5, 4, 6, 3, 3, 2, 3, 9]), tested: tested), _ => true)
  expect call.answers() == 6 and call.gaps().is_empty()
}
