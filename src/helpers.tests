import bitset { BitSet }
import random
import ./garage { Garage, Listing }
import ./plan { Name, Named, Plan }
import ./reasons { Reason }

// Makes a plan with this many options in each category. Each is named by its number in the plan,
// which is also how `forbidden` gives them.
pub fn plan_of(sizes: [Int], forbidden: [(Int, Int)] = []) -> Plan {
  var options = Map<Name, List<Name>>(), category_of = List<Name>()
  for at, size in sizes {
    category: Name = "c{at}"
    options[category] = List.filled_by(size, i => Name("{category_of.size + i}"))
    category_of.grow_by(size, category)
  }

  pairings: List<Named> = forbidden.map(((a, b)) => {
    Map.of_pairs([(category_of[a], Name("{a}")), (category_of[b], Name("{b}"))])
  })

  Plan(options, pairings)
}

// Each vehicle is given as the options on its lists, so a category with none of them is left out.
pub fn garage_of(plan: Plan, vehicles: [List<Int>]) -> Garage {
  var listing = Listing()
  for at, options in vehicles {
    edit lists = listing.get_or_insert(Name("v{at}"), Map())
    for option in options {
      lists.get_or_insert(Name("c{plan.options[option].category}"), []).push(Name("{option}"))
    }
  }

  Garage(plan, listing)
}

// Forbids any two of the categories to have the same one of their options. So there's no car if
// there are more categories than options in each, but backtracking is very slow to find that out.
pub fn pigeonhole_plan(categories: Int, size: Int) -> Plan {
  var forbidden = List<(Int, Int)>()
  for b in 0..categories * size {
    for a in b % size..b by size { forbidden.push((a, b)) }
  }

  plan_of(List.filled(categories, size), forbidden)
}

// A plan that's small enough to solve by listing every car. The methods here are the tests' model,
// so they use nothing of the real code's but `plan_of`.
pub data World { sizes: List<Int>, forbidden: List<(Int, Int)> }

pub fn random_world(edit rng: random.Rng) -> World {
  sizes = List.filled_by(rng.between(2, 5), _ => rng.between(1, 4))
  share = rng.float() * 0.4
  free = World { sizes, forbidden: [] }
  World { sizes, forbidden: free.pairs().filter(_ => rng.chance(share)) }
}

// The ECUs' categories need different addresses, and have just enough. Each gateway's category has
// one option that takes an address away, so no car has it, but only backtracking can show that.
// Returns those useless options too.
pub fn random_trap(ecus: Int, gateways: Int, edit rng: random.Rng) -> (World, List<Int>) {
  var sizes = List.filled(ecus, ecus) + List.filled(gateways, 2)
  rng.shuffle(edit sizes)
  categories = World { sizes, forbidden: [] }.categories()
  addresses = categories.filter(options => options.size == ecus)
  useless = categories.filter(options => options.size == 2).map(options => options[rng.below(2)])

  var forbidden = List<(Int, Int)>()
  for at, ecu in addresses {
    for earlier in addresses[..at] {
      forbidden.append(List.filled_by(ecus, i => (earlier[i], ecu[i])))
    }

    for option in useless { forbidden.push((min(option, ecu[0]), max(option, ecu[0]))) }
  }

  (World { sizes, forbidden }, useless)
}

pub fn World.plan(self) -> Plan { plan_of(@sizes, @forbidden) }

// The pairs that have to be tested.
pub fn World.pairs(self) -> List<(Int, Int)> {
  var pairs = List<(Int, Int)>(), start = 0
  for size in @sizes {
    for b in start..start + size {
      for a in 0..start { pairs.push((a, b)) }
    }

    start += size
  }

  pairs.filter(pair => not @forbidden.has(pair))
}

// The cars that have no forbidden pairing.
pub fn World.cars(self) -> List<List<Int>> {
  var cars: List<List<Int>> = [[]], start = 0
  for size in @sizes {
    cars = cars.flat_map(car => List.filled_by(size, i => car + [start + i]))
    start += size
  }

  cars.filter(car => not @forbidden.any(pair => has_both(car, pair)))
}

// The options of each category.
fn World.categories(self) -> List<List<Int>> {
  List.filled_by(@sizes.size, at => List.filled_by(@sizes[at], i => @sizes[..at].sum() + i))
}

// A vehicle is given as for `garage_of`.
pub fn World.can_be(self, vehicle: [Int], car: [Int]) -> Bool {
  @categories().all(options => {
    listed = options.filter(option => vehicle.has(option))
    listed.is_empty() or listed.any(option => car.has(option))
  })
}

// These may be fixed or flexible, alike, or only able to be forbidden cars.
pub fn random_vehicles(world: World, edit rng: random.Rng) -> List<List<Int>> {
  freedom = max(rng.float() * 1.2 - 0.2, 0.0)
  var vehicles = List<List<Int>>()
  for _ in 0..rng.between(0, 12) {
    if rng.chance(0.2) and rng.choice(vehicles) is some(twin) {
      vehicles.push(copy twin)
    } else {
      vehicles.push(world.categories().flat_map(options => {
        rng.sample(options, if rng.chance(freedom) { rng.between(0, options.size) } else { 1 })
      }))
    }
  }

  vehicles
}

pub fn random_options(world: World, edit rng: random.Rng) -> BitSet {
  share = 0.5 + rng.float() / 2.0
  BitSet.of(List.filled_by(world.sizes.sum(), i => Size(i)).filter(_ => rng.chance(share)))
}

pub fn has_both(car: [Int], pair: (Int, Int)) -> Bool { car.has(pair.0) and car.has(pair.1) }

// What a caller has seen, and what it can work out from that by listing every car.
pub data Model {
  world: World,
  attempts: Int,
  may_be_undecided: Bool,
  garage: List<List<Int>>? = none,
  bookings: List<Int> = [],
  withdrawn: List<Int> = [],
  accepted: List<List<Int>> = [],
  refused: List<List<Int>> = [],
  lacking: List<List<Int>> = [],
}

// Draws some cars to bring, each with a vehicle, and counts them as accepted. They may repeat, and
// one that covers nothing new isn't counted.
pub fn Model.bring_random_cars(edit self, edit rng: random.Rng) -> List<(List<Int>, Int)> {
  choices = @world.cars().flat_map(car => @vehicles_for(car).map(vehicle => (car, vehicle)))
  var brought = List<(List<Int>, Int)>()
  for _ in 0..rng.between(1, 12) {
    (car, vehicle) = rng.choice(choices) else break
    brought.push((car, vehicle))
    if @missing().any(pair => has_both(car, pair)) {
      @accepted.push(car)
      @bookings.push(vehicle)
    }
  }

  brought
}

fn Model.is_ruled_out(self, car: List<Int>) -> Bool {
  @refused.has(car) or @lacking.any(options => options.all(option => car.has(option)))
}

// The listed vehicles that can be the car. Without a garage, vehicle 0 can be any.
fn Model.vehicles_for(self, car: [Int]) -> List<Int> {
  garage = @garage else return [0]
  List.filled_by(garage.size, at => at).filter(at => @world.can_be(garage[at], car))
}

fn Model.vehicles_left(self, car: List<Int>) -> List<Int> {
  @vehicles_for(car).filter(at => not @withdrawn.has(at) and not @is_ruled_out(car))
}

fn Model.is_fixed(self, vehicle: Int) -> Bool {
  garage = @garage else return false
  @world.categories().all(options => {
    options.size == 1 or options.count(option => garage[vehicle].has(option)) == 1
  })
}

pub fn Model.check_vehicle(self, car: List<Int>, vehicle: Int) {
  left = @vehicles_left(car)
  expect vehicle == (left.filter(at => @bookings.has(at)) + left).first()
}

pub fn Model.missing(self) -> List<(Int, Int)> {
  @world.pairs().filter(pair => not @accepted.any(car => has_both(car, pair)))
}

pub fn Model.check_proposal(self, car: List<Int>) {
  expect @world.cars().has(car)
  expect not @is_ruled_out(car)
  expect @missing().any(pair => has_both(car, pair))
}

pub fn Model.check_counts(self, total: Int, covered: Int) {
  expect total == @world.pairs().size
  expect covered == @world.pairs().size - @missing().size
}

pub fn Model.check_gaps(self, gaps: [((Int, Int), Reason)]) {
  expect gaps.map(gap => gap.0) == @missing().sorted()
  for (pair, reason) in gaps {
    cars = @world.cars().filter(car => has_both(car, pair))
    listed = cars.flat_map(car => @vehicles_for(car))
    left = cars.flat_map(car => @vehicles_left(car))
    match reason {
      :impossible => expect cars.is_empty()
      :not_in_garage => expect not cars.is_empty() and listed.is_empty()
      :unavailable => expect not listed.is_empty() and left.is_empty()
      :given_up => {
        expect cars.count(car => @refused.has(car)) >= @attempts
        expect @may_be_undecided or not left.is_empty()

        // It takes no budget to tell that the caller lacks the pair, or one of its options.
        expect not @lacking.any(options => options.all(option => [pair.0, pair.1].has(option)))
      }
      :undecided => expect @may_be_undecided and not left.any(at => @is_fixed(at))
      :untried => panic("a call that ran to its end can't leave a pair untried")
    }
  }
}
