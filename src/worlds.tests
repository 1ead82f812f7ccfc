// Draws small plans, and solves them by listing every car.
import bitset { BitSet }
import random
import ./helpers { plan_of }
import ./outcome { Outcome }
import ./plan { Car, Option, Pair, Plan }

// A plan that's small enough to solve by listing every car. The methods here are the tests' model,
// so they use nothing of the real code's but its types and `plan_of`.
pub data World { sizes: List<Int>, forbidden: List<Pair> }

pub fn random_world(edit rng: random.Rng) -> World {
  sizes = List.filled_by(rng.between(2, 5), _ => rng.between(1, 4))
  share = rng.float() * 0.4
  free = World { sizes, forbidden: [] }
  World { sizes, forbidden: free.pairs().filter(_ => rng.chance(share)) }
}

// The ECUs' categories need different addresses, and have just enough. Each gateway's category has
// one option that takes an address away, so no car has it, but only backtracking can show that.
// Returns those useless options too.
pub fn random_trap(ecus: Int, gateways: Int, edit rng: random.Rng) -> (World, List<Option>) {
  var sizes = List.filled(ecus, ecus) + List.filled(gateways, 2)
  rng.shuffle(edit sizes)
  categories = World { sizes, forbidden: [] }.categories()
  addresses = categories.filter(options => options.size == ecus)
  useless = categories.filter(options => options.size == 2).map(options => options[rng.below(2)])

  var forbidden = List<Pair>()
  for at, ecu in addresses {
    for earlier in addresses[..at] {
      forbidden.append(List.filled_by(ecus, i => Pair(earlier[i], ecu[i])))
    }

    for option in useless { forbidden.push(Pair(option, ecu[0])) }
  }

  (World { sizes, forbidden }, useless)
}

pub fn World.plan(self) -> Plan {
  plan_of(@sizes, @forbidden.map(pair => (Int(pair.low), Int(pair.high))))
}

// The options of each category.
pub fn World.categories(self) -> List<List<Option>> {
  List.filled_by(@sizes.size, at => List.filled_by(@sizes[at], i => Option(@sizes[..at].sum() + i)))
}

// The pairs that have to be tested.
pub fn World.pairs(self) -> List<Pair> {
  var pairs = List<Pair>(), earlier = List<Option>()
  for options in @categories() {
    for high in options {
      for low in earlier { pairs.push(Pair { low, high }) }
    }

    earlier.extend(options)
  }

  pairs.filter(pair => not @forbidden.has(pair))
}

// The cars that have no forbidden pairing.
pub fn World.cars(self) -> List<Car> {
  var cars: List<Car> = [[]]
  for options in @categories() {
    cars = cars.flat_map(car => options.map(option => car + [option]))
  }

  cars.filter(car => not @forbidden.any(pair => has_both(car, pair)))
}

// A vehicle is given as for `garage_of`.
pub fn World.can_be(self, vehicle: [Option], car: [Option]) -> Bool {
  @categories().all(options => {
    listed = options.filter(option => vehicle.has(option))
    listed.is_empty() or listed.any(option => car.has(option))
  })
}

// These may be fixed or flexible, alike, or only able to be forbidden cars.
pub fn random_vehicles(world: World, edit rng: random.Rng) -> List<List<Option>> {
  freedom = max(rng.float() * 1.2 - 0.2, 0.0)
  var vehicles = List<List<Option>>()
  for _ in 0..rng.between(0, 12) {
    if rng.chance(0.2) and rng.choice(vehicles) is some(twin) {
      vehicles.push(copy twin)
    } else {
      vehicles.push(world.categories().flat_map(options => {
        rng.sample(options, if rng.chance(freedom) { rng.between(0, options.size) } else { 1 })
      }))
    }
  }

  vehicles
}

pub fn random_options(world: World, edit rng: random.Rng) -> BitSet {
  share = 0.5 + rng.float() / 2.0
  BitSet.of(List.filled_by(world.sizes.sum(), i => Size(i)).filter(_ => rng.chance(share)))
}

pub fn has_both(car: [Option], pair: Pair) -> Bool { car.has(pair.low) and car.has(pair.high) }

// Checks a search for the pair, given every car that it was free to find.
pub fn check_outcome(outcome: Outcome, pair: Pair, cars: [Car]) {
  match outcome {
    :found(car) => expect cars.has(car) and has_both(car, pair)
    :no_car => expect not cars.any(car => has_both(car, pair))
    :undecided => panic("a small world needs few dead ends")
  }
}
