// Draws small plans, and solves them by listing every car.
import bitset { BitSet }
import random
import ./helpers { plan_of }
import ./plan { Plan }

// A plan that's small enough to solve by listing every car. The methods here are the tests' model,
// so they use nothing of the real code's but `plan_of`.
pub data World { sizes: List<Int>, forbidden: List<(Int, Int)> }

pub fn random_world(edit rng: random.Rng) -> World {
  sizes = List.filled_by(rng.between(2, 5), _ => rng.between(1, 4))
  share = rng.float() * 0.4
  free = World { sizes, forbidden: [] }
  World { sizes, forbidden: free.pairs().filter(_ => rng.chance(share)) }
}

// The ECUs' categories need different addresses, and have just enough. Each gateway's category has
// one option that takes an address away, so no car has it, but only backtracking can show that.
// Returns those useless options too.
pub fn random_trap(ecus: Int, gateways: Int, edit rng: random.Rng) -> (World, List<Int>) {
  var sizes = List.filled(ecus, ecus) + List.filled(gateways, 2)
  rng.shuffle(edit sizes)
  categories = World { sizes, forbidden: [] }.categories()
  addresses = categories.filter(options => options.size == ecus)
  useless = categories.filter(options => options.size == 2).map(options => options[rng.below(2)])

  var forbidden = List<(Int, Int)>()
  for at, ecu in addresses {
    for earlier in addresses[..at] {
      forbidden.append(List.filled_by(ecus, i => (earlier[i], ecu[i])))
    }

    for option in useless { forbidden.push((min(option, ecu[0]), max(option, ecu[0]))) }
  }

  (World { sizes, forbidden }, useless)
}

pub fn World.plan(self) -> Plan { plan_of(@sizes, @forbidden) }

// The pairs that have to be tested.
pub fn World.pairs(self) -> List<(Int, Int)> {
  var pairs = List<(Int, Int)>(), start = 0
  for size in @sizes {
    for b in start..start + size {
      for a in 0..start { pairs.push((a, b)) }
    }

    start += size
  }

  pairs.filter(pair => not @forbidden.has(pair))
}

// The cars that have no forbidden pairing.
pub fn World.cars(self) -> List<List<Int>> {
  var cars: List<List<Int>> = [[]], start = 0
  for size in @sizes {
    cars = cars.flat_map(car => List.filled_by(size, i => car + [start + i]))
    start += size
  }

  cars.filter(car => not @forbidden.any(pair => has_both(car, pair)))
}

// The options of each category.
pub fn World.categories(self) -> List<List<Int>> {
  List.filled_by(@sizes.size, at => List.filled_by(@sizes[at], i => @sizes[..at].sum() + i))
}

// A vehicle is given as for `garage_of`.
pub fn World.can_be(self, vehicle: [Int], car: [Int]) -> Bool {
  @categories().all(options => {
    listed = options.filter(option => vehicle.has(option))
    listed.is_empty() or listed.any(option => car.has(option))
  })
}

// These may be fixed or flexible, alike, or only able to be forbidden cars.
pub fn random_vehicles(world: World, edit rng: random.Rng) -> List<List<Int>> {
  freedom = max(rng.float() * 1.2 - 0.2, 0.0)
  var vehicles = List<List<Int>>()
  for _ in 0..rng.between(0, 12) {
    if rng.chance(0.2) and rng.choice(vehicles) is some(twin) {
      vehicles.push(copy twin)
    } else {
      vehicles.push(world.categories().flat_map(options => {
        rng.sample(options, if rng.chance(freedom) { rng.between(0, options.size) } else { 1 })
      }))
    }
  }

  vehicles
}

pub fn random_options(world: World, edit rng: random.Rng) -> BitSet {
  share = 0.5 + rng.float() / 2.0
  BitSet.of(List.filled_by(world.sizes.sum(), i => Size(i)).filter(_ => rng.chance(share)))
}

pub fn has_both(car: [Int], pair: (Int, Int)) -> Bool { car.has(pair.0) and car.has(pair.1) }
