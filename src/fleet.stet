// Finds a car around a pair in any of a garage's vehicles. A fixed vehicle needs no search, so its
// car is found however tangled the plan is.
import bitset { BitSet }
import ./backtracking { has_no_car }
import ./garage { Garage, is_within }
import ./outcome { Outcome, is_answer, is_solution }
import ./plan { Car, Option, Pair }
import ./pruning { prune }
import ./search { find_car }
import ./space { Space, has_only }

// Each vehicle's options, without some that none of its cars can have. A withdrawn one has none.
pub type Fleet { pub readonly vehicles: List<BitSet> }

pub spec fn Fleet.can_be(self, vehicle: Int, car: Car) -> Bool {
  0 <= vehicle < @vehicles.size and is_within(car, @vehicles[vehicle])
}

pub spec fn Fleet.has(self, car: Car) -> Bool {
  any vehicle: Size { @can_be(vehicle, car) }
}

// No vehicle has gained an option, or lost a car that the space allows.
pub spec fn Fleet.is_pruned_from(self, earlier: Fleet, space: Space) -> Bool {
  @vehicles.size == earlier.vehicles.size
    and (every vehicle, options in @vehicles { earlier.vehicles[vehicle].has_all(options) })
    and every vehicle: Size {
      every car: Car {
        if space.allows(car) and earlier.can_be(vehicle, car) { @can_be(vehicle, car) }
      }
    }
}

// The fleet is the garage as it was listed, apart from pruning and the withdrawn vehicles.
pub spec fn Fleet.mirrors(self, garage: Garage, withdrawn: Set<Size>, space: Space) -> Bool {
  @vehicles.size == garage.vehicles.size
    and (every vehicle, options in @vehicles { garage.vehicles[vehicle].options.has_all(options) })
    and every vehicle: Size {
      every car: Car {
        if space.allows(car) and garage.can_be(vehicle, car) {
          withdrawn.has(vehicle) or @can_be(vehicle, car)
        }
      }
    }
}

pub fn Fleet.new(garage: Garage, space: Space) -> Fleet {
  claim result.mirrors(garage, Set(), space)

  var vehicles = garage.vehicles.map(vehicle => vehicle.options)
  if garage.is_listed {
    // A vehicle that can only be forbidden cars would be searched again for each of its pairs.
    for edit options in vehicles {
      if has_no_car(space, options) { options.clear() } else { prune(space, edit options) }
    }
  }

  Fleet { vehicles }
}

pub fn Fleet.withdraw(edit self, vehicle: Size) { @vehicles[vehicle].clear() }

pub fn Fleet.vehicle_for(self, car: Car) -> Size? {
  claim if result is some(vehicle) { @can_be(vehicle, car) } else { not @has(car) }

  @vehicles.find_where(options => car.all(option => options.has(option)))
}

// The vehicles that can take both options of a pair.
pub data Holders {
  cars: List<Car> = [],        // what the fixed ones are, unless that's ruled out
  flexible: List<Size> = [],   // the others
  options: BitSet = BitSet(),  // all the options of the flexible ones
}

pub spec fn Fleet.has_holders(
  self,
  holders: Holders,
  space: Space,
  pair: Pair,
  refused: Set<Car>,
) -> Bool {
  (every car in holders.cars { is_solution(car, space, pair, refused) and @has(car) })
    and every vehicle: Size {
      every car: Car {
        if is_solution(car, space, pair, refused) and @can_be(vehicle, car) {
          holders.cars.has(car)
            or (holders.flexible.has(vehicle)
              and is_within(car, holders.options)
              and not has_only(car, @vehicles[vehicle]))
        }
      }
    }
}

pub fn Fleet.holders(self, space: Space, pair: Pair, refused: Set<Car>) -> Holders {
  require pair.high < space.partners.size
  claim @has_holders(result, space, pair, refused)

  var holders = Holders {}
  for vehicle, options in @vehicles {
    if not options.has(pair.low) or not options.has(pair.high) { continue }

    if space.only_car(options) is some(car) {
      if not refused.has(car) and space.has_car(car) { holders.cars.push(car) }
    } else {
      holders.flexible.push(vehicle)
      holders.options.add_all(options)
    }
  }

  holders
}

// A car that's found is in a vehicle, and `no_car` is true of them all. It's only `undecided` if no
// fixed vehicle would do.
pub spec fn Fleet.has_answer(
  self,
  outcome: Outcome,
  space: Space,
  pair: Pair,
  refused: Set<Car>,
) -> Bool {
  match outcome {
    :found(car) => is_solution(car, space, pair, refused) and @has(car)
    :no_car => every car: Car { not (is_solution(car, space, pair, refused) and @has(car)) }
    :undecided => every vehicle: Size {
      every car: Car {
        if is_solution(car, space, pair, refused) and @can_be(vehicle, car) {
          not has_only(car, @vehicles[vehicle])
        }
      }
    }
  }
}

// One search among all the holders' options often does for thousands of vehicles. It doesn't if its
// car mixes the options of several, or if it gave up where one vehicle alone might be easy.
pub fn Fleet.is_settled_by(self, overall: Outcome, holders: Holders) -> Bool {
  match overall {
    :found(car) => @vehicle_for(car) is not none
    :no_car => true
    :undecided => holders.flexible.size == 1
  }
}

// Searches the flexible holders one at a time. Each uses up one of `budget`, besides its dead ends.
pub fn Fleet.search_each(
  edit self,
  holders: Holders,
  space: Space,
  pair: Pair,
  refused: Set<Car>,
  edit budget: Int,
  rank: fn([Option], Option) -> F64,
) -> Outcome {
  proved require @has_holders(holders, space, pair, refused) and holders.cars.is_empty()
  claim @is_pruned_from(old self, space) and (old self).has_answer(result, space, pair, refused)

  // Those with the fewest options are likely to be easiest, so they come first.
  var order = copy holders.flexible, exhausted = List<BitSet>(), is_sure = true
  order.sort_by_int(vehicle => @vehicles[vehicle].count())
  for at, vehicle in order {
    invariant @is_pruned_from(old self, space)
    invariant every options in exhausted { is_answer(:no_car, space, pair, refused, options) }
    invariant if is_sure {
      every done in order[..at] {
        every car: Car {
          not (is_solution(car, space, pair, refused) and (old self).can_be(done, car))
        }
      }
    }

    if exhausted.any(options => options.has_all(@vehicles[vehicle])) { continue }
    if budget == 0 { return :undecided }
    budget -= 1

    // A hard vehicle has to leave something for the others.
    var share = if at == order.size - 1 { budget } else { budget / 2 }
    budget -= share
    outcome = find_car(space, pair, refused, edit share, rank, among: @vehicles[vehicle])
    budget += share
    match outcome {
      :found(_) => return outcome
      :no_car => exhausted.push(@vehicles[vehicle])
      :undecided => is_sure = false
    }

    // The caller may have said that it lacks a part of it, which would fail it for many more pairs.
    prune(space, edit @vehicles[vehicle])
  }

  if is_sure { :no_car } else { :undecided }
}
