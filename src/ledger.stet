// The record of one call: which cars were accepted and refused, and which pairs that covers. All
// the counts that a caller sees come from here, and so do the decisions that a car may be proposed,
// and in which vehicle.
import ./garage { Garage }
import ./plan {
  Car, Option, Pair, Plan, Shortage, contains, counts, is_permitted, needs, pairs_in, wants,
}
import ./tested { Test, fits }

pub type Ledger {
  pub readonly plan: Plan,
  pub readonly garage: Garage,
  pub readonly accepted: List<Car> = [],
  pub readonly bookings: List<Size> = [],  // the vehicle for each accepted car
  pub readonly booked: Set<Size> = Set(),
  pub readonly withdrawn: Set<Size> = Set(),
  pub readonly refused: Set<Car> = Set(),
  pub readonly shortages: Set<Shortage> = Set(),  // what the caller has said that it lacks
  pub readonly covered: Set<Pair> = Set(),
  pub readonly missing: Set<Pair>,
}
  claim every car in @accepted { is_permitted(@plan, car) }
  claim every at, car in @accepted { adds_a_pair(@accepted[..at], car) }

  claim @bookings.size == @accepted.size
    and every at, car in @accepted { @garage.can_be(@bookings[at], car) }
  claim every vehicle: Size { @booked.has(vehicle) == @bookings.has(vehicle) }
  claim @garage.is_listed or @withdrawn.is_empty()

  // Only accepted cars cover pairs, and every other pair that has to be tested is missing.
  claim every pair: Pair { @covered.has(pair) == is_covered(@accepted, pair) }
  claim every pair: Pair {
    @missing.has(pair) == (wants(@plan, pair) and not is_covered(@accepted, pair))
  }

  claim if @refused.is_empty() { @shortages.is_empty() }
  claim counts(@covered.size + @missing.size, pair => wants(@plan, pair))

pub spec fn is_covered(cars: [Car], pair: Pair) -> Bool {
  any car in cars { contains(car, pair) }
}

pub spec fn adds_a_pair(earlier: [Car], car: [Option]) -> Bool {
  any pair: Pair { contains(car, pair) and not is_covered(earlier, pair) }
}

// The caller has refused the car, or has said that it lacks a part of it.
pub spec fn is_ruled_out(ledger: Ledger, car: Car) -> Bool {
  ledger.refused.has(car) or any shortage in ledger.shortages { needs(car, shortage) }
}

// Some vehicle can be the car, whether or not it has been withdrawn.
pub spec fn is_in_garage(garage: Garage, car: Car) -> Bool {
  any vehicle: Size { garage.can_be(vehicle, car) }
}

pub spec fn can_serve(ledger: Ledger, vehicle: Size, car: Car) -> Bool {
  ledger.garage.can_be(vehicle, car) and not ledger.withdrawn.has(vehicle)
}

pub spec fn has_vehicle(ledger: Ledger, car: Car) -> Bool {
  any vehicle: Size { can_serve(ledger, vehicle, car) }
}

// Of the vehicles that can serve, it's the first that's already in a test, or else the first.
pub spec fn is_first_choice(ledger: Ledger, vehicle: Size, car: Car) -> Bool {
  can_serve(ledger, vehicle, car) and every other: Size {
    if can_serve(ledger, other, car) {
      if ledger.bookings.has(other) {
        ledger.bookings.has(vehicle) and vehicle <= other
      } else {
        ledger.bookings.has(vehicle) or vehicle <= other
      }
    }
  }
}

pub spec fn is_worth_asking(ledger: Ledger, car: Car) -> Bool {
  is_permitted(ledger.plan, car)
    and adds_a_pair(ledger.accepted, car)
    and not is_ruled_out(ledger, car)
    and has_vehicle(ledger, car)
}

pub fn Ledger.new(take plan: Plan, take garage: Garage = Garage.unlisted()) -> Ledger {
  claim identical(result.garage, garage) and result.withdrawn.is_empty()
  claim identical(result.plan, plan) and result.accepted.is_empty()
  claim result.refused.is_empty() and result.shortages.is_empty()

  missing = plan.wanted_pairs()
  Ledger { plan, garage, missing }
}

pub fn Ledger.total(self) -> Int { @covered.size + @missing.size }

pub fn Ledger.may_propose(self, car: Car) -> Bool {
  claim result == is_worth_asking(self, car)

  @plan.permits(car)
    and not @rules_out(car)
    and @has_new_pair(car)
    and @vehicle_for(car) is not none
}

fn Ledger.has_new_pair(self, car: Car) -> Bool {
  claim result == adds_a_pair(@accepted, car)

  pairs_in(car).any(pair => not @covered.has(pair))
}

pub fn Ledger.vehicle_for(self, car: Car) -> Size? {
  claim if result is some(vehicle) {
    is_first_choice(self, vehicle, car)
  } else {
    not has_vehicle(self, car)
  }

  var first: Size? = none
  for number, vehicle in @garage.vehicles {
    invariant if first is some(found) { found < number and can_serve(self, found, car) }
    invariant every other: Size {
      if other < number and can_serve(self, other, car) {
        not @booked.has(other) and first is some(found) and found <= other
      }
    }

    if not car.all(option => vehicle.options.has(option)) or @withdrawn.has(number) { continue }
    if @booked.has(number) { return number }
    if first is none { first = number }
  }

  first
}

fn Ledger.rules_out(self, car: Car) -> Bool {
  claim result == is_ruled_out(self, car)

  @refused.has(car)
    or car.any(option => @shortages.has(:option(option)))
    or pairs_in(car).any(pair => @shortages.has(:pair(pair)))
}

pub fn Ledger.accept(edit self, car: Car) {
  proved require is_worth_asking(self, car)
  claim @accepted == old @accepted + [car]
  claim identical(@plan, old @plan) and identical(@refused, old @refused)
  claim @bookings.last() is some(vehicle)
    and @bookings == old @bookings + [vehicle]
    and is_first_choice(old self, vehicle, car)
  claim identical(@garage, old @garage) and identical(@withdrawn, old @withdrawn)
  claim identical(@shortages, old @shortages)
  claim @covered.size > old @covered.size
  claim @covered.size + @missing.size == old @covered.size + old @missing.size

  @book(car, @vehicle_for(car) else panic("a car that's worth asking for has a vehicle"))
}

// Accepts a car that the caller has already tested. Every accepted car has to cover a new pair, so
// this leaves out one that doesn't, and returns false.
pub fn Ledger.bring(edit self, test: Test) -> Bool {
  proved require fits(test, @plan, @garage)
  claim result == adds_a_pair(old @accepted, test.car)
  claim if result {
    adds_booking(old self, self, test.car, test.vehicle)
  } else {
    identical(self, old self)
  }

  if not @has_new_pair(test.car) { return false }
  @book(test.car, test.vehicle)
  true
}

// `after` has one more accepted car, and the same plan, garage, refusals and withdrawals.
pub spec fn adds_booking(before: Ledger, after: Ledger, car: Car, vehicle: Size) -> Bool {
  after.accepted == before.accepted + [car]
    and after.bookings == before.bookings + [vehicle]
    and identical(after.plan, before.plan)
    and identical(after.garage, before.garage)
    and identical(after.refused, before.refused)
    and identical(after.shortages, before.shortages)
    and identical(after.withdrawn, before.withdrawn)
}

fn Ledger.book(edit self, car: Car, vehicle: Size) {
  proved require is_permitted(@plan, car) and adds_a_pair(@accepted, car)
  proved require @garage.can_be(vehicle, car)
  claim adds_booking(old self, self, car, vehicle)
  claim @covered.size > old @covered.size
  claim @covered.size + @missing.size == old @covered.size + old @missing.size

  pairs = pairs_in(car)
  for at, pair in pairs {
    invariant every other: Pair {
      @covered.has(other) == ((old @covered).has(other) or pairs[..at].has(other))
    }

    invariant every other: Pair {
      @missing.has(other) == ((old @missing).has(other) and not pairs[..at].has(other))
    }

    invariant @covered.size + @missing.size == old @covered.size + old @missing.size
    invariant @covered.size >= old @covered.size
    invariant @covered.size > old @covered.size
      or every other in pairs[..at] { (old @covered).has(other) }

    if @missing.swap_remove(pair) { @covered.add(pair) }
  }

  @accepted.push(car)
  @bookings.push(vehicle)
  @booked.add(vehicle)
}

// `after` has one more vehicle withdrawn, and nothing else has changed.
pub spec fn adds_withdrawal(before: Ledger, after: Ledger, vehicle: Size) -> Bool {
  (every other: Size {
    after.withdrawn.has(other) == (other == vehicle or before.withdrawn.has(other))
  })
    and after.withdrawn.size == before.withdrawn.size + 1
    and identical(after.plan, before.plan)
    and identical(after.garage, before.garage)
    and identical(after.refused, before.refused)
    and identical(after.shortages, before.shortages)
    and after.accepted == before.accepted
    and after.bookings == before.bookings
}

pub fn Ledger.withdraw(edit self, vehicle: Size) {
  proved require @garage.is_listed and not @withdrawn.has(vehicle)
  claim adds_withdrawal(old self, self, vehicle)
  claim identical(self, Ledger { ..old self, withdrawn: @withdrawn })

  @withdrawn.add(vehicle)
}

// `after` has one more refused car, and perhaps a shortage, and nothing else has changed.
pub spec fn adds_refusal(before: Ledger, after: Ledger, car: Car, shortage: Shortage?) -> Bool {
  after.refused.keys() == before.refused.keys() + [car]
    and (every other: Car {
      after.refused.has(other) == (other == car or before.refused.has(other))
    })
    and (every other: Shortage {
      after.shortages.has(other) == (shortage == other or before.shortages.has(other))
    })
    and identical(after.plan, before.plan)
    and identical(after.garage, before.garage)
    and identical(after.withdrawn, before.withdrawn)
}

pub fn Ledger.refuse(edit self, car: Car, shortage: Shortage? = none) {
  claim every other: Car {
    @refused.has(other) == (other == car or (old @refused).has(other))
  }

  claim every other: Shortage {
    @shortages.has(other) == (shortage == other or (old @shortages).has(other))
  }

  claim if not (old @refused).has(car) { adds_refusal(old self, self, car, shortage) }
  claim identical(self, Ledger { ..old self, refused: @refused, shortages: @shortages })

  @refused.add(car)
  if shortage is some(lacked) { @shortages.add(lacked) }
}
