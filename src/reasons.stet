// The reasons for a gap, and what has to be true for each to be given.
import ./garage { Garage }
import ./ledger { Ledger, can_serve, has_vehicle, is_in_garage, is_ruled_out }
import ./plan { Car, Pair, Plan, contains, is_permitted }
import ./space { has_only }

// Why a pair wasn't covered.
pub type Reason =
  | impossible     // Every car that has it also has a forbidden pairing.
  | not_in_garage  // Some permitted cars have it, but no listed vehicle can be any of them.
  | unavailable    // The garage had some of them, but refusals and withdrawals leave none.
  | given_up       // As many cars were aimed at it, and refused, as the caller allowed.
  | undecided      // A search ran out of budget before it could tell if a car is left, or why not.
  | untried        // The call ended while it was still open.

// What each reason tells the caller about the cars that have the pair.
pub spec fn explains(reason: Reason, pair: Pair, ledger: Ledger, attempts: Attempts) -> Bool {
  match reason {
    :impossible => not is_possible(ledger.plan, pair)
    :not_in_garage =>
      is_possible(ledger.plan, pair) and not can_supply(ledger.garage, ledger.plan, pair)
    :unavailable => can_supply(ledger.garage, ledger.plan, pair) and has_no_car_left(ledger, pair)
    :given_up => refusals_with(ledger.refused, pair) >= attempts
    :undecided => has_no_fixed_vehicle_left(ledger, pair)
    :untried => true
  }
}

pub spec fn is_possible(plan: Plan, pair: Pair) -> Bool {
  any car: Car { is_permitted(plan, car) and contains(car, pair) }
}

pub spec fn can_supply(garage: Garage, plan: Plan, pair: Pair) -> Bool {
  any car: Car {
    is_permitted(plan, car) and contains(car, pair) and is_in_garage(garage, car)
  }
}

pub spec fn has_no_car_left(ledger: Ledger, pair: Pair) -> Bool {
  every car: Car {
    if is_permitted(ledger.plan, car) and contains(car, pair) and has_vehicle(ledger, car) {
      is_ruled_out(ledger, car)
    }
  }
}

// A vehicle is fixed if it has no options besides those of one car.
pub spec fn has_no_fixed_vehicle_left(ledger: Ledger, pair: Pair) -> Bool {
  every vehicle: Size {
    every car: Car {
      if is_permitted(ledger.plan, car)
          and contains(car, pair)
          and can_serve(ledger, vehicle, car) {
        is_ruled_out(ledger, car) or not has_only(car, ledger.garage.vehicles[vehicle].options)
      }
    }
  }
}

pub spec fn refusals_with(refused: Set<Car>, pair: Pair) -> Int {
  refused.keys().count(car => contains(car, pair))
}

// How many cars that are aimed at one pair may be refused without a reason.
pub type Attempts = Int where it >= 1
pub const default_attempts = 10
