// How a search for a car ends, and what that promises.
import bitset { BitSet }
import ./garage { is_within }
import ./plan { Car, Pair, contains }
import ./space { Space }

pub type Outcome = found(Car) | no_car | undecided

// A car that's found is a right one, and `no_car` is true. Giving up promises nothing.
pub spec fn is_answer(
  outcome: Outcome,
  space: Space,
  pair: Pair,
  refused: Set<Car>,
  among: BitSet,
) -> Bool {
  match outcome {
    :found(car) => is_solution(car, space, pair, refused) and is_within(car, among)
    :no_car => every car: Car {
      not (is_solution(car, space, pair, refused) and is_within(car, among))
    }
    :undecided => true
  }
}

pub spec fn is_solution(car: Car, space: Space, pair: Pair, refused: Set<Car>) -> Bool {
  space.allows(car) and contains(car, pair) and not refused.has(car)
}
