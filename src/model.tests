// The model of a whole call, which shares no logic with the real code.
import random
import ./plan { Car, Option, Pair }
import ./reasons { Reason }
import ./worlds { World, has_both }

// What a caller has seen, and what it can work out from that by listing every car.
pub data Model {
  world: World,
  attempts: Int,
  may_be_undecided: Bool,
  garage: List<List<Option>>? = none,
  bookings: List<Int> = [],
  withdrawn: List<Int> = [],
  accepted: List<Car> = [],
  refused: List<Car> = [],
  lacking: List<List<Option>> = [],
}

// Draws some cars to bring, each with a vehicle, and counts them as accepted. They may repeat, and
// one that covers nothing new isn't counted.
pub fn Model.bring_random_cars(edit self, edit rng: random.Rng) -> List<(Car, Int)> {
  choices = @world.cars().flat_map(car => @vehicles_for(car).map(vehicle => (car, vehicle)))
  var brought = List<(Car, Int)>()
  for _ in 0..rng.between(1, 12) {
    (car, vehicle) = rng.choice(choices) else break
    brought.push((car, vehicle))
    if @missing().any(pair => has_both(car, pair)) {
      @accepted.push(car)
      @bookings.push(vehicle)
    }
  }

  brought
}

fn Model.is_ruled_out(self, car: Car) -> Bool {
  @refused.has(car) or @lacking.any(options => options.all(option => car.has(option)))
}

// The listed vehicles that can be the car. Without a garage, vehicle 0 can be any.
fn Model.vehicles_for(self, car: Car) -> List<Int> {
  garage = @garage else return [0]
  List.filled_by(garage.size, at => at).filter(at => @world.can_be(garage[at], car))
}

fn Model.vehicles_left(self, car: Car) -> List<Int> {
  @vehicles_for(car).filter(at => not @withdrawn.has(at) and not @is_ruled_out(car))
}

fn Model.is_fixed(self, vehicle: Int) -> Bool {
  garage = @garage else return false
  @world.categories().all(options => {
    options.size == 1 or options.count(option => garage[vehicle].has(option)) == 1
  })
}

pub fn Model.check_vehicle(self, car: Car, vehicle: Int) {
  left = @vehicles_left(car)
  expect vehicle == (left.filter(at => @bookings.has(at)) + left).first()
}

pub fn Model.missing(self) -> List<Pair> {
  @world.pairs().filter(pair => not @accepted.any(car => has_both(car, pair)))
}

pub fn Model.check_proposal(self, car: Car) {
  expect @world.cars().has(car)
  expect not @is_ruled_out(car)
  expect @missing().any(pair => has_both(car, pair))
}

pub fn Model.check_counts(self, total: Int, covered: Int) {
  expect total == @world.pairs().size
  expect covered == @world.pairs().size - @missing().size
}

pub fn Model.check_gaps(self, gaps: [(Pair, Reason)]) {
  expect gaps.map(gap => gap.0) == @missing().sorted_by(pair => (pair.low, pair.high))
  for (pair, reason) in gaps {
    cars = @world.cars().filter(car => has_both(car, pair))
    listed = cars.flat_map(car => @vehicles_for(car))
    left = cars.flat_map(car => @vehicles_left(car))
    match reason {
      :impossible => expect cars.is_empty()
      :not_in_garage => expect not cars.is_empty() and listed.is_empty()
      :unavailable => expect not listed.is_empty() and left.is_empty()
      :given_up => {
        expect cars.count(car => @refused.has(car)) >= @attempts
        expect @may_be_undecided or not left.is_empty()

        // It takes no budget to tell that the caller lacks the pair, or one of its options.
        expect not @lacking.any(options => options.all(option => [pair.low, pair.high].has(option)))
      }
      :undecided => expect @may_be_undecided and not left.any(at => @is_fixed(at))
      :untried => panic("a call that ran to its end can't leave a pair untried")
    }
  }
}
