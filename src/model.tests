// A caller who answers at random, and checks all that it's told by listing every car. It shares no
// logic with the real code. A test passes it each question and then the report, and passes its
// answers on to the call.
import random { Rng }
import ./call { Gap }
import ./plan { Car, Option, Pair }
import ./tested { Test }
import ./worlds { World, has_both, random_vehicles }

pub data Habits {
  attempts: Int,
  withdrawing: F64,  // the chance that it withdraws a question's vehicle, if it has a garage
  refusing: F64,     // the chance that it refuses otherwise
  explaining: F64,   // the chance that a refusal says what it lacks
}

pub type Model {
  pub readonly world: World,
  pub readonly habits: Habits,
  pub readonly garage: List<List<Option>>? = none,
  pub readonly brought: List<Test>? = none,
  pub readonly tests: List<Test> = [],
  pub readonly refused: List<Car> = [],
  lacking: List<List<Option>> = [],
  withdrawn: List<Size> = [],
  questions: Int = 0,
  rng: Rng,
}

pub fn Model.new(take world: World, habits: Habits, take rng: Rng) -> Model {
  Model { world, habits, rng }
}

pub fn Model.with_garage(take self) -> Model {
  @garage = random_vehicles(@world, edit @rng)
  self
}

// Draws some cars to bring, so this comes after any garage. They may repeat, and one that covers
// nothing new isn't a test.
pub fn Model.bringing_cars(take self) -> Model {
  choices = @world.cars().flat_map(car => @vehicles_for(car).map(vehicle => Test { car, vehicle }))
  var brought = List<Test>()
  for _ in 0..@rng.between(1, 12) {
    test = @rng.choice(choices) else break
    brought.push(test)
    if @adds_a_pair(test.car) { @tests.push(test) }
  }

  @brought = brought
  self
}

// Without a garage, the vehicle is 0.
pub data Question { id: Int, car: Car, vehicle: Size, covered: Int, total: Int }
pub type Answer = accept | refuse(lacking: List<Option>) | withdraw

// Checks the question, and then draws an answer and remembers it.
pub fn Model.answer(edit self, question: Question) -> Answer {
  Question { id, car, vehicle, covered, total } = question
  @questions += 1
  expect id == @questions
  expect @world.cars().has(car) and not @is_ruled_out(car) and @adds_a_pair(car)
  left = @vehicles_left(car)
  expect vehicle == (left.filter(at => @tests.any(test => test.vehicle == at)) + left).first()
  @check_counts(covered, total)

  if @garage is not none and @rng.chance(@habits.withdrawing) {
    @withdrawn.push(vehicle)
    :withdraw
  } else if @rng.chance(@habits.refusing) {
    count = if @rng.chance(@habits.explaining) { @rng.between(1, 2) } else { 0 }
    lacking = @rng.sample(car, count)
    @refused.push(car)
    if not lacking.is_empty() { @lacking.push(lacking) }
    :refuse(lacking)
  } else {
    @tests.push(Test { car, vehicle })
    :accept
  }
}

pub data Report { tests: List<Test>, gaps: List<Gap>, covered: Int, total: Int }

// Checks the report of a call that has finished.
pub fn Model.check_report(self, report: Report, may_be_undecided: Bool = false) {
  expect report.tests == @tests
  @check_counts(report.covered, report.total)
  @check_gaps(report.gaps, may_be_undecided)
}

fn Model.check_counts(self, covered: Int, total: Int) {
  expect total == @world.pairs().size
  expect covered == @world.pairs().size - @missing().size
}

fn Model.check_gaps(self, gaps: [Gap], may_be_undecided: Bool) {
  expect gaps.map(gap => gap.pair) == @missing().sorted_by(pair => (pair.low, pair.high))
  for Gap { pair, reason } in gaps {
    cars = @world.cars().filter(car => has_both(car, pair))
    listed = cars.flat_map(car => @vehicles_for(car))
    left = cars.flat_map(car => @vehicles_left(car))
    match reason {
      :impossible => expect cars.is_empty()
      :not_in_garage => expect not cars.is_empty() and listed.is_empty()
      :unavailable => expect not listed.is_empty() and left.is_empty()
      :given_up => {
        expect cars.count(car => @refused.has(car)) >= @habits.attempts
        expect may_be_undecided or not left.is_empty()

        // It takes no budget to tell that the caller lacks the pair, or one of its options.
        expect not @lacking.any(options => options.all(option => [pair.low, pair.high].has(option)))
      }
      :undecided => expect may_be_undecided and not left.any(at => @is_fixed(at))
      :untried => panic("a call that ran to its end can't leave a pair untried")
    }
  }
}

fn Model.missing(self) -> List<Pair> {
  @world.pairs().filter(pair => not @tests.any(test => has_both(test.car, pair)))
}

fn Model.adds_a_pair(self, car: Car) -> Bool { @missing().any(pair => has_both(car, pair)) }

fn Model.is_ruled_out(self, car: Car) -> Bool {
  @refused.has(car) or @lacking.any(options => options.all(option => car.has(option)))
}

// The listed vehicles that can be the car. Without a garage, vehicle 0 can be any.
fn Model.vehicles_for(self, car: Car) -> List<Size> {
  garage = @garage else return [0]
  List.filled_by(garage.size, at => Size(at)).filter(at => @world.can_be(garage[at], car))
}

fn Model.vehicles_left(self, car: Car) -> List<Size> {
  @vehicles_for(car).filter(at => not @withdrawn.has(at) and not @is_ruled_out(car))
}

fn Model.is_fixed(self, vehicle: Int) -> Bool {
  garage = @garage else return false
  @world.categories().all(options => {
    options.size == 1 or options.count(option => garage[vehicle].has(option)) == 1
  })
}
