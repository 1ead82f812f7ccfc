// Runs the built server on real sockets, with the largest garages.
import net
import random
import ./support/caller { Garage, call, check, pairing, pairs_in, with_server }

fn main() {
  with_server(port => {
    fixed_garages(port)
    flexible_garages(port)
  })
}

// Each vehicle is given as a category and its one option there, for the categories that it lists.
fn garage_of(vehicles: [List<(Int, Int)>]) -> Garage {
  var garage = Garage()
  for at, vehicle in vehicles {
    garage["{at}"] = Map.of(vehicle, ((category, option)) => ("{category}", ["{option}"]))
  }

  garage
}

// No vehicle has the first option of the first category.
fn fixed_garages(port: net.Port) {
  sizes = [5, 4, 6, 8, 3, 3, 2, 3]
  var rng = random.new(1)
  for count in [60, 5_000] {
    cars = List.filled_by(count, _ => {
      List.filled_by(sizes.size, at => rng.between(Int(at == 0), sizes[at] - 1))
    })

    garage = garage_of(cars.map(car => List.filled_by(car.size, at => (at, car[at]))))
    started = Clock.monotonic()
    report = call(port, "fixed", sizes, [], _ => true, garage: garage, reason: "not_in_garage")
    check(Clock.monotonic() - started < 10s, "a garage should take under 10 seconds")

    held = Set.of(cars.flat_map(car => pairs_in(car)))
    check(report.covered == held.size and report.gaps >= 29, "just the garage's pairs are covered")
  }
}

// These have the widest plan, and the most vehicles.
fn flexible_garages(port: net.Port) {
  sizes = List.filled(64, 8)
  var rng = random.new(1)
  varied = garage_of(List.filled_by(5_000, _ => List.filled_by(16, at => (at * 4, rng.below(8)))))
  report = call(port, "varied", sizes, [], _ => true, garage: varied)

  // This takes about 230 cars, as each question weighs only a sample of the flexible vehicles.
  check(
    report.gaps == 0 and report.tests <= 245,
    "flexible vehicles should make a short, full list",
  )

  // Each vehicle has one of 32 forbidden pairings, and any option elsewhere.
  forbidden = List.filled_by(32, at => pairing(at, 0, at + 32, 0))
  useless = garage_of(List.filled_by(5_000, at => [(at % 32, 0), (at % 32 + 32, 0)]))
  nothing =
    call(port, "useless", sizes, forbidden, _ => true, garage: useless, reason: "not_in_garage")
  check(nothing.tests == 0, "a vehicle that can only be forbidden cars is never offered")
}
