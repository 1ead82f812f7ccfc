// The cars that an engineer has already tested, and brings to a call.
import json { Json }
import ./garage { Garage }
import ./plan { Car, Invalid, Name, Named, Pair, Plan, are_called, contains, is_permitted }

// An entry of `tested` as it's submitted. One whose JSON can't be read waits its turn to be
// rejected, since the error has to point to the first bad entry.
pub type Entry = readable(NamedTest) | unreadable(Invalid)

pub data NamedTest { car: Named, vehicle: Name? = none }
pub NamedTest is Json { null_is_none = false }

pub data Test { car: Car, vehicle: Size }

// The plan permits the car, and the vehicle can be it.
pub spec fn fits(test: Test, plan: Plan, garage: Garage) -> Bool {
  is_permitted(plan, test.car) and garage.can_be(test.vehicle, test.car)
}

spec fn stands_for(test: Test, entry: Entry, plan: Plan, garage: Garage) -> Bool {
  entry is :readable(named)
    and fits(test, plan, garage)
    and are_called(plan, test.car, named.car)
    and garage.vehicles[test.vehicle].name == named.vehicle
}

// These are exactly the entries' cars and vehicles, in their order.
pub spec fn has_entries(tests: [Test], entries: [Entry], plan: Plan, garage: Garage) -> Bool {
  tests.size == entries.size
    and every at, test in tests { stands_for(test, entries[at], plan, garage) }
}

// In the caller's own terms: the entry's car has each of the pair's options.
pub spec fn has_pair(entry: Entry, pair: Named) -> Bool {
  entry is :readable(named) and every category, name in pair { named.car.get(category) == name }
}

pub proof fn finds_the_named_pair(plan: Plan, car: Car, entry: Entry, pair: Pair, named: Named) {
  require entry is :readable(test) and are_called(plan, car, test.car)
  require are_called(plan, [pair.low, pair.high], named), has_pair(entry, named)

  about are_called(plan, [pair.low, pair.high], named),
    has_pair(entry, named),
    is_permitted(plan, car)
  claim contains(car, pair)
}

pub fn find_tests(plan: Plan, garage: Garage, entries: [Entry]) -> List<Test> {
  // The list is accepted just when each entry makes sense, and nothing in it is lost or added.
  claim succeeds == every entry in entries {
    any test: Test { stands_for(test, entry, plan, garage) }
  }

  claim if succeeds { has_entries(result, entries, plan, garage) }

  var tests = List<Test>()
  for at, entry in entries {
    test = Test(plan, garage, entry) catch Invalid(e) {
      fail Invalid { message: "tested entry {at + 1}: {e.message}" }
    }

    tests.push(test)
  }

  tests
}

fn Test.new(plan: Plan, garage: Garage, entry: Entry) -> Test {
  claim succeeds == any test: Test { stands_for(test, entry, plan, garage) }
  claim if succeeds { stands_for(result, entry, plan, garage) }

  match entry {
    :readable(named) => {
      car = plan.find_car(named.car)
      Test { car, vehicle: garage.find_vehicle(named.vehicle, car) }
    }
    :unreadable(problem) => fail problem
  }
}
