import json
import ./helpers { garage_of, plan_of }

fn entry(car: Str, vehicle: Name? = none) -> Entry {
  :readable(NamedTest { car: json.decode<Named>(car), vehicle })
}

// The plan's categories are c0, with options 0 and 1, and c1, with options 2 to 4. If there's a
// garage, v0 can only have option 0, and v1 can be any car.
fn find(entries: [Entry], has_garage: Bool = false) -> List<Test> {
  plan = plan_of([2, 3], forbidden: [(1, 2)])
  find_tests(plan, if has_garage { garage_of(plan, [[0], []]) } else { Garage.unlisted() }, entries)
}

fn objection(entries: [Entry], has_garage: Bool = false) -> Text {
  _ = find(entries, has_garage) catch Invalid(e) { return e.message }
  "none"
}

test "entries keep their order and vehicles, and a car's categories may come in any order" {
  expect find([entry(`{"c1":"4","c0":"1"}`), entry(`{"c0":"0","c1":"2"}`)])
    == [Test { car: [1, 4], vehicle: 0 }, Test { car: [0, 2], vehicle: 0 }]
  expect find([entry(`{"c0":"0","c1":"2"}`, "v1")], has_garage: true)
    == [Test { car: [0, 2], vehicle: 1 }]
}

test "a car needs one of the plan's options from each category, and no forbidden pairing" {
  expect objection([entry(`{"c0":"0"}`)]) == "tested entry 1: the car has no c1"
  expect objection([entry(`{"c0":"2","c1":"2"}`)]) == "tested entry 1: c0 has no option 2"
  expect objection([entry(`{"c0":"0","c1":"2","color":"red"}`)])
    == "tested entry 1: there is no category color"
  expect objection([entry(`{"c0":"1","c1":"2"}`)])
    == "tested entry 1: the car has a forbidden pairing"
}

test "an entry names a vehicle that can be its car, just when there's a garage" {
  car = `{"c0":"1","c1":"3"}`
  expect objection([entry(car, "v1")]) == "tested entry 1: this call has no garage"
  expect objection([entry(car)], has_garage: true) == "tested entry 1: the car needs a vehicle"
  expect objection([entry(car, "v9")], has_garage: true) == "tested entry 1: there is no vehicle v9"
  expect objection([entry(car, "v0")], has_garage: true)
    == "tested entry 1: vehicle v0 can't be this car"
}

test "the error points to the first bad entry, whether or not it could be read" {
  good = entry(`{"c0":"0","c1":"2"}`)
  bad = entry(`{"c0":"0"}`)
  unreadable = Entry.unreadable(Invalid { message: "it's garbled" })
  expect objection([good, good, bad, unreadable]) == "tested entry 3: the car has no c1"
  expect objection([good, unreadable, bad]) == "tested entry 2: it's garbled"
}
