import json
import ./helpers { plan_of }

// The plan's categories are c0, with options 0 and 1, and c1, with options 2 to 4.
fn parse(listing: Str) -> Garage { Garage(plan_of([2, 3]), json.decode<Listing>(listing)) }

fn objection(listing: Str) -> Text {
  _ = parse(listing) catch Invalid(e) { return e.message }
  "none"
}

test "a vehicle takes the options on its lists, and all those of a category that's left out" {
  garage = parse(`{"B":{"c1":["4","2"],"c0":["1"]},"A":{"c0":["0"]},"C":{}}`)
  expect garage.vehicles.map(vehicle => vehicle.name else "?") == ["B", "A", "C"]
  expect garage.vehicles.map(vehicle => vehicle.options.list())
    == [[1, 2, 4], [0, 2, 3, 4], [0, 1, 2, 3, 4]]
}

test "an empty garage isn't the same as none" {
  expect parse("\{}").is_listed and parse("\{}").vehicles.is_empty()
  expect not Garage(plan_of([2, 3]), none).is_listed
}

test "a vehicle that makes no sense is rejected by name" {
  expect objection(`{"A":{},"B":{"c0":[]}}`) == "vehicle B: c0 has no options"
  expect objection(`{"A":{"c0":["2"]}}`) == "vehicle A: c0 has no option 2"
  expect objection(`{"A":{"c1":["2","3","2"]}}`) == "vehicle A: c1 lists 2 twice"
  expect objection(`{"A":{"color":["red"]}}`) == "vehicle A: there is no category color"
}

test "a garage may have 5,000 vehicles, and no more" {
  var listing = Listing()
  for i in 0..5_000 { listing[Name("{i}")] = Map() }
  expect Garage(plan_of([2, 3]), listing).vehicles.size == 5_000

  listing["one more"] = Map()
  expect Garage(plan_of([2, 3]), listing) fails Invalid {
    message: "there are more than 5000 vehicles",
  }
}
