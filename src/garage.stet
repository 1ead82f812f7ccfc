// The vehicles that an engineer has, and the cars that each can be set up as.
import bitset { BitSet }
import ./plan { Catalog, Invalid, Name, Named, Option, Plan, is_called, max_options }

const max_vehicles = 5_000

// The vehicles as they're submitted. Each has lists for the categories in which it's limited.
pub type Listing = Map<Name, Catalog>

pub data Vehicle { name: Name?, options: BitSet }

// Vehicles are numbered in the order that they were listed.
pub type Garage { pub readonly vehicles: List<Vehicle>, pub readonly is_listed: Bool }
  // A call without a garage has one nameless vehicle, which can be any car.
  claim @is_listed
    or (@vehicles is [only]
      and only.name is none
      and every option: Option { only.options.has(option) })

pub spec fn is_within(car: [Option], options: BitSet) -> Bool {
  every option in car { options.has(option) }
}

pub spec fn Garage.can_be(self, vehicle: Int, car: [Option]) -> Bool {
  0 <= vehicle < @vehicles.size and is_within(car, @vehicles[vehicle].options)
}

// A category that's left out allows all its options.
pub spec fn may_take(lists: Catalog, category: Name, name: Name) -> Bool {
  if lists.get(category) is some(names) { names.has(name) } else { true }
}

spec fn has_lists(options: BitSet, plan: Plan, lists: Catalog) -> Bool {
  every option: Int {
    options.has(option)
      == (plan.options.get(option) is some(info)
        and may_take(lists, plan.categories[info.category].name, info.name))
  }
}

// The garage has exactly the listed vehicles, in their order.
pub spec fn has_listing(garage: Garage, plan: Plan, listing: Listing?) -> Bool {
  listed = listing else return not garage.is_listed
  garage.is_listed
    and garage.vehicles.size == listed.size
    and every at, entry in listed.entry_list() {
      garage.vehicles[at].name == entry.key
        and has_lists(garage.vehicles[at].options, plan, entry.value)
    }
}

// In the caller's own terms: the named vehicle was listed, and may take each of the car's options.
pub spec fn is_listed_for(listing: Listing?, vehicle: Name?, car: Named) -> Bool {
  listed = listing else return vehicle is none
  vehicle is some(key)
    and listed.get(key) is some(lists)
    and every category, name in car { may_take(lists, category, name) }
}

// What README.md asks of a vehicle's list for one category.
spec fn is_list(plan: Plan, category: Name, names: [Name]) -> Bool {
  names.size > 0 and names.all_distinct(name => name) and every name in names {
    any option: Option { is_called(plan, option, category, name) }
  }
}

spec fn are_lists(plan: Plan, lists: Catalog) -> Bool {
  every category, names in lists { is_list(plan, category, names) }
}

pub fn Garage.unlisted() -> Garage {
  claim not result.is_listed

  Garage { vehicles: [Vehicle { name: none, options: every_option() }], is_listed: false }
}

pub fn every_option() -> BitSet {
  claim every option: Option { result.has(option) }

  BitSet().complement(max_options)
}

pub fn Garage.new(plan: Plan, listing: Listing?) -> Garage {
  // A garage is accepted just when it makes sense, and nothing in it is lost or added.
  claim succeeds
    == if listing is some(listed) {
      listed.size <= 5_000 and every _, lists in listed { are_lists(plan, lists) }
    } else {
      true
    }

  claim if succeeds { has_listing(result, plan, listing) }

  listed = listing else return Garage.unlisted()
  if listed.size > max_vehicles {
    fail Invalid { message: "there are more than {max_vehicles} vehicles" }
  }

  Garage { vehicles: listed.map((name, lists) => Vehicle(plan, name, lists)), is_listed: true }
}

// Returns the vehicle of that name, which has to be able to be the car.
pub fn Garage.find_vehicle(self, name: Name?, car: [Option]) -> Size {
  claim succeeds == any vehicle: Size { @can_be(vehicle, car) and @vehicles[vehicle].name == name }
  claim if succeeds { @can_be(result, car) and @vehicles[result].name == name }

  @vehicles.find_where(vehicle => {
    vehicle.name == name and car.all(option => vehicle.options.has(option))
  }) else fail Invalid { message: @why_not(name) }
}

fn Garage.why_not(self, name: Name?) -> Text {
  if not @is_listed { return "this call has no garage" }
  given = name else return "the car needs a vehicle"
  if @vehicles.any(vehicle => vehicle.name == name) {
    "vehicle {given} can't be this car"
  } else {
    "there is no vehicle {given}"
  }
}

fn Vehicle.new(plan: Plan, name: Name, lists: Catalog) -> Vehicle {
  claim succeeds == are_lists(plan, lists)
  claim if succeeds {
    result.name == name and has_lists(result.options, plan, lists)
  }

  for category, names in lists {
    check_list(plan, category, names) catch Invalid(e) {
      fail Invalid { message: "vehicle {name}: {e.message}" }
    }
  }

  var options = BitSet()
  for option, info in plan.options {
    names = lists.get(plan.categories[info.category].name)
    if names?.has(info.name) != false { options.add(option) }
  }

  Vehicle { name, options }
}

fn check_list(plan: Plan, category: Name, names: [Name]) {
  claim succeeds == is_list(plan, category, names)

  if names.is_empty() { fail Invalid { message: "{category} has no options" } }
  for at, name in names {
    _ = plan.find_option(category, name)
    if names[..at].has(name) { fail Invalid { message: "{category} lists {name} twice" } }
  }
}
