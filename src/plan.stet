// What an engineer submits: the options in each category, and the pairings that are forbidden.

pub const max_categories = 64
pub const max_options = 512  // in all categories together

pub type Name = Text where 1 <= it.size <= 100

// Options by name, such as {"engine": "diesel", "region": "EU"}.
pub type Named = Map<Name, Name>

// Options are numbered in the order that they were submitted, across all the categories.
pub type Option = u16 where it < max_options

pub data Pair { low: Option, high: Option } where low < high

pub fn Pair.new(a: Option, b: Option) -> Pair {
  require a != b

  Pair { low: min(a, b), high: max(a, b) }
}

pub data Category { name: Name, options: List<Option> }
pub data OptionInfo { name: Name, category: Size }

pub type Plan {
  pub readonly categories: List<Category> = [],
  pub readonly options: List<OptionInfo> = [],
  pub readonly forbidden: Set<Pair> = Set(),
}
  claim @options.size <= max_options

  // The two lists agree on which options each category has.
  claim every number, info in @options {
    info.category < @categories.size
      and any option in @categories[info.category].options { option == number }
  }

  claim every at, category in @categories {
    every option in category.options { option < @options.size and @options[option].category == at }
  }

  // A category's options have consecutive numbers.
  claim every category in @categories {
    category.options.size > 0
      and every i, option in category.options { option == category.options[0] + i }
  }

  // No two options go by the same names.
  claim @categories.all_distinct(category => category.name)
  claim @options.all_distinct(info => (info.category, info.name))

// Something that the caller sent makes no sense. The message is for that caller.
pub data Invalid { message: Text }

// The options as they're submitted, under their categories' names.
pub type Catalog = Map<Name, List<Name>>

pub spec fn offers(catalog: Catalog, category: Name, name: Name) -> Bool {
  catalog.get(category) is some(names) and names.has(name)
}

pub spec fn is_called(plan: Plan, option: Option, category: Name, name: Name) -> Bool {
  option < plan.options.size
    and plan.categories[plan.options[option].category].name == category
    and plan.options[option].name == name
}

// `named` has the names of these options, and no others.
pub spec fn are_called(plan: Plan, options: [Option], named: Named) -> Bool {
  (every option in options {
    any category, name in named { is_called(plan, option, category, name) }
  })
    and (every category, name in named {
      any option in options { is_called(plan, option, category, name) }
    })
}

// The plan has exactly the catalog's categories and options.
pub spec fn has_catalog(plan: Plan, catalog: Catalog) -> Bool {
  plan.categories.size == catalog.size
    and every at, entry in catalog.entry_list() { has_category(plan, at, entry.key, entry.value) }
}

spec fn has_category(plan: Plan, at: Int, category: Name, names: [Name]) -> Bool {
  0 <= at < plan.categories.size
    and plan.categories[at].name == category
    and plan.categories[at].options.size == names.size
    and every i, option in plan.categories[at].options { plan.options[option].name == names[i] }
}

// The plan forbids exactly these pairings.
pub spec fn has_pairings(plan: Plan, forbidden: [Named]) -> Bool {
  (every pairing in forbidden {
    any pair in plan.forbidden { are_called(plan, [pair.low, pair.high], pairing) }
  })
    and (every pair in plan.forbidden {
      any pairing in forbidden { are_called(plan, [pair.low, pair.high], pairing) }
    })
}

// What README.md asks of a catalog, and of a forbidden pairing.
pub spec fn is_sensible(catalog: Catalog) -> Bool {
  2 <= catalog.size <= 64
    and catalog.entry_list().sum(entry => entry.value.size) <= 512
    and every _, names in catalog { names.size > 0 and names.all_distinct(name => name) }
}

pub spec fn is_pairing(catalog: Catalog, pairing: Named) -> Bool {
  pairing.size == 2 and every category, name in pairing { offers(catalog, category, name) }
}

pub fn Plan.new(catalog: Catalog, forbidden: [Named]) -> Plan {
  // A submission is accepted just when it makes sense, and nothing in it is lost or added.
  claim succeeds
    == (is_sensible(catalog) and every pairing in forbidden { is_pairing(catalog, pairing) })
  claim if succeeds {
    has_catalog(result, catalog) and has_pairings(result, forbidden)
  }

  free = Plan.of_catalog(catalog)
  proof calls_what_is_offered(free, catalog)
  pairs = forbidden.map(pairing => free.find_pair(pairing))
  plan = Plan { ..free, forbidden: Set.of(pairs) }
  prove every at, pair in pairs { are_called(plan, [pair.low, pair.high], forbidden[at]) }
  plan
}

fn Plan.of_catalog(catalog: Catalog) -> Plan {
  claim succeeds == is_sensible(catalog)
  claim if succeeds { has_catalog(result, catalog) and result.forbidden.is_empty() }

  if not 2 <= catalog.size <= max_categories {
    fail Invalid { message: "there must be 2 to {max_categories} categories" }
  }

  var plan = Plan {}
  for at, entry in catalog.entry_list() {
    invariant plan.categories.size == at and plan.forbidden.is_empty()
    invariant plan.options.size == catalog.entry_list()[..at].sum(each => each.value.size)
    invariant every i, each in catalog.entry_list()[..at] {
      has_category(plan, i, each.key, each.value)
    }

    plan.add_category(entry.key, entry.value)
  }

  plan
}

fn Plan.add_category(edit self, category: Name, names: [Name]) {
  proved require every other in @categories { other.name != category }
  claim succeeds
    == (names.size > 0
      and names.all_distinct(name => name)
      and old @options.size + names.size <= max_options)
  claim if succeeds {
    @categories.size == old @categories.size + 1
      and has_category(self, old @categories.size, category, names)
  }

  claim if succeeds { @options.size == old @options.size + names.size }
  claim (old @categories).is_prefix_of(@categories) and (old @options).is_prefix_of(@options)
  claim identical(@forbidden, old @forbidden)

  if names.is_empty() { fail Invalid { message: "{category} has no options" } }

  var numbers = List<Option>()
  for at, name in names {
    if names[..at].has(name) { fail Invalid { message: "{category} lists {name} twice" } }
    number = Option.of(@options.size + at)
      else fail Invalid { message: "there are more than {max_options} options in all" }
    numbers.push(number)
  }

  position = @categories.size
  @options.append(names.map(name => OptionInfo { name, category: position }))
  @categories.push(Category { name: category, options: numbers })
}

fn Plan.find_pair(self, pairing: Named) -> Pair {
  claim succeeds == (pairing.size == 2 and knows(self, pairing))
  claim if succeeds { are_called(self, [result.low, result.high], pairing) }

  found = @find_options(pairing)
  [a, b] = found else fail Invalid { message: "a forbidden pairing must name two options" }
  Pair(a, b)
}

pub spec fn knows(plan: Plan, named: Named) -> Bool {
  every category, name in named {
    any option: Option { is_called(plan, option, category, name) }
  }
}

pub fn Plan.find_options(self, named: Named) -> List<Option> {
  claim succeeds == knows(self, named)
  claim if succeeds {
    result.size == named.size and are_called(self, result, named)
  }

  named.map((category, name) => @find_option(category, name))
}

pub fn Plan.find_option(self, category_name: Name, name: Name) -> Option {
  claim succeeds == any option: Option { is_called(self, option, category_name, name) }
  claim if succeeds { is_called(self, result, category_name, name) }

  category = @categories.first_where(each => each.name == category_name)
    else fail Invalid { message: "there is no category {category_name}" }
  category.options.first_where(option => @options[option].name == name)
    else fail Invalid { message: "{category_name} has no option {name}" }
}

pub fn Plan.name_options(self, options: [Option]) -> Named {
  claim if are_apart(self, options) {
    result.size == options.size and are_called(self, options, result)
  }

  Map.of(options, option => {
    info = @options[option]
    (@categories[info.category].name, info.name)
  })
}

// Each of the options is in a category of its own.
pub spec fn are_apart(plan: Plan, options: [Option]) -> Bool {
  (every option in options { option < plan.options.size })
    and options.all_distinct(option => plan.options[option].category)
}

// A pair has to be tested if its options are in different categories, and it isn't forbidden.
pub spec fn wants(plan: Plan, pair: Pair) -> Bool {
  pair.high < plan.options.size
    and plan.options[pair.low].category != plan.options[pair.high].category
    and not plan.forbidden.has(pair)
}

// Exactly `count` different pairs pass the test.
pub spec fn counts(count: Int, passes: fn(Pair) -> Bool) -> Bool {
  any pairs: Set<Pair> {
    pairs.size == count and every pair: Pair { pairs.has(pair) == passes(pair) }
  }
}

pub fn Plan.wanted_pairs(self) -> Set<Pair> {
  claim every pair: Pair { result.has(pair) == wants(self, pair) }

  var pairs = Set<Pair>()
  for high in 0..@options.size {
    for low in 0..high {
      invariant every pair: Pair {
        pairs.has(pair)
          == (wants(self, pair) and (pair.high < high or (pair.high == high and pair.low < low)))
      }

      pair = Pair { low: Option(low), high: Option(high) }
      if @options[low].category != @options[high].category and not @forbidden.has(pair) {
        pairs.add(pair)
      }
    }
  }

  pairs
}

// One option from each category, in the order of the categories.
pub type Car = List<Option>

pub spec fn contains(car: [Option], pair: Pair) -> Bool { car.has(pair.low) and car.has(pair.high) }

// Something that the caller can't supply in any car.
pub type Shortage = option(Option) | pair(Pair)

pub spec fn needs(car: [Option], shortage: Shortage) -> Bool {
  match shortage {
    :option(option) => car.has(option)
    :pair(pair) => contains(car, pair)
  }
}

pub fn pairs_in(car: [Option]) -> List<Pair> {
  claim every pair: Pair { result.has(pair) == contains(car, pair) }

  var pairs = List<Pair>()
  for i, low in car {
    for j, high in car {
      invariant every pair: Pair {
        pairs.has(pair)
          == ((car[..i].has(pair.low) and car.has(pair.high))
            or (pair.low == low and car[..j].has(pair.high)))
      }

      if low < high { pairs.push(Pair { low, high }) }
    }
  }

  pairs
}

pub spec fn is_permitted(plan: Plan, car: [Option]) -> Bool {
  car.size == plan.categories.size
    and (every at, option in car {
      option < plan.options.size and plan.options[option].category == at
    })
    and (every pair in plan.forbidden { not contains(car, pair) })
}

pub fn Plan.permits(self, car: [Option]) -> Bool {
  claim result == is_permitted(self, car)

  if car.size != @categories.size { return false }
  for at, option in car {
    if @options.get(option)?.category != at { return false }
  }

  not pairs_in(car).any(pair => @forbidden.has(pair))
}

// The categories may be named in any order.
pub fn Plan.find_car(self, named: Named) -> Car {
  claim succeeds == any car: Car { is_permitted(self, car) and are_called(self, car, named) }
  claim if succeeds {
    is_permitted(self, result) and are_called(self, result, named)
  }

  options = @find_options(named)
  car = @arrange(options)
  prove every option in options { car[@options[option].category] == option }
  if not @permits(car) { fail Invalid { message: "the car has a forbidden pairing" } }
  car
}

// Puts the options in the order of their categories.
fn Plan.arrange(self, options: [Option]) -> Car {
  proved require every option in options { option < @options.size }
  claim succeeds == every at in 0..@categories.size {
    any option in options { @options[option].category == at }
  }

  claim if succeeds {
    result.size == @categories.size
      and every at, option in result { options.has(option) and @options[option].category == at }
  }

  List.filled_by(@categories.size, at => {
    options.first_where(option => @options[option].category == at)
      else fail Invalid { message: "the car has no {@categories[at].name}" }
  })
}

// Rule 1 in the caller's own terms, with no numbers: the car has one of the catalog's options from
// each category, and lacks at least one half of each forbidden pairing.
pub spec fn obeys(car: Named, catalog: Catalog, forbidden: [Named]) -> Bool {
  (every category, _ in catalog { car.has(category) })
    and (every category, name in car { offers(catalog, category, name) })
    and (every pairing in forbidden {
      any category, name in pairing { car.get(category) != name }
    })
}

pub proof fn permitted_cars_obey(
  plan: Plan,
  catalog: Catalog,
  forbidden: [Named],
  car: Car,
  named: Named,
) {
  require has_catalog(plan, catalog), has_pairings(plan, forbidden)
  require is_permitted(plan, car), are_called(plan, car, named)

  about are_called(plan, car, named), obeys(named, catalog, forbidden)
  claim obeys(named, catalog, forbidden)

  calls_what_is_offered(plan, catalog)
  prove every category, _ in catalog { named.has(category) }
  prove every category, name in named { offers(catalog, category, name) }
  prove every pairing in forbidden {
    any category, name in pairing { named.get(category) != name }
  }
}

proof fn calls_what_is_offered(plan: Plan, catalog: Catalog) {
  require has_catalog(plan, catalog)
  claim every category: Name {
    every name: Name {
      offers(catalog, category, name)
        == any option: Option { is_called(plan, option, category, name) }
    }
  }
}
