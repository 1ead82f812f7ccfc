// What an engineer submits: the options in each category, and the pairings that are forbidden.

pub const max_categories = 64
pub const max_options = 512  // in all categories together

pub type Name = Text where 1 <= it.size <= 100

// Options by name, such as {"engine": "diesel", "region": "EU"}.
pub type Named = Map<Name, Name>

// Options are numbered in the order that they were submitted, across all the categories.
pub type Option = u16 where it < max_options

pub data Pair { low: Option, high: Option } where low < high

pub fn Pair.new(a: Option, b: Option) -> Pair {
  require a != b

  Pair { low: min(a, b), high: max(a, b) }
}

pub data Category { name: Name, options: List<Option> }
pub data OptionInfo { name: Name, category: Size }

pub type Plan {
  pub readonly categories: List<Category> = [],
  pub readonly options: List<OptionInfo> = [],
  pub readonly forbidden: Set<Pair> = Set(),
}
  claim @options.size <= max_options

// Something that the caller sent makes no sense. The message is for that caller.
pub data Invalid { message: Text }

pub fn Plan.new(options: Map<Name, List<Name>>, forbidden: [Named]) -> Plan {
  if not 2 <= options.size <= max_categories {
    fail Invalid { message: "there must be 2 to {max_categories} categories" }
  }

  var plan = Plan {}
  for category, names in options { plan.add_category(category, names) }
  for pairing in forbidden { plan.forbid(pairing) }
  plan
}

fn Plan.add_category(edit self, category: Name, names: [Name]) {
  if names.is_empty() { fail Invalid { message: "{category} has no options" } }

  var numbers = List<Option>()
  for at, name in names {
    if names[..at].has(name) { fail Invalid { message: "{category} lists {name} twice" } }
    number = Option.of(@options.size)
      else fail Invalid { message: "there are more than {max_options} options in all" }
    numbers.push(number)
    @options.push(OptionInfo { name, category: @categories.size })
  }

  @categories.push(Category { name: category, options: numbers })
}

fn Plan.forbid(edit self, pairing: Named) {
  found = @find_options(pairing)
  [a, b] = found else fail Invalid { message: "a forbidden pairing must name two options" }
  @forbidden.add(Pair(a, b))
}

pub fn Plan.find_options(self, named: Named) -> List<Option> {
  named.map((category_name, name) => {
    category = @categories.first_where(each => each.name == category_name)
      else fail Invalid { message: "there is no category {category_name}" }
    category.options.first_where(option => @options[option].name == name)
      else fail Invalid { message: "{category_name} has no option {name}" }
  })
}

pub fn Plan.name_options(self, options: [Option]) -> Named {
  Map.of(options, option => {
    info = @options[option]
    (@categories[info.category].name, info.name)
  })
}

// A pair has to be tested if its options are in different categories, and it isn't forbidden.
pub spec fn wants(plan: Plan, pair: Pair) -> Bool {
  pair.high < plan.options.size
    and plan.options[pair.low].category != plan.options[pair.high].category
    and not plan.forbidden.has(pair)
}

pub fn Plan.wanted_pairs(self) -> Set<Pair> {
  claim every pair: Pair { result.has(pair) == wants(self, pair) }

  var pairs = Set<Pair>()
  for high in 0..@options.size {
    for low in 0..high {
      invariant every pair: Pair {
        pairs.has(pair)
          == (wants(self, pair) and (pair.high < high or (pair.high == high and pair.low < low)))
      }

      pair = Pair { low: Option(low), high: Option(high) }
      if @options[low].category != @options[high].category and not @forbidden.has(pair) {
        pairs.add(pair)
      }
    }
  }

  pairs
}

// One option from each category, in the order of the categories.
pub type Car = List<Option>

pub spec fn contains(car: [Option], pair: Pair) -> Bool { car.has(pair.low) and car.has(pair.high) }

pub fn pairs_in(car: [Option]) -> List<Pair> {
  claim every pair: Pair { result.has(pair) == contains(car, pair) }

  var pairs = List<Pair>()
  for i, low in car {
    for j, high in car {
      invariant every pair: Pair {
        pairs.has(pair)
          == ((car[..i].has(pair.low) and car.has(pair.high))
            or (pair.low == low and car[..j].has(pair.high)))
      }

      if low < high { pairs.push(Pair { low, high }) }
    }
  }

  pairs
}

pub spec fn is_permitted(plan: Plan, car: [Option]) -> Bool {
  car.size == plan.categories.size
    and (every at, option in car {
      option < plan.options.size and plan.options[option].category == at
    })
    and (every pair in plan.forbidden { not contains(car, pair) })
}

pub fn Plan.permits(self, car: [Option]) -> Bool {
  claim result == is_permitted(self, car)

  if car.size != @categories.size { return false }
  for at, option in car {
    if @options.get(option)?.category != at { return false }
  }

  not pairs_in(car).any(pair => @forbidden.has(pair))
}
