// A plan in the form that the searches use, less what the caller has said that it lacks.
import bitset { BitSet }
import ./garage { is_within }
import ./plan { Car, Option, Pair, Plan, Shortage, is_permitted, max_options, needs, wants }

// Which options can go in a car together.
pub type Space {
  pub readonly spans: List<Span>,       // for each category, its options' numbers
  pub readonly categories: List<Size>,  // for each option, its category
  // for each option, those in other categories that can go with it
  pub readonly partners: List<BitSet>,
  pub readonly avoided: BitSet = BitSet(),  // options that a search tries last, however they rank
}
  claim @partners.size == @categories.size
    and every category in @categories { category < @spans.size }
  claim every at, span in @spans {
    every option: Int { span.has(option) == (@categories.get(option) == at) }
  }

  claim every a: Int {
    every b: Int {
      if joins(@partners, a, b) { joins(@partners, b, a) and @categories[a] != @categories[b] }
    }
  }

pub data Span { from: Size, to: Size }

pub fn Span.has(self, option: Int) -> Bool { @from <= option < @to }

pub spec fn joins(partners: [BitSet], a: Int, b: Int) -> Bool {
  partners.get(a) is some(others) and others.has(b)
}

// The car has an option from each category, and any two of them can go together.
pub spec fn Space.allows(self, car: [Option]) -> Bool {
  car.size == @spans.size
    and (every at, option in car { @categories.get(option) == at })
    and every i, a in car {
      every j, b in car { i == j or joins(@partners, a, b) }
    }
}

pub fn Space.new(plan: Plan) -> Space {
  claim every pair: Pair {
    joins(result.partners, pair.low, pair.high) == wants(plan, pair)
  }

  claim every car: Car { result.allows(car) == is_permitted(plan, car) }

  spans = plan.categories.map(category => {
    Span { from: category.options[0], to: category.options[0] + category.options.size }
  })

  prove every at, span in spans {
    every option: Int {
      if span.has(option) { plan.categories[at].options[option - span.from] == option }
    }
  }

  Space { spans, categories: plan.options.map(info => info.category), partners: partners_in(plan) }
}

fn partners_in(plan: Plan) -> List<BitSet> {
  claim result.size == plan.options.size
  claim every a: Int {
    every b: Int {
      joins(result, a, b) == (is_pair(a, b) and wants(plan, Pair(Option(a), Option(b))))
    }
  }

  var partners = List.filled(plan.options.size, BitSet())
  pairs = plan.wanted_pairs().keys()
  for at, pair in pairs {
    invariant every a: Int {
      every b: Int {
        joins(partners, a, b) == (is_pair(a, b) and pairs[..at].has(Pair(Option(a), Option(b))))
      }
    }

    partners[pair.low].add(pair.high)
    partners[pair.high].add(pair.low)
  }

  partners
}

spec fn is_pair(a: Int, b: Int) -> Bool { 0 <= a < max_options and 0 <= b < max_options and a != b }

pub fn Space.rule_out(edit self, shortage: Shortage) {
  // It keeps every car that can do without.
  claim every car: Car {
    if (old self).allows(car) and not needs(car, shortage) { @allows(car) }
  }

  claim every car: Car {
    if @allows(car) { (old self).allows(car) }
  }

  match shortage {
    :option(option) => for other in @partners[option].list() { @separate(option, other) }
    :pair(pair) => @separate(pair.low, pair.high)
  }
}

pub fn Space.avoid(edit self, options: BitSet) {
  claim every car: Car { @allows(car) == (old self).allows(car) }

  @avoided = options
}

fn Space.separate(edit self, a: Size, b: Size) {
  claim every x: Int {
    every y: Int {
      joins(@partners, x, y)
        == (joins(old @partners, x, y) and (x, y) != (a, b) and (x, y) != (b, a))
    }
  }

  @partners[a].remove(b)
  @partners[b].remove(a)
}

// Returns the category's options that are in `among`, and can go with all of `others`.
pub fn Space.options_that_fit(
  self,
  category: Size,
  others: [Option],
  among: BitSet,
) -> List<Option> {
  Span { from, to } = @spans[category]
  List
    .filled_by(to - from, i => Option(from + i))
    .filter(option => among.has(option) and others.all(other => @partners[option].has(other)))
}

pub fn Space.has_car(self, car: Car) -> Bool {
  claim result == @allows(car)

  if car.size != @spans.size { return false }
  for at, option in car {
    if @categories.get(option) != at { return false }
    if not car[..at].all(other => @partners[option].has(other)) { return false }
  }

  true
}

// If the options leave no choice in any category, this returns the one car that they might make.
pub fn Space.only_car(self, options: BitSet) -> Car? {
  claim every car: Car {
    if @allows(car) and is_within(car, options) {
      if result is some(only) { only == car } else { not has_only(car, options) }
    }
  }

  claim if result is some(only) {
    is_within(only, options) and every option: Option {
      if option < @partners.size and options.has(option) { only.has(option) }
    }
  }

  var only = List<Option>()
  for at, span in @spans {
    invariant only.size == at and is_within(only, options)
    invariant every other, category in @categories {
      if category < at and options.has(other) { only[category] == other }
    }

    prove every car: Car {
      if @allows(car) and is_within(car, options) { span.has(car[at]) and options.has(car[at]) }
    }

    option = try options.first_from(span.from)
    if options.first_from(option + 1) is some(next) and next < span.to { return none }

    only.push(Option(option))
  }

  only
}

pub spec fn has_only(car: [Option], options: BitSet) -> Bool {
  every option: Int {
    if options.has(option) {
      any each in car { each == option }
    }
  }
}

// Returns the candidates that can go with the option.
pub fn Space.narrow(self, take candidates: BitSet, option: Option) -> BitSet {
  claim every other: Int {
    result.has(other) == ((old candidates).has(other) and joins(@partners, option, other))
  }

  candidates.retain_all(@partners[option])
  candidates
}
