// Finds a whole car around a pair of options, or shows that there is none, by backtracking. That
// problem is NP-complete, so each search has a budget of dead ends.
import bitset { BitSet }
import ./garage { every_option, is_within }
import ./plan {
  Car, Option, Pair, Plan, Shortage, contains, is_permitted, max_options, needs, wants,
}

// Which options can go in a car together.
pub type Space {
  spans: List<Span>,       // for each category, its options' numbers
  categories: List<Size>,  // for each option, its category
  // for each option, those in other categories that can go with it
  pub readonly partners: List<BitSet>,
  avoided: BitSet = BitSet(),  // options that a search tries last, however they rank
}
  claim @partners.size == @categories.size
    and every category in @categories { category < @spans.size }
  claim every at, span in @spans {
    every option: Int { span.has(option) == (@categories.get(option) == at) }
  }

  claim every a: Int {
    every b: Int {
      if joins(@partners, a, b) { joins(@partners, b, a) and @categories[a] != @categories[b] }
    }
  }

data Span { from: Size, to: Size }

pub spec fn joins(partners: [BitSet], a: Int, b: Int) -> Bool {
  partners.get(a) is some(others) and others.has(b)
}

// The car has an option from each category, and any two of them can go together.
pub spec fn Space.allows(self, car: [Option]) -> Bool {
  car.size == @spans.size
    and (every at, option in car { @categories.get(option) == at })
    and every i, a in car {
      every j, b in car { i == j or joins(@partners, a, b) }
    }
}

pub fn Space.new(plan: Plan) -> Space {
  claim every pair: Pair {
    joins(result.partners, pair.low, pair.high) == wants(plan, pair)
  }

  claim every car: Car { result.allows(car) == is_permitted(plan, car) }

  spans = plan.categories.map(category => {
    Span { from: category.options[0], to: category.options[0] + category.options.size }
  })

  prove every at, span in spans {
    every option: Int {
      if span.has(option) { plan.categories[at].options[option - span.from] == option }
    }
  }

  Space { spans, categories: plan.options.map(info => info.category), partners: partners_in(plan) }
}

fn partners_in(plan: Plan) -> List<BitSet> {
  claim result.size == plan.options.size
  claim every a: Int {
    every b: Int {
      joins(result, a, b) == (is_pair(a, b) and wants(plan, Pair(Option(a), Option(b))))
    }
  }

  var partners = List.filled(plan.options.size, BitSet())
  pairs = plan.wanted_pairs().keys()
  for at, pair in pairs {
    invariant every a: Int {
      every b: Int {
        joins(partners, a, b) == (is_pair(a, b) and pairs[..at].has(Pair(Option(a), Option(b))))
      }
    }

    partners[pair.low].add(pair.high)
    partners[pair.high].add(pair.low)
  }

  partners
}

spec fn is_pair(a: Int, b: Int) -> Bool { 0 <= a < max_options and 0 <= b < max_options and a != b }

pub fn Space.rule_out(edit self, shortage: Shortage) {
  // It keeps every car that can do without.
  claim every car: Car {
    if (old self).allows(car) and not needs(car, shortage) { @allows(car) }
  }

  claim every car: Car {
    if @allows(car) { (old self).allows(car) }
  }

  match shortage {
    :option(option) => for other in @partners[option].list() { @separate(option, other) }
    :pair(pair) => @separate(pair.low, pair.high)
  }
}

pub fn Space.avoid(edit self, options: BitSet) {
  claim every car: Car { @allows(car) == (old self).allows(car) }

  @avoided = options
}

fn Space.separate(edit self, a: Size, b: Size) {
  claim every x: Int {
    every y: Int {
      joins(@partners, x, y)
        == (joins(old @partners, x, y) and (x, y) != (a, b) and (x, y) != (b, a))
    }
  }

  @partners[a].remove(b)
  @partners[b].remove(a)
}

// Returns the category's options that are in `among`, and can go with all of `others`.
pub fn Space.options_that_fit(
  self,
  category: Size,
  others: [Option],
  among: BitSet,
) -> List<Option> {
  Span { from, to } = @spans[category]
  List
    .filled_by(to - from, i => Option(from + i))
    .filter(option => among.has(option) and others.all(other => @partners[option].has(other)))
}

pub fn Space.has_car(self, car: Car) -> Bool {
  claim result == @allows(car)

  if car.size != @spans.size { return false }
  for at, option in car {
    if @categories.get(option) != at { return false }
    if not car[..at].all(other => @partners[option].has(other)) { return false }
  }

  true
}

// If the options leave no choice in any category, this returns the one car that they might make.
pub fn Space.only_car(self, options: BitSet) -> Car? {
  claim every car: Car {
    if @allows(car) and is_within(car, options) {
      if result is some(only) { only == car } else { not has_only(car, options) }
    }
  }

  claim if result is some(only) {
    is_within(only, options) and every option: Option {
      if option < @partners.size and options.has(option) { only.has(option) }
    }
  }

  var only = List<Option>()
  for at, span in @spans {
    invariant only.size == at and is_within(only, options)
    invariant every other, category in @categories {
      if category < at and options.has(other) { only[category] == other }
    }

    prove every car: Car {
      if @allows(car) and is_within(car, options) { span.has(car[at]) and options.has(car[at]) }
    }

    option = try options.first_from(span.from)
    if options.first_from(option + 1) is some(next) and next < span.to { return none }

    only.push(Option(option))
  }

  only
}

pub spec fn has_only(car: [Option], options: BitSet) -> Bool {
  every option: Int {
    if options.has(option) {
      any each in car { each == option }
    }
  }
}

// Drops each option that can't go with any of those that are left in some other category.
pub fn Space.prune(self, edit options: BitSet) {
  claim (old options).has_all(options)
  claim every car: Car {
    if @allows(car) and is_within(car, old options) { is_within(car, options) }
  }

  loop {
    before = options.count()
    for category in 0..@spans.size { options.retain_all(@supported_by(category, options)) }

    if options.count() == before { return }
  }
}

// Returns those of the options that are in the category, and all that can go with one of them.
fn Space.supported_by(self, category: Size, options: BitSet) -> BitSet {
  claim every car: Car {
    if @allows(car) and is_within(car, options) { is_within(car, result) }
  }

  span = @spans[category]
  var supported = BitSet()
  for option in span.from..span.to {
    invariant every car: Car {
      if @allows(car) and is_within(car, options) and car[category] < option {
        is_within(car, supported)
      }
    }

    if options.has(option) {
      supported.add(option)
      supported.add_all(@partners[option])
    }
  }

  supported
}

pub type Outcome = found(Car) | no_car | undecided

// A car that's found is a right one, and `no_car` is true. Giving up promises nothing.
pub spec fn is_answer(
  outcome: Outcome,
  space: Space,
  pair: Pair,
  refused: Set<Car>,
  among: BitSet,
) -> Bool {
  match outcome {
    :found(car) => is_solution(car, space, pair, refused) and is_within(car, among)
    :no_car => every car: Car {
      not (is_solution(car, space, pair, refused) and is_within(car, among))
    }
    :undecided => true
  }
}

pub spec fn is_solution(car: Car, space: Space, pair: Pair, refused: Set<Car>) -> Bool {
  space.allows(car) and contains(car, pair) and not refused.has(car)
}

// How many dead ends a search may meet before it starts afresh.
const trial_dead_ends = 32

// Dead ends point to a clash if they come from at most this many categories.
const max_clash_size = 8

// Looks for a car that has the pair, takes all its options from `among` and isn't in `refused`.
// Each dead end uses up one of `budget`. It first tries the options that `rank` puts highest, given
// those chosen so far. It also gives up, even with budget left, if it comes to more than
// `max_skips` refused cars.
pub fn Space.find_car(
  self,
  pair: Pair,
  refused: Set<Car>,
  edit budget: Int,
  rank: fn([Option], Option) -> F64,
  max_skips: Int = Int.max_value(),
  among: BitSet = every_option(),
) -> Outcome {
  claim is_answer(result, self, pair, refused, among)

  if not among.has(pair.low) or not among.has(pair.high) { return :no_car }
  if not @partners[pair.low].has(pair.high) { return :no_car }

  // Backtracking finds a clash again for each unrelated choice that came before it. A fresh start
  // begins with the categories that were to blame, and finds it just once.
  var blame = List.filled(@spans.size, 0), trial = min(trial_dead_ends, budget)
  budget -= trial
  outcome = @backtrack(pair, refused, edit trial, edit blame, rank, max_skips, among)
  budget += trial
  if outcome is not :undecided or trial > 0 { return outcome }  // It wasn't stopped by dead ends.

  pruned = @choose_and_prune(pair, refused, rank, among)
  if pruned is not :undecided { return pruned }

  // If the plan is tangled all over, so small a sample would only mislead the fresh start.
  if blame.count(dead_ends => dead_ends > 0) > max_clash_size {
    blame = List.filled(@spans.size, 0)
  }

  @backtrack(pair, refused, edit budget, edit blame, rank, max_skips, among)
}

// Prunes after each choice, and never takes one back. That's slower than backtracking in an easy
// plan, but it follows each choice along any chain of pairings. If those link the categories with
// no loop, each option that survives pruning is in a car, so only a refused car can leave it
// undecided.
fn Space.choose_and_prune(
  self,
  pair: Pair,
  refused: Set<Car>,
  rank: fn([Option], Option) -> F64,
  among: BitSet,
) -> Outcome {
  proved require joins(@partners, pair.low, pair.high)
  proved require among.has(pair.low) and among.has(pair.high)
  claim is_answer(result, self, pair, refused, among)

  var options = copy among, chosen: List<Option> = [pair.low, pair.high]
  @settle_on(pair.low, edit options)
  @settle_on(pair.high, edit options)
  @prune(edit options)
  if not options.has(pair.low) { return :no_car }

  for choice in @choices_beside(pair) {
    invariant contains(chosen, pair) and is_within(chosen, among) and among.has_all(options)

    (_, option) =
      choice.ranked(options, @avoided, each => rank(chosen, each)).first() else return :undecided
    chosen.push(option)
    if choice.count(options) > 1 {
      @settle_on(option, edit options)
      @prune(edit options)
    }
  }

  car = chosen.sorted()
  if @has_car(car) and not refused.has(car) { :found(car) } else { :undecided }
}

// Keeps just the option, and those that can go with it.
fn Space.settle_on(self, option: Option, edit options: BitSet) {
  options.retain_all(@partners[option])
  options.add(option)
}

fn Space.backtrack(
  self,
  pair: Pair,
  refused: Set<Car>,
  edit budget: Int,
  edit blame: List<Int>,
  rank: fn([Option], Option) -> F64,
  max_skips: Int,
  among: BitSet,
) -> Outcome {
  proved require joins(@partners, pair.low, pair.high)
  proved require among.has(pair.low) and among.has(pair.high)
  claim is_answer(result, self, pair, refused, among)

  var car = List.filled(@spans.size, pair.low)
  car[@categories[pair.high]] = pair.high
  var search = Search {
    space: self,
    among,
    refused,
    budget,
    skips_left: max_skips,
    blame,
    chosen: [pair.low, pair.high],
    car,
    remaining: @choices_beside(pair),
  }

  // The pair's lower option is already chosen.
  prove not is_open(search.remaining, @categories[pair.low])
    and search.car[@categories[pair.low]] == pair.low

  // So is the higher one.
  prove not is_open(search.remaining, @categories[pair.high])
    and search.car[@categories[pair.high]] == pair.high
  outcome = search.complete(@narrow(@narrow(among, pair.low), pair.high), rank)
  budget = search.budget
  blame = search.blame
  outcome
}

// Returns true if a short search shows that the options make no car at all.
pub fn Space.has_no_car(self, among: BitSet) -> Bool {
  claim if result {
    every car: Car { not can_build(self, among, car) }
  }

  refused = Set<Car>()
  var search = Search {
    space: self,
    among,
    refused,
    budget: trial_dead_ends,
    skips_left: 0,
    blame: List.filled(@spans.size, 0),
    chosen: [],
    car: List.filled(@spans.size, Option(0)),
    remaining: List.filled_by(@spans.size, at => Choice { category: at, span: @spans[at] }),
  }

  search.complete(among, (_, _) => 0.0) is :no_car
}

fn Space.choices_beside(self, pair: Pair) -> List<Choice> {
  claim are_choices(self, result)
  claim every at, span in @spans {
    is_open(result, at) == not (span.has(pair.low) or span.has(pair.high))
  }

  var choices = List<Choice>()
  for category, span in @spans {
    if not span.has(pair.low) and not span.has(pair.high) {
      choices.push(Choice { category, span })
    }
  }

  choices
}

fn Span.has(self, option: Int) -> Bool { @from <= option < @to }

// Returns the candidates that can go with the option.
fn Space.narrow(self, take candidates: BitSet, option: Option) -> BitSet {
  claim every other: Int {
    result.has(other) == ((old candidates).has(other) and joins(@partners, option, other))
  }

  candidates.retain_all(@partners[option])
  candidates
}

// A category to choose from.
data Choice { category: Size, span: Span }

type Search {
  space: read Space,
  among: read BitSet,
  refused: read Set<Car>,
  budget: Int,
  skips_left: Int,       // how many more refused cars it may pass
  blame: List<Int>,      // for each category, how many dead ends it has had a part in
  chosen: List<Option>,  // in the order that they were chosen
  car: Car,              // the same by category, with any option at all in a category that remains
  remaining: List<Choice>,
}

spec fn is_open(remaining: [Choice], category: Int) -> Bool {
  any choice in remaining { choice.category == category }
}

spec fn are_choices(space: Space, remaining: [Choice]) -> Bool {
  remaining.all_distinct(choice => choice.category)
    and every choice in remaining { space.spans.get(choice.category) == choice.span }
}

spec fn can_build(space: Space, among: BitSet, car: [Option]) -> Bool {
  space.allows(car) and is_within(car, among)
}

// The other car has all the options that are chosen.
spec fn agrees(car: [Option], remaining: [Choice], other: [Option]) -> Bool {
  other.size == car.size
    and every at, option in car { is_open(remaining, at) or other[at] == option }
}

// The chosen options are from `among` and can go together, and `candidates` has just those of
// `among` that can go with them all.
spec fn is_on_track(
  space: Space,
  among: BitSet,
  car: [Option],
  remaining: [Choice],
  candidates: BitSet,
) -> Bool {
  car.size == space.spans.size
    and are_choices(space, remaining)
    and (every at, option in car { is_open(remaining, at) or space.categories.get(option) == at })
    and (every at, option in car { is_open(remaining, at) or among.has(option) })
    and (every i, a in car {
      every j, b in car {
        i == j or is_open(remaining, i) or is_open(remaining, j) or joins(space.partners, a, b)
      }
    })
    and every other: Int {
      candidates.has(other)
        == (among.has(other) and every at, option in car {
          is_open(remaining, at) or joins(space.partners, option, other)
        })
    }
}

// allow(may-not-terminate): each level takes one category from `remaining`, which has at most 62.
fn Search.complete(edit self, candidates: BitSet, rank: fn([Option], Option) -> F64) -> Outcome {
  proved require is_on_track(@space, @among, @car, @remaining, candidates)
  claim identical(@space, old @space)
    and identical(@among, old @among)
    and identical(@refused, old @refused)
  claim if result is :found(car) {
    can_build(@space, @among, car)
      and agrees(old @car, old @remaining, car)
      and not @refused.has(car)
  }

  claim if result is :no_car {
    every car: Car {
      if can_build(@space, @among, car) and agrees(old @car, old @remaining, car) {
        @refused.has(car)
      }
    }
  }

  // It has then taken back all its own choices.
  claim if result is :no_car {
    agrees(old @car, old @remaining, @car)
      and are_choices(@space, @remaining)
      and every category: Int {
        is_open(@remaining, category) == is_open(old @remaining, category)
      }
  }

  at = @tightest_choice(candidates) else {
    if not @refused.has(@car) { return :found(@car) }
    if @skips_left == 0 { return :undecided }
    @skips_left -= 1
    return :no_car
  }

  proof has_a_candidate(@space, @among, @car, @remaining, candidates, @remaining[at])
  choice = @remaining.swap_remove(at)
  category = choice.category
  ranked = choice.ranked(candidates, @space.avoided, option => rank(@chosen, option))
  for tried, (_, option) in ranked {
    invariant identical(@space, old @space)
      and identical(@among, old @among)
      and identical(@refused, old @refused)
    invariant agrees(old @car, old @remaining, @car) and are_choices(@space, @remaining)
    invariant every other: Int {
      is_open(@remaining, other) == (is_open(old @remaining, other) and other != category)
    }

    invariant every car: Car {
      if can_build(@space, @among, car)
          and agrees(old @car, old @remaining, car)
          and ranked[..tried].any(each => each.1 == car[category]) {
        @refused.has(car)
      }
    }

    narrowed = @space.narrow(copy candidates, option)
    @car[category] = option
    prove is_on_track(@space, @among, @car, @remaining, narrowed)
    prove every car: Car {
      if agrees(old @car, old @remaining, car) and car[category] == option {
        agrees(@car, @remaining, car)
      }
    }

    if @remaining.find_where(other => other.is_emptied(narrowed)) is some(emptied) {
      if @budget == 0 { return :undecided }
      proof has_a_candidate(@space, @among, @car, @remaining, narrowed, @remaining[emptied])
      prove every car: Car {
        not (can_build(@space, @among, car) and agrees(@car, @remaining, car))
      }

      @budget -= 1
      @blame[category] += 1
      @blame[@remaining[emptied].category] += 1
      continue
    }

    @chosen.push(option)
    outcome = @complete(narrowed, rank)
    if outcome is not :no_car { return outcome }
    _ = @chosen.pop()
  }

  prove every car: Car {
    if can_build(@space, @among, car) and agrees(old @car, old @remaining, car) {
      ranked.any(each => each.1 == car[category])
    }
  }

  @remaining.push(choice)
  :no_car
}

// Returns the category's candidates with their ranks, highest first.
fn Choice.ranked(
  self,
  candidates: BitSet,
  avoided: BitSet,
  rank: fn(Option) -> F64,
) -> List<(F64, Option)> {
  claim every option: Option {
    result.any(each => each.1 == option) == (@span.has(option) and candidates.has(option))
  }

  var ranked = List<(F64, Option)>()
  for number in @span.from..@span.to {
    if not candidates.has(number) { continue }
    score = if avoided.has(number) { -F64.infinity() } else { rank(Option(number)) }
    ranked.push((score, Option(number)))
  }

  ranked.sort_by(((score, _)) => -score)
  ranked
}

fn Choice.is_emptied(self, candidates: BitSet) -> Bool {
  claim if result {
    every option: Int { not (@span.has(option) and candidates.has(option)) }
  }

  not (candidates.first_from(@span.from) is some(first) and first < @span.to)
}

// Prefers a category that has few candidates and many dead ends. Without the dead ends, a clash
// between two categories would be found again for each combination of the unrelated ones.
fn Search.tightest_choice(self, candidates: BitSet) -> Int? {
  @remaining.find_min_by(choice => F64(choice.count(candidates)) / F64(1 + @blame[choice.category]))
}

fn Choice.count(self, candidates: BitSet) -> Int { candidates.count_in(@span.from, @span.to) }

// Any car that completes this one takes a candidate from each category that remains.
proof fn has_a_candidate(
  space: Space,
  among: BitSet,
  car: [Option],
  remaining: [Choice],
  candidates: BitSet,
  choice: Choice,
) {
  require is_on_track(space, among, car, remaining, candidates), remaining.has(choice)
  claim every other: Car {
    if can_build(space, among, other) and agrees(car, remaining, other) {
      choice.span.has(other[choice.category]) and candidates.has(other[choice.category])
    }
  }
}
