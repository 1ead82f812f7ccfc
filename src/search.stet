// Finds a whole car around a pair of options, or shows that there is none, by backtracking. That
// problem is NP-complete, so each search has a budget of dead ends.
import bitset { BitSet }
import ./garage { every_option, is_within }
import ./plan { Car, Option, Pair, contains }
import ./space { Space, Span, joins }

// Drops each option that can't go with any of those that are left in some other category.
pub fn prune(space: Space, edit options: BitSet) {
  claim (old options).has_all(options)
  claim every car: Car {
    if space.allows(car) and is_within(car, old options) { is_within(car, options) }
  }

  loop {
    before = options.count()
    for category in 0..space.spans.size {
      options.retain_all(supported_by(space, category, options))
    }

    if options.count() == before { return }
  }
}

// Returns those of the options that are in the category, and all that can go with one of them.
fn supported_by(space: Space, category: Size, options: BitSet) -> BitSet {
  claim every car: Car {
    if space.allows(car) and is_within(car, options) { is_within(car, result) }
  }

  span = space.spans[category]
  var supported = BitSet()
  for option in span.from..span.to {
    invariant every car: Car {
      if space.allows(car) and is_within(car, options) and car[category] < option {
        is_within(car, supported)
      }
    }

    if options.has(option) {
      supported.add(option)
      supported.add_all(space.partners[option])
    }
  }

  supported
}

pub type Outcome = found(Car) | no_car | undecided

// A car that's found is a right one, and `no_car` is true. Giving up promises nothing.
pub spec fn is_answer(
  outcome: Outcome,
  space: Space,
  pair: Pair,
  refused: Set<Car>,
  among: BitSet,
) -> Bool {
  match outcome {
    :found(car) => is_solution(car, space, pair, refused) and is_within(car, among)
    :no_car => every car: Car {
      not (is_solution(car, space, pair, refused) and is_within(car, among))
    }
    :undecided => true
  }
}

pub spec fn is_solution(car: Car, space: Space, pair: Pair, refused: Set<Car>) -> Bool {
  space.allows(car) and contains(car, pair) and not refused.has(car)
}

// How many dead ends a search may meet before it starts afresh.
const trial_dead_ends = 32

// Dead ends point to a clash if they come from at most this many categories.
const max_clash_size = 8

// Looks for a car that has the pair, takes all its options from `among` and isn't in `refused`.
// Each dead end uses up one of `budget`. It first tries the options that `rank` puts highest, given
// those chosen so far. It also gives up, even with budget left, if it comes to more than
// `max_skips` refused cars.
pub fn find_car(
  space: Space,
  pair: Pair,
  refused: Set<Car>,
  edit budget: Int,
  rank: fn([Option], Option) -> F64,
  max_skips: Int = Int.max_value(),
  among: BitSet = every_option(),
) -> Outcome {
  claim is_answer(result, space, pair, refused, among)

  if not among.has(pair.low) or not among.has(pair.high) { return :no_car }
  if not space.partners[pair.low].has(pair.high) { return :no_car }

  // Backtracking finds a clash again for each unrelated choice that came before it. A fresh start
  // begins with the categories that were to blame, and finds it just once.
  var blame = List.filled(space.spans.size, 0), trial = min(trial_dead_ends, budget)
  budget -= trial
  outcome = backtrack(space, pair, refused, edit trial, edit blame, rank, max_skips, among)
  budget += trial
  if outcome is not :undecided or trial > 0 { return outcome }  // It wasn't stopped by dead ends.

  pruned = choose_and_prune(space, pair, refused, rank, among)
  if pruned is not :undecided { return pruned }

  // If the plan is tangled all over, so small a sample would only mislead the fresh start.
  if blame.count(dead_ends => dead_ends > 0) > max_clash_size {
    blame = List.filled(space.spans.size, 0)
  }

  backtrack(space, pair, refused, edit budget, edit blame, rank, max_skips, among)
}

// Prunes after each choice, and never takes one back. That's slower than backtracking in an easy
// plan, but it follows each choice along any chain of pairings. If those link the categories with
// no loop, each option that survives pruning is in a car, so only a refused car can leave it
// undecided.
fn choose_and_prune(
  space: Space,
  pair: Pair,
  refused: Set<Car>,
  rank: fn([Option], Option) -> F64,
  among: BitSet,
) -> Outcome {
  proved require joins(space.partners, pair.low, pair.high)
  proved require among.has(pair.low) and among.has(pair.high)
  claim is_answer(result, space, pair, refused, among)

  var options = copy among, chosen: List<Option> = [pair.low, pair.high]
  settle_on(space, pair.low, edit options)
  settle_on(space, pair.high, edit options)
  prune(space, edit options)
  if not options.has(pair.low) { return :no_car }

  for choice in choices_beside(space, pair) {
    invariant contains(chosen, pair) and is_within(chosen, among) and among.has_all(options)

    (_, option) = choice.ranked(options, space.avoided, each => rank(chosen, each)).first()
      else return :undecided
    chosen.push(option)
    if choice.count(options) > 1 {
      settle_on(space, option, edit options)
      prune(space, edit options)
    }
  }

  car = chosen.sorted()
  if space.has_car(car) and not refused.has(car) { :found(car) } else { :undecided }
}

// Keeps just the option, and those that can go with it.
fn settle_on(space: Space, option: Option, edit options: BitSet) {
  options.retain_all(space.partners[option])
  options.add(option)
}

fn backtrack(
  space: Space,
  pair: Pair,
  refused: Set<Car>,
  edit budget: Int,
  edit blame: List<Int>,
  rank: fn([Option], Option) -> F64,
  max_skips: Int,
  among: BitSet,
) -> Outcome {
  proved require joins(space.partners, pair.low, pair.high)
  proved require among.has(pair.low) and among.has(pair.high)
  claim is_answer(result, space, pair, refused, among)

  var car = List.filled(space.spans.size, pair.low)
  car[space.categories[pair.high]] = pair.high
  var search = Search {
    space,
    among,
    refused,
    budget,
    skips_left: max_skips,
    blame,
    chosen: [pair.low, pair.high],
    car,
    remaining: choices_beside(space, pair),
  }

  // The pair's lower option is already chosen.
  prove not is_open(search.remaining, space.categories[pair.low])
    and search.car[space.categories[pair.low]] == pair.low

  // So is the higher one.
  prove not is_open(search.remaining, space.categories[pair.high])
    and search.car[space.categories[pair.high]] == pair.high
  outcome = search.complete(space.narrow(space.narrow(among, pair.low), pair.high), rank)
  budget = search.budget
  blame = search.blame
  outcome
}

// Returns true if a short search shows that the options make no car at all.
pub fn has_no_car(space: Space, among: BitSet) -> Bool {
  claim if result {
    every car: Car { not can_build(space, among, car) }
  }

  refused = Set<Car>()
  var search = Search {
    space,
    among,
    refused,
    budget: trial_dead_ends,
    skips_left: 0,
    blame: List.filled(space.spans.size, 0),
    chosen: [],
    car: List.filled(space.spans.size, Option(0)),
    remaining: List.filled_by(space.spans.size, at => Choice {
      category: at,
      span: space.spans[at],
    }),
  }

  search.complete(among, (_, _) => 0.0) is :no_car
}

fn choices_beside(space: Space, pair: Pair) -> List<Choice> {
  claim are_choices(space, result)
  claim every at, span in space.spans {
    is_open(result, at) == not (span.has(pair.low) or span.has(pair.high))
  }

  var choices = List<Choice>()
  for category, span in space.spans {
    if not span.has(pair.low) and not span.has(pair.high) {
      choices.push(Choice { category, span })
    }
  }

  choices
}

// A category to choose from.
data Choice { category: Size, span: Span }

type Search {
  space: read Space,
  among: read BitSet,
  refused: read Set<Car>,
  budget: Int,
  skips_left: Int,       // how many more refused cars it may pass
  blame: List<Int>,      // for each category, how many dead ends it has had a part in
  chosen: List<Option>,  // in the order that they were chosen
  car: Car,              // the same by category, with any option at all in a category that remains
  remaining: List<Choice>,
}

spec fn is_open(remaining: [Choice], category: Int) -> Bool {
  any choice in remaining { choice.category == category }
}

spec fn are_choices(space: Space, remaining: [Choice]) -> Bool {
  remaining.all_distinct(choice => choice.category)
    and every choice in remaining { space.spans.get(choice.category) == choice.span }
}

spec fn can_build(space: Space, among: BitSet, car: [Option]) -> Bool {
  space.allows(car) and is_within(car, among)
}

// The other car has all the options that are chosen.
spec fn agrees(car: [Option], remaining: [Choice], other: [Option]) -> Bool {
  other.size == car.size
    and every at, option in car { is_open(remaining, at) or other[at] == option }
}

// The chosen options are from `among` and can go together, and `candidates` has just those of
// `among` that can go with them all.
spec fn is_on_track(
  space: Space,
  among: BitSet,
  car: [Option],
  remaining: [Choice],
  candidates: BitSet,
) -> Bool {
  car.size == space.spans.size
    and are_choices(space, remaining)
    and (every at, option in car { is_open(remaining, at) or space.categories.get(option) == at })
    and (every at, option in car { is_open(remaining, at) or among.has(option) })
    and (every i, a in car {
      every j, b in car {
        i == j or is_open(remaining, i) or is_open(remaining, j) or joins(space.partners, a, b)
      }
    })
    and every other: Int {
      candidates.has(other)
        == (among.has(other) and every at, option in car {
          is_open(remaining, at) or joins(space.partners, option, other)
        })
    }
}

// allow(may-not-terminate): each level takes one category from `remaining`, which has at most 62.
fn Search.complete(edit self, candidates: BitSet, rank: fn([Option], Option) -> F64) -> Outcome {
  proved require is_on_track(@space, @among, @car, @remaining, candidates)
  claim identical(@space, old @space)
    and identical(@among, old @among)
    and identical(@refused, old @refused)
  claim if result is :found(car) {
    can_build(@space, @among, car)
      and agrees(old @car, old @remaining, car)
      and not @refused.has(car)
  }

  claim if result is :no_car {
    every car: Car {
      if can_build(@space, @among, car) and agrees(old @car, old @remaining, car) {
        @refused.has(car)
      }
    }
  }

  // It has then taken back all its own choices.
  claim if result is :no_car {
    agrees(old @car, old @remaining, @car)
      and are_choices(@space, @remaining)
      and every category: Int {
        is_open(@remaining, category) == is_open(old @remaining, category)
      }
  }

  at = @tightest_choice(candidates) else {
    if not @refused.has(@car) { return :found(@car) }
    if @skips_left == 0 { return :undecided }
    @skips_left -= 1
    return :no_car
  }

  proof has_a_candidate(@space, @among, @car, @remaining, candidates, @remaining[at])
  choice = @remaining.swap_remove(at)
  category = choice.category
  ranked = choice.ranked(candidates, @space.avoided, option => rank(@chosen, option))
  for tried, (_, option) in ranked {
    invariant identical(@space, old @space)
      and identical(@among, old @among)
      and identical(@refused, old @refused)
    invariant agrees(old @car, old @remaining, @car) and are_choices(@space, @remaining)
    invariant every other: Int {
      is_open(@remaining, other) == (is_open(old @remaining, other) and other != category)
    }

    invariant every car: Car {
      if can_build(@space, @among, car)
          and agrees(old @car, old @remaining, car)
          and ranked[..tried].any(each => each.1 == car[category]) {
        @refused.has(car)
      }
    }

    narrowed = @space.narrow(copy candidates, option)
    @car[category] = option
    prove is_on_track(@space, @among, @car, @remaining, narrowed)
    prove every car: Car {
      if agrees(old @car, old @remaining, car) and car[category] == option {
        agrees(@car, @remaining, car)
      }
    }

    if @remaining.find_where(other => other.is_emptied(narrowed)) is some(emptied) {
      if @budget == 0 { return :undecided }
      proof has_a_candidate(@space, @among, @car, @remaining, narrowed, @remaining[emptied])
      prove every car: Car {
        not (can_build(@space, @among, car) and agrees(@car, @remaining, car))
      }

      @budget -= 1
      @blame[category] += 1
      @blame[@remaining[emptied].category] += 1
      continue
    }

    @chosen.push(option)
    outcome = @complete(narrowed, rank)
    if outcome is not :no_car { return outcome }
    _ = @chosen.pop()
  }

  prove every car: Car {
    if can_build(@space, @among, car) and agrees(old @car, old @remaining, car) {
      ranked.any(each => each.1 == car[category])
    }
  }

  @remaining.push(choice)
  :no_car
}

// Returns the category's candidates with their ranks, highest first.
fn Choice.ranked(
  self,
  candidates: BitSet,
  avoided: BitSet,
  rank: fn(Option) -> F64,
) -> List<(F64, Option)> {
  claim every option: Option {
    result.any(each => each.1 == option) == (@span.has(option) and candidates.has(option))
  }

  var ranked = List<(F64, Option)>()
  for number in @span.from..@span.to {
    if not candidates.has(number) { continue }
    score = if avoided.has(number) { -F64.infinity() } else { rank(Option(number)) }
    ranked.push((score, Option(number)))
  }

  ranked.sort_by(((score, _)) => -score)
  ranked
}

fn Choice.is_emptied(self, candidates: BitSet) -> Bool {
  claim if result {
    every option: Int { not (@span.has(option) and candidates.has(option)) }
  }

  not (candidates.first_from(@span.from) is some(first) and first < @span.to)
}

// Prefers a category that has few candidates and many dead ends. Without the dead ends, a clash
// between two categories would be found again for each combination of the unrelated ones.
fn Search.tightest_choice(self, candidates: BitSet) -> Int? {
  @remaining.find_min_by(choice => F64(choice.count(candidates)) / F64(1 + @blame[choice.category]))
}

fn Choice.count(self, candidates: BitSet) -> Int { candidates.count_in(@span.from, @span.to) }

// Any car that completes this one takes a candidate from each category that remains.
proof fn has_a_candidate(
  space: Space,
  among: BitSet,
  car: [Option],
  remaining: [Choice],
  candidates: BitSet,
  choice: Choice,
) {
  require is_on_track(space, among, car, remaining, candidates), remaining.has(choice)
  claim every other: Car {
    if can_build(space, among, other) and agrees(car, remaining, other) {
      choice.span.has(other[choice.category]) and candidates.has(other[choice.category])
    }
  }
}
