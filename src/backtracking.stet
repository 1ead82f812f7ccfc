// Searches for a car by choosing one option at a time, and taking a choice back at each dead end.
import bitset { BitSet }
import ./choice { Choice, are_choices, choices_beside, is_open }
import ./garage { is_within }
import ./outcome { Outcome }
import ./plan { Car, Option }
import ./space { Space, joins }

// How many dead ends a short search may meet.
pub const trial_dead_ends = 32

// Looks for a car that has the `given` options. The other parameters are those of
// `search.find_car`, and `blame` counts the dead ends that each category has had a part in.
pub fn backtrack(
  space: Space,
  given: [Option],
  refused: Set<Car>,
  edit budget: Int,
  edit blame: List<Int>,
  rank: fn([Option], Option) -> F64,
  max_skips: Int,
  among: BitSet,
) -> Outcome {
  proved require is_within(given, among) and every i, a in given {
    a < space.categories.size and every j, b in given { i == j or joins(space.partners, a, b) }
  }

  claim if result is :found(car) { completes(car, given, space, among) and not refused.has(car) }
  claim if result is :no_car {
    every car: Car {
      if completes(car, given, space, among) { refused.has(car) }
    }
  }

  var car = List.filled(space.spans.size, Option(0)), candidates = copy among
  for at, option in given {
    invariant every done in given[..at] { car[space.categories[done]] == done }
    invariant every other: Int {
      candidates.has(other)
        == (among.has(other) and every done in given[..at] { joins(space.partners, done, other) })
    }

    car[space.categories[option]] = option
    candidates = space.narrow(candidates, option)
  }

  var search = Search {
    space,
    among,
    refused,
    budget,
    skips_left: max_skips,
    blame,
    chosen: copy given,
    car,
    remaining: choices_beside(space, given),
  }

  outcome = search.complete(candidates, rank)
  budget = search.budget
  blame = search.blame
  outcome
}

pub spec fn completes(car: Car, given: [Option], space: Space, among: BitSet) -> Bool {
  can_build(space, among, car) and every option in given { car.has(option) }
}

// Returns true if a short search shows that the options make no car at all.
pub fn has_no_car(space: Space, among: BitSet) -> Bool {
  claim if result {
    every car: Car { not can_build(space, among, car) }
  }

  var budget = trial_dead_ends, blame = List.filled(space.spans.size, 0)
  backtrack(space, [], Set(), edit budget, edit blame, (_, _) => 0.0, 0, among) is :no_car
}

type Search {
  space: read Space,
  among: read BitSet,
  refused: read Set<Car>,
  budget: Int,
  skips_left: Int,       // how many more refused cars it may pass
  blame: List<Int>,      // for each category, how many dead ends it has had a part in
  chosen: List<Option>,  // in the order that they were chosen
  car: Car,              // the same by category, with any option at all in a category that remains
  remaining: List<Choice>,
}

spec fn can_build(space: Space, among: BitSet, car: [Option]) -> Bool {
  space.allows(car) and is_within(car, among)
}

// The other car has all the options that are chosen.
spec fn agrees(car: [Option], remaining: [Choice], other: [Option]) -> Bool {
  other.size == car.size
    and every at, option in car { is_open(remaining, at) or other[at] == option }
}

// The chosen options are from `among` and can go together, and `candidates` has just those of
// `among` that can go with them all.
spec fn is_on_track(
  space: Space,
  among: BitSet,
  car: [Option],
  remaining: [Choice],
  candidates: BitSet,
) -> Bool {
  car.size == space.spans.size
    and are_choices(space, remaining)
    and (every at, option in car { is_open(remaining, at) or space.categories.get(option) == at })
    and (every at, option in car { is_open(remaining, at) or among.has(option) })
    and (every i, a in car {
      every j, b in car {
        i == j or is_open(remaining, i) or is_open(remaining, j) or joins(space.partners, a, b)
      }
    })
    and every other: Int {
      candidates.has(other)
        == (among.has(other) and every at, option in car {
          is_open(remaining, at) or joins(space.partners, option, other)
        })
    }
}

// allow(may-not-terminate): each level takes one category from `remaining`, which has at most 64.
fn Search.complete(edit self, candidates: BitSet, rank: fn([Option], Option) -> F64) -> Outcome {
  proved require is_on_track(@space, @among, @car, @remaining, candidates)
  claim identical(@space, old @space)
    and identical(@among, old @among)
    and identical(@refused, old @refused)
  claim if result is :found(car) {
    can_build(@space, @among, car)
      and agrees(old @car, old @remaining, car)
      and not @refused.has(car)
  }

  claim if result is :no_car {
    every car: Car {
      if can_build(@space, @among, car) and agrees(old @car, old @remaining, car) {
        @refused.has(car)
      }
    }
  }

  // It has then taken back all its own choices.
  claim if result is :no_car {
    agrees(old @car, old @remaining, @car)
      and are_choices(@space, @remaining)
      and every category: Int {
        is_open(@remaining, category) == is_open(old @remaining, category)
      }
  }

  at = @tightest_choice(candidates) else {
    if not @refused.has(@car) { return :found(@car) }
    if @skips_left == 0 { return :undecided }
    @skips_left -= 1
    return :no_car
  }

  proof has_a_candidate(@space, @among, @car, @remaining, candidates, @remaining[at])
  choice = @remaining.swap_remove(at)
  category = choice.category
  ranked = choice.ranked(candidates, @space.avoided, option => rank(@chosen, option))
  for tried, (_, option) in ranked {
    invariant identical(@space, old @space)
      and identical(@among, old @among)
      and identical(@refused, old @refused)
    invariant agrees(old @car, old @remaining, @car) and are_choices(@space, @remaining)
    invariant every other: Int {
      is_open(@remaining, other) == (is_open(old @remaining, other) and other != category)
    }

    invariant every car: Car {
      if can_build(@space, @among, car)
          and agrees(old @car, old @remaining, car)
          and ranked[..tried].any(each => each.1 == car[category]) {
        @refused.has(car)
      }
    }

    narrowed = @space.narrow(copy candidates, option)
    @car[category] = option
    prove is_on_track(@space, @among, @car, @remaining, narrowed)
    prove every car: Car {
      if agrees(old @car, old @remaining, car) and car[category] == option {
        agrees(@car, @remaining, car)
      }
    }

    if @remaining.find_where(other => other.is_emptied(narrowed)) is some(emptied) {
      if @budget == 0 { return :undecided }
      proof has_a_candidate(@space, @among, @car, @remaining, narrowed, @remaining[emptied])
      prove every car: Car {
        not (can_build(@space, @among, car) and agrees(@car, @remaining, car))
      }

      @budget -= 1
      @blame[category] += 1
      @blame[@remaining[emptied].category] += 1
      continue
    }

    @chosen.push(option)
    outcome = @complete(narrowed, rank)
    if outcome is not :no_car { return outcome }
    _ = @chosen.pop()
  }

  prove every car: Car {
    if can_build(@space, @among, car) and agrees(old @car, old @remaining, car) {
      ranked.any(each => each.1 == car[category])
    }
  }

  @remaining.push(choice)
  :no_car
}

// Prefers a category that has few candidates and many dead ends. Without the dead ends, a clash
// between two categories would be found again for each combination of the unrelated ones.
fn Search.tightest_choice(self, candidates: BitSet) -> Int? {
  @remaining.find_min_by(choice => F64(choice.count(candidates)) / F64(1 + @blame[choice.category]))
}

// Any car that completes this one takes a candidate from each category that remains.
proof fn has_a_candidate(
  space: Space,
  among: BitSet,
  car: [Option],
  remaining: [Choice],
  candidates: BitSet,
  choice: Choice,
) {
  require is_on_track(space, among, car, remaining, candidates), remaining.has(choice)
  claim every other: Car {
    if can_build(space, among, other) and agrees(car, remaining, other) {
      choice.span.has(other[choice.category]) and candidates.has(other[choice.category])
    }
  }
}
