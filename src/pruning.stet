// Drops options that can't be in any car, and searches for a car by doing that after each choice.
import bitset { BitSet }
import ./choice { choices_beside }
import ./garage { is_within }
import ./outcome { Outcome, is_answer }
import ./plan { Car, Option, Pair, contains }
import ./space { Space, joins }

// Drops each option that can't go with any of those that are left in some other category.
pub fn prune(space: Space, edit options: BitSet) {
  claim (old options).has_all(options)
  claim every car: Car {
    if space.allows(car) and is_within(car, old options) { is_within(car, options) }
  }

  loop {
    before = options.count()
    for category in 0..space.spans.size {
      options.retain_all(supported_by(space, category, options))
    }

    if options.count() == before { return }
  }
}

// Returns those of the options that are in the category, and all that can go with one of them.
fn supported_by(space: Space, category: Size, options: BitSet) -> BitSet {
  claim every car: Car {
    if space.allows(car) and is_within(car, options) { is_within(car, result) }
  }

  span = space.spans[category]
  var supported = BitSet()
  for option in span.from..span.to {
    invariant every car: Car {
      if space.allows(car) and is_within(car, options) and car[category] < option {
        is_within(car, supported)
      }
    }

    if options.has(option) {
      supported.add(option)
      supported.add_all(space.partners[option])
    }
  }

  supported
}

// Prunes after each choice, and never takes one back. That's slower than backtracking in an easy
// plan, but it follows each choice along any chain of pairings. If those link the categories with
// no loop, each option that survives pruning is in a car, so only a refused car can leave it
// undecided.
pub fn choose_and_prune(
  space: Space,
  pair: Pair,
  refused: Set<Car>,
  rank: fn([Option], Option) -> F64,
  among: BitSet,
) -> Outcome {
  proved require joins(space.partners, pair.low, pair.high)
  proved require among.has(pair.low) and among.has(pair.high)
  claim is_answer(result, space, pair, refused, among)

  var options = copy among, chosen: List<Option> = [pair.low, pair.high]
  settle_on(space, pair.low, edit options)
  settle_on(space, pair.high, edit options)
  prune(space, edit options)
  if not options.has(pair.low) { return :no_car }

  for choice in choices_beside(space, [pair.low, pair.high]) {
    invariant contains(chosen, pair) and is_within(chosen, among) and among.has_all(options)

    (_, option) = choice.ranked(options, space.avoided, each => rank(chosen, each)).first()
      else return :undecided
    chosen.push(option)
    if choice.count(options) > 1 {
      settle_on(space, option, edit options)
      prune(space, edit options)
    }
  }

  car = chosen.sorted()
  if space.has_car(car) and not refused.has(car) { :found(car) } else { :undecided }
}

// Keeps just the option, and those that can go with it.
fn settle_on(space: Space, option: Option, edit options: BitSet) {
  options.retain_all(space.partners[option])
  options.add(option)
}
