// Finds a whole car around a pair of options, or shows that there is none, by backtracking. That
// problem is NP-complete, so each search has a budget of dead ends.
import bitset { BitSet }
import ./plan { Car, Option, Pair, Plan, Shortage, wants }

// Which options can go in a car together.
pub type Space {
  spans: List<Span>,  // for each category, its options' numbers
  // for each option, those in other categories that can go with it
  pub readonly partners: List<BitSet>,
}

data Span { from: Size, to: Size }

pub spec fn Space.joins(self, a: Int, b: Int) -> Bool {
  @partners.get(a) is some(others) and others.has(b)
}

pub fn Space.new(plan: Plan) -> Space {
  claim every pair: Pair {
    if wants(plan, pair) {
      result.joins(pair.low, pair.high) and result.joins(pair.high, pair.low)
    }
  }

  spans = plan.categories.map(category => {
    Span { from: category.options[0], to: category.options[0] + category.options.size }
  })

  var partners = List.filled(plan.options.size, BitSet())
  for pair in plan.wanted_pairs() {
    partners[pair.low].add(pair.high)
    partners[pair.high].add(pair.low)
  }

  Space { spans, partners }
}

pub fn Space.rule_out(edit self, shortage: Shortage) {
  match shortage {
    :option(option) => for other in @partners[option].list() { @separate(option, other) }
    :pair(pair) => @separate(pair.low, pair.high)
  }
}

fn Space.separate(edit self, a: Size, b: Size) {
  @partners[a].remove(b)
  @partners[b].remove(a)
}

// Returns the category's options that can go with all of `others`.
pub fn Space.options_that_fit(self, category: Size, others: [Option]) -> List<Option> {
  Span { from, to } = @spans[category]
  List
    .filled_by(to - from, i => Option(from + i))
    .filter(option => others.all(other => @partners[option].has(other)))
}

pub type Outcome = found(Car) | no_car | undecided

// Looks for a car that has the pair and isn't among `refused`. Each dead end uses up one of
// `budget`. It first tries the options that `rank` puts highest, given those chosen so far.
pub fn Space.find_car(
  self,
  pair: Pair,
  refused: Set<Car>,
  edit budget: Int,
  rank: fn([Option], Option) -> F64,
) -> Outcome {
  if not @partners[pair.low].has(pair.high) { return :no_car }

  var search = Search {
    space: self,
    refused,
    budget,
    chosen: [pair.low, pair.high],
    remaining: @spans
      .filter(span => not span.has(pair.low) and not span.has(pair.high))
      .map(span => Choice { span }),
  }

  outcome = search.complete(@narrow(@partners[pair.low], pair.high), rank)
  budget = search.budget
  outcome
}

fn Span.has(self, option: Option) -> Bool { @from <= option < @to }

// Returns the candidates that can go with the option.
fn Space.narrow(self, take candidates: BitSet, option: Option) -> BitSet {
  candidates.retain_all(@partners[option])
  candidates
}

// A category to choose from, and the number of dead ends that it has had a part in.
data Choice { span: Span, dead_ends: Int = 0 }

type Search {
  space: read Space,
  refused: read Set<Car>,
  budget: Int,
  chosen: List<Option>,
  remaining: List<Choice>,
}

// `candidates` has the options that can go with all those that are chosen.
// allow(may-not-terminate): each level takes one category from `remaining`, which has at most 62.
fn Search.complete(edit self, candidates: BitSet, rank: fn([Option], Option) -> F64) -> Outcome {
  at = @tightest_choice(candidates) else {
    car = @chosen.sorted()
    return if @refused.has(car) { :no_car } else { :found(car) }
  }

  var choice = @remaining.swap_remove(at), ranked = List<(F64, Option)>()
  candidates.each_in(choice.span.from, choice.span.to, number => {
    ranked.push((rank(@chosen, Option(number)), Option(number)))
  })

  ranked.sort_by(((score, _)) => -score)

  for (_, option) in ranked {
    narrowed = @space.narrow(copy candidates, option)
    if @remaining.find_where(other => other.count(narrowed) == 0) is some(emptied) {
      if @budget == 0 { return :undecided }
      @budget -= 1
      choice.dead_ends += 1
      @remaining[emptied].dead_ends += 1
      continue
    }

    @chosen.push(option)
    outcome = @complete(narrowed, rank)
    if outcome is not :no_car { return outcome }
    _ = @chosen.pop()
  }

  @remaining.push(choice)
  :no_car
}

// Prefers a category that has few candidates and many dead ends. Without the dead ends, a clash
// between two categories would be found again for each combination of the unrelated ones.
fn Search.tightest_choice(self, candidates: BitSet) -> Int? {
  @remaining.find_min_by(choice => F64(choice.count(candidates)) / F64(1 + choice.dead_ends))
}

fn Choice.count(self, candidates: BitSet) -> Int { candidates.count_in(@span.from, @span.to) }
