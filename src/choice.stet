// The categories that a search has yet to choose from, and the order in which it tries their
// options.
import bitset { BitSet }
import ./plan { Option }
import ./space { Space, Span }

pub data Choice { category: Size, span: Span }

pub spec fn is_open(remaining: [Choice], category: Int) -> Bool {
  any choice in remaining { choice.category == category }
}

pub spec fn are_choices(space: Space, remaining: [Choice]) -> Bool {
  remaining.all_distinct(choice => choice.category)
    and every choice in remaining { space.spans.get(choice.category) == choice.span }
}

pub fn choices_beside(space: Space, chosen: [Option]) -> List<Choice> {
  claim are_choices(space, result)
  claim every at, span in space.spans {
    is_open(result, at) == not any option in chosen { span.has(option) }
  }

  var choices = List<Choice>()
  for category, span in space.spans {
    if not chosen.any(option => span.has(option)) { choices.push(Choice { category, span }) }
  }

  choices
}

// Returns the category's candidates with their ranks, highest first, but with any that are
// `avoided` last.
pub fn Choice.ranked(
  self,
  candidates: BitSet,
  avoided: BitSet,
  rank: fn(Option) -> F64,
) -> List<(F64, Option)> {
  claim every option: Option {
    result.any(each => each.1 == option) == (@span.has(option) and candidates.has(option))
  }

  var ranked = List<(F64, Option)>()
  for number in @span.from..@span.to {
    if not candidates.has(number) { continue }
    score = if avoided.has(number) { -F64.infinity() } else { rank(Option(number)) }
    ranked.push((score, Option(number)))
  }

  ranked.sort_by(((score, _)) => -score)
  ranked
}

pub fn Choice.is_emptied(self, candidates: BitSet) -> Bool {
  claim if result {
    every option: Int { not (@span.has(option) and candidates.has(option)) }
  }

  not (candidates.first_from(@span.from) is some(first) and first < @span.to)
}

pub fn Choice.count(self, candidates: BitSet) -> Int { candidates.count_in(@span.from, @span.to) }
