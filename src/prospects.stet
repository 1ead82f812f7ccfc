// What a car is worth asking for: the open pairs that it would cover, weighed by the chance that
// the caller can supply it. A pair is open until it's covered or set aside as a gap.
//
// A refusal seldom says why. So we suppose that any option or pair might be missing from the fleet,
// and that a car may also be refused by bad luck. A refusal raises the suspicion on each of the
// car's parts by Bayes' rule, and an acceptance clears them. These are only guesses: they steer the
// picker, and never rule out a car.
import bitset { BitSet }
import ./plan { Option, Pair, contains, pairs_in }

// A risk is -ln(the chance of not causing a refusal), so a car's risk is the sum of its parts'.
// At first, a car has this much from its options, as much from its pairs, and as much from luck.
const base_risk = 0.1

// If a part could look certain to be missing, it would take all the blame for each car that it's
// in. An innocent one would then be tried with the real culprit until all its pairs were given up.
const max_suspicion = 0.6

pub type Prospects {
  open: List<BitSet>,      // for each option, the others with which it makes an open pair
  risks: List<List<F32>>,  // `risks[a][b]` is a pair's risk, and `risks[a][a]` is an option's
}

pub spec fn Prospects.is_open(self, pair: Pair) -> Bool {
  @open.get(pair.low) is some(others) and others.has(pair.high)
}

pub fn Prospects.new(take partners: List<BitSet>, categories: Size) -> Prospects {
  claim every pair: Pair {
    result.is_open(pair) == ((old partners).get(pair.low) is some(others) and others.has(pair.high))
  }

  option_risk = F32(base_risk / F64(categories))
  pair_risk = F32(base_risk / F64(categories * (categories - 1) / 2))
  risks = List.filled_by(partners.size, a => {
    List.filled_by(partners.size, b => if a == b { option_risk } else { pair_risk })
  })

  Prospects { open: partners, risks }
}

pub fn Prospects.close(edit self, pair: Pair) {
  claim every other: Pair {
    @is_open(other) == ((old self).is_open(other) and other != pair)
  }

  @open[pair.low].remove(pair.high)
  @open[pair.high].remove(pair.low)
}

pub fn Prospects.reopen(edit self, pair: Pair) {
  claim every other: Pair {
    @is_open(other) == ((old self).is_open(other) or other == pair)
  }

  @open[pair.low].add(pair.high)
  @open[pair.high].add(pair.low)
}

pub fn Prospects.note_accepted(edit self, car: [Option]) {
  claim every pair: Pair {
    @is_open(pair) == ((old self).is_open(pair) and not contains(car, pair))
  }

  pairs = pairs_in(car)
  for at, pair in pairs {
    invariant every other: Pair {
      @is_open(other) == ((old self).is_open(other) and not pairs[..at].has(other))
    }

    @close(pair)
  }

  for a in car {
    for b in car { @risks[a][b] = 0.0 }
  }
}

pub fn Prospects.note_refused(edit self, car: [Option]) {
  chance_of_refusal = 1.0 - (-base_risk - @worth_of_car(car).risk).exp()
  for a in car {
    for b in car {
      suspicion = (1.0 - chance_of_supply(@risks[a][b])) / chance_of_refusal
      @risks[a][b] = F32(-(1.0 - min(suspicion, max_suspicion)).ln())
    }
  }
}

pub fn chance_of_supply(risk: F64) -> F64 { (-risk).exp() }

// Returns the open pair to aim at next. The options that have the most left to cover come first,
// since they set the length of the list, but those under suspicion wait.
pub fn Prospects.best_target(self) -> Pair? {
  claim if result is none {
    every pair: Pair { not @is_open(pair) }
  }

  urgency = List.filled_by(@open.size, option => {
    F64(@open[option].count()) * chance_of_supply(@risks[option][option])
  })

  first = try @unfinished_options().max_by(option => urgency[option])
  second = @open[first].list()
      .max_by(other => urgency[other] * chance_of_supply(@risks[first][other]))
    else panic("the first option has an open pair")
  Pair(Option(first), Option(second))
}

// The options that are in an open pair. This decides when a call is over, so it uses no guesses.
fn Prospects.unfinished_options(self) -> List<Size> {
  claim every pair: Pair {
    if @is_open(pair) { result.has(pair.low) }
  }

  var options = List<Size>()
  for option, others in @open {
    if others.first_from(0) is not none { options.push(option) }
  }

  options
}

// The open pairs in a car or a part of one, and its risk.
pub data Worth { gain: Int = 0, risk: F64 = 0.0 }

pub fn Worth.plus(self, other: Worth) -> Worth {
  Worth { gain: @gain + other.gain, risk: @risk + other.risk }
}

pub fn Worth.minus(self, other: Worth) -> Worth {
  Worth { gain: @gain - other.gain, risk: @risk - other.risk }
}

pub fn Worth.expected_gain(self) -> F64 { F64(@gain) * chance_of_supply(@risk) }

// Returns what the option adds to the others.
pub fn Prospects.worth_of_option(self, option: Option, others: [Option]) -> Worth {
  open = @open[option]
  risks = @risks[option]
  var worth = Worth { risk: risks[option] }
  for other in others {
    worth = worth.plus(Worth { gain: Int(open.has(other)), risk: risks[other] })
  }

  worth
}

pub fn Prospects.worth_of_car(self, car: [Option]) -> Worth {
  var worth = Worth {}
  for at, option in car { worth = worth.plus(@worth_of_option(option, car[..at])) }
  worth
}
