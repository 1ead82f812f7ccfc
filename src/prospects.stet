// What a car is worth asking for. A pair is open until it's covered or set aside as a gap.
import bitset { BitSet }
import ./plan { Option, Pair }

pub type Prospects {
  open: List<BitSet>,  // for each option, the others with which it makes an open pair
}

pub fn Prospects.new(take partners: List<BitSet>) -> Prospects { Prospects { open: partners } }

pub fn Prospects.close(edit self, pair: Pair) {
  @open[pair.low].remove(pair.high)
  @open[pair.high].remove(pair.low)
}

// Returns the open pair to aim at next. The options that have the most left to cover come first,
// since they set the length of the list.
pub fn Prospects.best_target(self) -> Pair? {
  counts = @open.map(others => others.count())
  first = try counts.find_max_by(count => count)
  second = try @open[first].list().max_by(other => counts[other])
  Pair(Option(first), Option(second))
}

// Returns how many open pairs the option makes with the others.
pub fn Prospects.gain_of_option(self, option: Option, others: [Option]) -> Int {
  others.count(other => @open[option].has(other))
}

pub fn Prospects.gain_of_car(self, car: [Option]) -> Int {
  var gain = 0
  for at, option in car { gain += @gain_of_option(option, car[..at]) }
  gain
}
