// The record of one call: which cars were accepted and refused, and which pairs that covers. All
// the counts that a caller sees come from here, and so does the decision that a car may be
// proposed.
import ./plan {
  Car, Option, Pair, Plan, Shortage, contains, counts, is_permitted, needs, pairs_in, wants,
}

pub type Ledger {
  pub readonly plan: Plan,
  pub readonly accepted: List<Car> = [],
  pub readonly refused: Set<Car> = Set(),
  pub readonly shortages: Set<Shortage> = Set(),  // what the caller has said that it lacks
  pub readonly covered: Set<Pair> = Set(),
  pub readonly missing: Set<Pair>,
}
  claim every car in @accepted { is_permitted(@plan, car) }
  claim every at, car in @accepted { adds_a_pair(@accepted[..at], car) }

  // Only accepted cars cover pairs, and every other pair that has to be tested is missing.
  claim every pair: Pair { @covered.has(pair) == is_covered(@accepted, pair) }
  claim every pair: Pair {
    @missing.has(pair) == (wants(@plan, pair) and not is_covered(@accepted, pair))
  }

  claim if @refused.is_empty() { @shortages.is_empty() }
  claim counts(@covered.size + @missing.size, pair => wants(@plan, pair))

pub spec fn is_covered(cars: [Car], pair: Pair) -> Bool {
  any car in cars { contains(car, pair) }
}

pub spec fn adds_a_pair(earlier: [Car], car: [Option]) -> Bool {
  any pair: Pair { contains(car, pair) and not is_covered(earlier, pair) }
}

// The caller has refused the car, or has said that it lacks a part of it.
pub spec fn is_ruled_out(ledger: Ledger, car: Car) -> Bool {
  ledger.refused.has(car) or any shortage in ledger.shortages { needs(car, shortage) }
}

pub spec fn is_worth_asking(ledger: Ledger, car: Car) -> Bool {
  is_permitted(ledger.plan, car)
    and adds_a_pair(ledger.accepted, car)
    and not is_ruled_out(ledger, car)
}

pub fn Ledger.new(take plan: Plan) -> Ledger {
  claim identical(result.plan, plan) and result.accepted.is_empty()
  claim result.refused.is_empty() and result.shortages.is_empty()

  missing = plan.wanted_pairs()
  Ledger { plan, missing }
}

pub fn Ledger.total(self) -> Int { @covered.size + @missing.size }

pub fn Ledger.may_propose(self, car: Car) -> Bool {
  claim result == is_worth_asking(self, car)

  @plan.permits(car) and not @rules_out(car) and pairs_in(car).any(pair => not @covered.has(pair))
}

fn Ledger.rules_out(self, car: Car) -> Bool {
  claim result == is_ruled_out(self, car)

  @refused.has(car)
    or car.any(option => @shortages.has(:option(option)))
    or pairs_in(car).any(pair => @shortages.has(:pair(pair)))
}

pub fn Ledger.accept(edit self, car: Car) {
  proved require is_worth_asking(self, car)
  claim @accepted == old @accepted + [car]
  claim identical(@plan, old @plan) and identical(@refused, old @refused)
  claim identical(@shortages, old @shortages)
  claim @covered.size > old @covered.size
  claim @covered.size + @missing.size == old @covered.size + old @missing.size

  pairs = pairs_in(car)
  for at, pair in pairs {
    invariant every other: Pair {
      @covered.has(other) == ((old @covered).has(other) or pairs[..at].has(other))
    }

    invariant every other: Pair {
      @missing.has(other) == ((old @missing).has(other) and not pairs[..at].has(other))
    }

    invariant @covered.size + @missing.size == old @covered.size + old @missing.size
    invariant @covered.size >= old @covered.size
    invariant @covered.size > old @covered.size
      or every other in pairs[..at] { (old @covered).has(other) }

    if @missing.swap_remove(pair) { @covered.add(pair) }
  }

  @accepted.push(car)
}

// `after` has one more refused car, and perhaps a shortage, and nothing else has changed.
pub spec fn adds_refusal(before: Ledger, after: Ledger, car: Car, shortage: Shortage?) -> Bool {
  after.refused.keys() == before.refused.keys() + [car]
    and (every other: Car {
      after.refused.has(other) == (other == car or before.refused.has(other))
    })
    and (every other: Shortage {
      after.shortages.has(other) == (shortage == other or before.shortages.has(other))
    })
    and identical(after.plan, before.plan)
}

pub fn Ledger.refuse(edit self, car: Car, shortage: Shortage? = none) {
  claim every other: Car {
    @refused.has(other) == (other == car or (old @refused).has(other))
  }

  claim every other: Shortage {
    @shortages.has(other) == (shortage == other or (old @shortages).has(other))
  }

  claim if not (old @refused).has(car) { adds_refusal(old self, self, car, shortage) }
  claim identical(self, Ledger { ..old self, refused: @refused, shortages: @shortages })

  @refused.add(car)
  if shortage is some(lacked) { @shortages.add(lacked) }
}
