// How many dead ends a call's searches may meet.

// Each search gets `per_search`. A harder one draws on a reserve for the whole round, so that a
// plan in which every pair is hard still finishes.
pub data DeadEnds { per_search: Int = 100, reserve: Int = 5_000_000 }

const max_dead_ends = 50_000  // in one search

pub type Budget {
  allowed: DeadEnds,
  pub readonly reserve: Int,  // what's left of it in this round
}

pub fn Budget.new(allowed: DeadEnds) -> Budget { Budget { allowed, reserve: allowed.reserve } }

// What a search gets if it isn't worth drawing on the reserve.
pub fn Budget.per_search(self) -> Int { @allowed.per_search }

// Lends a search its dead ends. All that it leaves go to the reserve, so easy searches add to that.
pub fn Budget.spend<T>(edit self, search: fn(edit Int) -> T) -> T {
  var dead_ends = min(@allowed.per_search + @reserve, max_dead_ends)
  @reserve -= dead_ends - @allowed.per_search
  outcome = search(edit dead_ends)
  @reserve += dead_ends
  outcome
}

pub fn Budget.begin_round(edit self) { @reserve = @allowed.reserve }

test "the reserve pays for a hard search, and gains from an easy one, until the next round" {
  var budget = Budget(DeadEnds { per_search: 10, reserve: 100 })
  budget.spend(dead_ends => dead_ends -= 40)
  expect budget.reserve == 70
  budget.spend(dead_ends => dead_ends -= 1)
  expect budget.reserve == 79
  expect budget.spend(dead_ends => replace(edit dead_ends, 0)) == 89 and budget.reserve == 0

  budget.begin_round()
  expect budget.reserve == 100
}
