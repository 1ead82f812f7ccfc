// Finds a whole car around a pair of options, or shows that there is none. That problem is
// NP-complete, so each search has a budget of dead ends. It tries a little backtracking, then
// pruning after each choice, and then backtracking with the rest of the budget.
import bitset { BitSet }
import ./backtracking { backtrack, trial_dead_ends }
import ./garage { every_option }
import ./outcome { Outcome, is_answer }
import ./plan { Car, Option, Pair }
import ./pruning { choose_and_prune }
import ./space { Space }

// Dead ends point to a clash if they come from at most this many categories.
const max_clash_size = 8

// Looks for a car that has the pair, takes all its options from `among` and isn't in `refused`.
// Each dead end uses up one of `budget`. In each category, it first tries the options that `rank`
// puts highest, given those chosen so far, except that the space's `avoided` ones come last. It
// also gives up, even with budget left, if it comes to more than `max_skips` refused cars.
pub fn find_car(
  space: Space,
  pair: Pair,
  refused: Set<Car>,
  edit budget: Int,
  rank: fn([Option], Option) -> F64,
  max_skips: Int = Int.max_value(),
  among: BitSet = every_option(),
) -> Outcome {
  claim is_answer(result, space, pair, refused, among)

  if not among.has(pair.low) or not among.has(pair.high) { return :no_car }
  if not space.partners[pair.low].has(pair.high) { return :no_car }

  // Backtracking finds a clash again for each unrelated choice that came before it. A fresh start
  // begins with the categories that were to blame, and finds it just once.
  given = [pair.low, pair.high]
  var blame = List.filled(space.spans.size, 0), trial = min(trial_dead_ends, budget)
  budget -= trial
  outcome = backtrack(space, given, refused, edit trial, edit blame, rank, max_skips, among)
  budget += trial
  if outcome is not :undecided or trial > 0 { return outcome }  // It wasn't stopped by dead ends.

  pruned = choose_and_prune(space, pair, refused, rank, among)
  if pruned is not :undecided { return pruned }

  // If the plan is tangled all over, so small a sample would only mislead the fresh start.
  if blame.count(dead_ends => dead_ends > 0) > max_clash_size {
    blame = List.filled(space.spans.size, 0)
  }

  backtrack(space, given, refused, edit budget, edit blame, rank, max_skips, among)
}
