# Notes

## Open questions
None.

## Rules that must always hold
1. I'm never asked for a car that contains a pairing that I forbade.
2. Every car that I accept covers at least one pair that no earlier accepted car covered. That goes
   for the cars that I bring too, which count as accepted before the first question.
3. The coverage counts are exact, and only the cars that I accepted or brought count.
4. Once I've refused a car, I'm never asked for it again in that call, in any vehicle, nor for any
   car with an option or a pair that I said I lack.
5. Every pair that I didn't forbid ends up either in a listed test or in a listed gap, and the
   gap's reason is true. So I never buy a vehicle for a pair that my garage already has.
6. Another engineer's call never changes mine.
7. With a garage, I'm only asked for a car that the named vehicle can be, and never for a vehicle
   that I've withdrawn.
8. If I accept every question, each pair that the garage can supply in a permitted car is covered,
   unless it's `undecided`.
9. A pair is never `undecided` while a fixed vehicle that's left could cover it.
10. A pair in a car that I've brought is never reported as a gap.
11. Unless the server shuts down, I get my whole report, whatever its size, if I stay within the
    time limits.
12. With no garage, and pairings that link the categories with no loop, no pair is `undecided` if I
    accept everything.
13. A call that finishes never says `given_up` for a pair once it can tell that no car is left.

## Other rules
- The same `start` and the same answers get the same cars and vehicles.
- The test list has every accepted car, in the order of acceptance, so those that were brought come
  first. Gaps follow the plan's order.
- Names are compared byte for byte, and two categories may use the same name for an option.
- An unknown field, or a category or option that's listed twice, is an error. A pairing that's
  forbidden twice counts once.
- `"garage":{}` is a garage with no vehicles, and `"garage":null` is an error.
- `"tested":[]` is the same as none. `"tested":null` is an error, and so is `"vehicle":null` in an
  entry.
- A vehicle that leaves out a category of just one option has no choice there, so it can be fixed.
- A forbidden pairing is never a gap.
- If no car is left for a pair, but the search can't tell which reason comes first, the gap is
  `undecided`. So `not_in_garage` always means that some permitted car has the pair.
- A call that ends early may say `given_up` for a pair that has no car left.
- `stop` reports at once. A pair that the server hadn't reached is `untried`, even if no vehicle has
  it, so only a call that finishes has the whole shopping list.
- A refusal with `lacking` doesn't use up an attempt, and doesn't undo an earlier acceptance.
- A withdrawn vehicle still counts in `vehicles` if it's in a test.
- A pair that was given up or left undecided still counts as covered if a later car has it.
- The time limits count silence. Anything that arrives restarts them, even a blank line.
- A report that's still on its way keeps its place in a full server, though its update is free. If
  the caller runs out of time, it just breaks off, with no `error`.
- A call that's cut off, times out or meets a shutdown gets no report. A new call can bring its
  accepted cars, but not its refusals or withdrawals. Its update is free again once the server
  notices, which can take until its next question, or 15 minutes if the caller just vanished.
