# Notes

## Open questions
- **Should a `start` with a garage be allowed more than 1 MiB?** The ticket doesn't change the limit
  on a line, so we keep it. That leaves about 200 bytes each for 5,000 vehicles, which is enough for
  8 categories with short names. A longer garage gets `too_long`.
- **With a garage, what's the reason for a pair that has used up its attempts and has no car left?**
  Both `given_up` and `unavailable` are true of it. The ticket gives a gap that no car is left for
  one of three reasons, so a call that finishes says `unavailable`. Without a garage it's still
  `given_up`.
- **Should a call that's stopped still get the whole shopping list?** We take it that `stop` still
  reports at once. A pair that the server hadn't reached is `untried`, even if no vehicle has it.

## Rules that must always hold
1. I'm never asked for a car that contains a pairing that I forbade.
2. Every car that I accept covers at least one pair that no earlier accepted car covered.
3. The coverage counts are exact, and only the cars that I accepted count.
4. Once I've refused a car, I'm never asked for it again in that call, in any vehicle, nor for any
   car with an option or a pair that I said I lack.
5. Every pair that I didn't forbid ends up either in a listed test or in a listed gap, and the
   gap's reason is true. So I never buy a vehicle for a pair that my garage already has.
6. Another engineer's call never changes mine.
7. With a garage, I'm only asked for a car that the named vehicle can be, and never for a vehicle
   that I've withdrawn.
8. If I accept every question, each pair that the garage can supply in a permitted car is covered,
   unless it's `undecided`.
9. A pair is never `undecided` while a fixed vehicle that's left could cover it.

## Other rules
- The same plan, the same garage and the same answers get the same cars and vehicles.
- The test list has every accepted car, in the order of acceptance. Gaps follow the plan's order.
- Names are compared byte for byte, and two categories may use the same name for an option.
- An unknown field, or a category or option that's listed twice, is an error. A pairing that's
  forbidden twice counts once.
- `"garage":{}` is a garage with no vehicles, and `"garage":null` is an error.
- A vehicle that leaves out a category of just one option has no choice there, so it can be fixed.
- A forbidden pairing is never a gap.
- If no car is left for a pair, but the search can't tell which reason comes first, the gap is
  `undecided`. So `not_in_garage` always means that some permitted car has the pair.
- A refusal with `lacking` doesn't use up an attempt, and doesn't undo an earlier acceptance.
- A withdrawn vehicle still counts in `vehicles` if it's in a test.
- A pair that was given up or left undecided still counts as covered if a later car has it.
- The time limits count silence. Anything that arrives restarts them, even a blank line.
- A call that's cut off, times out or meets a shutdown can't be resumed, and gets no report. Its
  update is free again once the server notices, which can take until its next question, or 15
  minutes if the caller just vanished.
