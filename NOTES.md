# Notes

## Rules that must always hold
1. I'm never asked for a car that contains a pairing that I forbade.
2. Every car that I accept covers at least one pair that no earlier accepted car covered. That goes
   for the cars that I bring too, which count as accepted before the first question.
3. The coverage counts are exact, and only the cars that I accepted or brought count.
4. Once I've refused a car, I'm never asked for it again in that call, in any vehicle, nor for any
   car with an option or a pair that I said I lack.
5. Every pair that I didn't forbid ends up either in a listed test or in a listed gap, and a pair in
   a car that I brought is never a gap. A gap's reason is true, so I never buy a vehicle for a pair
   that my garage already has. A call that finishes never says `given_up` for a pair once it can
   tell that no car is left.
6. Another engineer's call never changes mine.
7. With a garage, I'm only asked for a car that the named vehicle can be, and never for a vehicle
   that I've withdrawn.
8. If I accept every question, each pair that the garage can supply in a permitted car is covered,
   unless it's `undecided`. No pair is `undecided` while a fixed vehicle that's left could cover it.
   Nor is any if I have no garage, I accept everything, and my pairings link the categories with no
   loop.
9. Unless the server shuts down, I get my whole report, whatever its size, if I stay within the time
   limits.

## Other rules
- The same `start` and the same answers get the same cars and vehicles.
- Gaps are listed in the plan's order.
- Names are compared byte for byte, and two categories may use the same name for an option.
- An option that's listed twice in a category is an error. A pairing that's forbidden twice counts
  once.
- `"garage":{}` is a garage with no vehicles, but `"tested":[]` is the same as no `tested`. A `null`
  is an error for either, and for an entry's `vehicle`.
- A vehicle that leaves out a category of just one option has no choice there, so it can be fixed.
- A call that ends early doesn't look any further. A pair that it hadn't reached is `untried`, even
  if no vehicle has it, and one that's `given_up` may have no car left. So only a call that finishes
  has the whole shopping list.
- A refusal with `lacking` doesn't undo an earlier acceptance.
- Anything that arrives restarts the time limits, even a blank line or a part of one.
- A report that's still on its way keeps its place in a full server, though its update is free. If
  the caller runs out of time, it just breaks off, with no `error`.
- A call that's cut off, times out or meets a shutdown gets no report. A new call can bring its
  accepted cars, but not its refusals or withdrawals. Its update is free again once the server
  notices, which can take until its next question, or 15 minutes if the caller just vanished.
