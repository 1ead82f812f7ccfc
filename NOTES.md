# Notes

## Open questions
- **Does "one concurrent call per update" forbid a second call for the same update?** We take it
  that it does: the second is turned away while the first is open. Calls for different updates run
  side by side.
- **How long should the server keep trying a pair whose cars are refused?** The spec doesn't say,
  and there may be billions of cars with that pair. The caller chooses a number of attempts, and
  the gap then says that the server gave up, and not that no car exists.
- **Do forbidden pairings count as gaps?** We take it that they don't, since nobody wants them
  tested. A pair that isn't forbidden, but fits in no permitted car, does count, and is a gap.
- **What's the reason for a gap if the refusals leave no car, but the plan is too hard to tell
  whether it ever had one?** We say `undecided`. `unavailable` would send the engineer looking for a
  car that may not exist.
- **Should the time limits be deadlines?** We take it that they limit silence, so that a slow link
  or a slip doesn't cost a call. Anything that arrives restarts them, even a blank line, so a stuck
  caller that keeps sending can hold its update for good.
- **Should a call that times out, or meets a shutdown, still get its report?** It gets just the
  error, so the caller has to keep its own list of the cars that it accepted.
- **Should hanging up during a long search free the update at once?** It doesn't, so an engineer who
  mends a plan and calls again can be told `busy`, for some 40 seconds with the hardest plans. The
  server could end the call when the caller stops sending, but that would also cut off a script
  that sends all its answers and then only reads.
- **Is a whole call's search budget enough?** Tangled pairs share one, so that the call ends. With
  64 categories of 8 options and 6,800 random pairings, it ran out after half a minute, and left 7%
  to 22% of the pairs `undecided`. A larger one would cover more, and take longer.
- **May a caller list the cars that it has?** It can't today. If it has only a few hundred of many
  possible cars, guessing misses most of them: with 500 of 691,200, a call made 7,000 proposals and
  covered 121 of the 778 pairs that those cars have.

## Rules that must always hold
1. I'm never asked for a car that contains a pairing that I forbade.
2. Every car that I accept covers at least one pair that no earlier accepted car covered.
3. The coverage counts are exact, and only the cars that I accepted count.
4. Once I've refused a car, I'm never asked for it again in that call, nor for any car with an
   option or a pair that I said I lack.
5. Every pair that I didn't forbid ends up either in a listed test or in a listed gap, and the
   gap's reason is true.
6. Another engineer's call never changes mine.

## Other rules
- The same plan and the same answers get the same cars.
- The test list has every accepted car, in the order of acceptance. Gaps follow the plan's order.
- Names are compared byte for byte, and two categories may use the same name for an option.
- An unknown field, or a category or option that's listed twice, is an error. A pairing that's
  forbidden twice counts once.
- A refusal with `lacking` doesn't use up an attempt, and doesn't undo an earlier acceptance.
- A pair that was given up or left undecided still counts as covered if a later car has it.
- A call that's cut off can't be resumed, and gets no report. Its update is free again once the
  server notices, which can take until its next question, or 15 minutes if the caller just vanished.
