# Reviews

## 2027-01-08, at ed0b136
**No bug found.** Everything below went through the built server, from a separate client.

### What I tried
- 12,000 random small calls against a model that lists every car. They mixed forbidden pairings,
  garages, brought cars, refusals, `lacking`, withdrawals and stops. Every question, vehicle, count
  and reason agreed, and nothing was `undecided`.
- Bad and odd lines: repeated keys, nulls, huge numbers, deep nesting, bad UTF-8, escapes in names,
  repeated answers, and lines of 1 MiB and a byte either side.
- 40 callers racing for one update, 200 calls run 100 at a time, hanging up and calling again, and a
  shutdown during a call.
- The time limits in real time: a minute before the start, 15 minutes after it, and a pause of over
  14 minutes before an answer and in a report of 129,024 gaps.
- The largest plans, with up to 5,000 flexible vehicles. When I accepted everything, most took under
  2 s. The slowest was 64 categories of 8 options with 6% of pairings forbidden: 74 s, no question,
  and nearly every pair `undecided`. With 5%, it covered them all in 17 s.

### For the owner to decide
README.md or NOTES.md allows each of these, but each could cost an engineer something.

1. **One option that fits no car can leave easy pairs untested.** Take `gateway` legacy or modern,
   and `ecu0` to `ecu12`, each with the addresses `a0` to `a12`. Forbid two ECUs the same address,
   and legacy with `a12` in any ECU, so no car has legacy. Accept everything. The call finishes with
   13 pairs `undecided` besides legacy's own, such as `ecu0` a0 with `ecu10` a7, though any modern
   car with different addresses is permitted. With 20 ECUs and addresses it's 155. Without legacy,
   the plan of 13 has no gaps, and a second call that brings the first one's tests covers all 13
   with 7 cars. Should a call try such pairs again before it finishes?
2. **A brought car that adds no pair is dropped without a word,** which is the open question in
   NOTES.md. It takes no repeat: I dropped two of a plan's 8 categories and brought its 51 tests
   without them, and the report had 25. It can also book a vehicle needlessly. With the garage C, A
   and B, bring one car in A and then in B. The next question, for a car that only B and C can be,
   names C. The ticket counts every brought car and its vehicle, so it would name B.
3. **A call that carries on forgets refusals and withdrawals.** I refused a car as `lacking` v8, and
   called again with the accepted cars. The first question was for a v8. After a dropped connection,
   the caller has to give all those answers again.

I also saw a gap that you've already settled: after I hung up on the slowest plan above, its update
stayed `busy` for 61 s.
