# Reviews

## 2027-01-08, at ed0b136
**No bug found.** Everything below went through the built server, from a separate client.

### What I tried
- 12,000 random small calls against a model that lists every car. They mixed forbidden pairings,
  garages, brought cars, refusals, `lacking`, withdrawals and stops. Every question, vehicle, count
  and reason agreed, and nothing was `undecided`.
- Bad and odd lines: repeated keys, nulls, huge numbers, deep nesting, bad UTF-8, escapes in names,
  repeated answers, and lines of 1 MiB and a byte either side.
- 40 callers racing for one update, 200 calls run 100 at a time, hanging up and calling again, and a
  shutdown during a call.
- The time limits in real time: a minute before the start, 15 minutes after it, and a pause of over
  14 minutes before an answer and in a report of 129,024 gaps.
- The largest plans, with up to 5,000 flexible vehicles. When I accepted everything, most took under
  2 s. The slowest was 64 categories of 8 options with 6% of pairings forbidden: 74 s, no question,
  and nearly every pair `undecided`. With 5%, it covered them all in 17 s.

### For the owner to decide
README.md or NOTES.md allows each of these, but each could cost an engineer something.

1. **One option that fits no car can leave easy pairs untested.** Take `gateway` legacy or modern,
   and `ecu0` to `ecu12`, each with the addresses `a0` to `a12`. Forbid two ECUs the same address,
   and legacy with `a12` in any ECU, so no car has legacy. Accept everything. The call finishes with
   13 pairs `undecided` besides legacy's own, such as `ecu0` a0 with `ecu10` a7, though any modern
   car with different addresses is permitted. With 20 ECUs and addresses it's 155. Without legacy,
   the plan of 13 has no gaps, and a second call that brings the first one's tests covers all 13
   with 7 cars. Should a call try such pairs again before it finishes?
2. **A brought car that adds no pair is dropped without a word,** which is the open question in
   NOTES.md. It takes no repeat: I dropped two of a plan's 8 categories and brought its 51 tests
   without them, and the report had 25. It can also book a vehicle needlessly. With the garage C, A
   and B, bring one car in A and then in B. The next question, for a car that only B and C can be,
   names C. The ticket counts every brought car and its vehicle, so it would name B.
3. **A call that carries on forgets refusals and withdrawals.** I refused a car as `lacking` v8, and
   called again with the accepted cars. The first question was for a v8. After a dropped connection,
   the caller has to give all those answers again.

I also saw a gap that you've already settled: after I hung up on the slowest plan above, its update
stayed `busy` for 61 s.

## 2027-01-08, at 038b72f
**Two bugs, each of which cuts a report short.** I looked where the review above didn't, through the
built server on Linux, over loopback with the default socket buffers.

### Bugs
1. **A pause of 6 minutes loses the end of a middle-sized report.**
   - *Input:* Start with the categories `c0` and `c1`, each with the options `o0` to `o59`. Accept
     all 3,600 questions, wait 7 minutes without reading or sending, and then read the report.
   - *Right answer:* 3,600 tests and `done`. README.md says that you may pause for 15 minutes
     "while you read the report".
   - *What it did:* In two runs, 3,372 and 3,465 tests came, and then the connection was reset, with
     no `error` and no `done`. The other accepted tests were never listed.
   - *Also:* With `c0` to `c11`, each with `o0` to `o7`, accept question 1 and answer the next with
     `stop`. After a pause of 1, 2 or 4 minutes, all 4,160 lines came. After 6, 8, 10 or 14, about
     1,850 did, and then a reset. With 8, 20, 32 or 64 such categories, the whole report came after
     each of those pauses. So the size matters, and the sizes that fail may differ on another
     machine.
2. **A line sent during a pause of 3 seconds loses the end of such a report.**
   - *Input:* Accept the same 3,600 questions, wait 3 seconds, send a blank line, and then read.
   - *Right answer:* The whole report. NOTES.md says of the time limits that "anything that arrives
     restarts them, even a blank line", so a caller may well send one to keep its call alive.
   - *What it did:* In two runs, 2,979 and 3,558 tests came, and then a reset, with no `error` and
     no `done`. Repeating the last `accept` did the same. With no line, or a blank one after just 1
     second, the report was whole.
   - *Also:* In the call above that stops, a blank line or a second `stop` after 3 seconds cut the
     report to under 1,900 lines with 9, 10 or 12 categories, but not with 8, 14, 16, 20 or 32.

### What else I tried
- 600 random calls without `tested`, half with a garage, against a build from before the ticket.
  Every reply was the same, and so it was with `"tested":[]`.
- 100 plans carried on three questions at a time, each call bringing the last one's tests. The tests
  kept their order, and the gaps were those of a single call. The ticket's new software version
  took 6 more cars.
- Refusing or withdrawing everything in garages of 5,000 vehicles, and 100,000 refusals in the
  widest plan, which ended with `too_many_refusals` and a full report.
- Plans of versions that depend on each other in chains and trees, and callers who lack some pairs
  and don't say which.
- A full server, a small call beside four heavy ones, and a caller who closes its sending side.
- Whether errors name the vehicle or the entry, with long, quoted and non-ASCII names.

### For the owner to decide
README.md allows this, as `undecided`.

1. **A plain rule about versions leaves easy pairs untested.** Take `c0` to `c15`, each with the
   versions `o0` to `o15`, and forbid each category an older version than the one before it. Accept
   everything. The call finishes in 3 s with 1,740 pairs `undecided`, and 217 of them have a
   permitted car. One is `c0` o2 with `c11` o7, which needs only o2 up to `c10` and o7 from there
   on. With 32 categories, 2,599 pairs that have a car are left out. It also happens when neighbors
   have to be within one version of each other. Unlike the first gap in the review above, every
   option here fits some car. Should such plans be covered in full?
