# Test Fleet Picker

A TCP server that picks a short list of test cars in which every pair of options appears. You send
the options and the forbidden pairings. It proposes one car at a time, asks whether you can supply
it, works around your refusals, and ends with the test list and the pairs that are still missing.

    stet build
    tmp/main --listen 127.0.0.1:9000

It saves nothing and doesn't check who is calling, so listen only on a network that you trust.

## A call
One connection carries one call, and each message is a line of JSON. You can type this into
`nc 127.0.0.1 9000`. Your lines are marked `>`.

    > {"type":"start","update":"ota-1","options":{"engine":["ev","v8"],"region":["EU","US"]},"forbidden":[{"engine":"v8","region":"EU"}]}
    {"type":"started","update":"ota-1","total":3}
    {"type":"ask","id":1,"car":{"engine":"ev","region":"US"},"covered":0}
    > {"type":"accept","id":1}
    {"type":"ask","id":2,"car":{"engine":"ev","region":"EU"},"covered":1}
    > {"type":"refuse","id":2}
    {"type":"ask","id":3,"car":{"engine":"v8","region":"US"},"covered":1}
    > {"type":"accept","id":3}
    {"type":"test","car":{"engine":"ev","region":"US"}}
    {"type":"test","car":{"engine":"v8","region":"US"}}
    {"type":"gap","pair":{"engine":"ev","region":"EU"},"reason":"unavailable"}
    {"type":"done","ending":"finished","tests":2,"refused":1,"covered":2,"gaps":1,"total":3}

`total` counts the pairs of options from different categories that you didn't forbid, and `covered`
those that are in a car that you've accepted. At the end, `covered + gaps = total`.

| You send | To |
|-|-|
| `start` | Begin. `forbidden` is optional. So is `"attempts":10`, the number of unexplained refusals after which the server stops aiming at a pair. |
| `accept` | Add the car to the test list. |
| `refuse` | Turn the car down. If you know why, name one or two of its options, as in `"lacking":{"engine":"v8"}`, and you won't be asked for another car that has that option or pair. That saves many questions. |
| `stop` | Get the report now, in place of answering: `{"type":"stop"}`. |

| A gap's `reason` | Meaning |
|-|-|
| `impossible` | Every car with this pair has a forbidden pairing. |
| `unavailable` | There are permitted cars with this pair, but your refusals leave none of them. |
| `given_up` | You refused `attempts` cars that were aimed at it. Another might be available. |
| `undecided` | The pairings are so tangled that the search couldn't tell whether a car is left, or else whether it's the plan or your refusals that leave none. |
| `untried` | The call ended first: its `ending` is `stopped` or `too_many_refusals`. |

An error is `{"type":"error","code":…,"message":…}`. After an `invalid` answer, the question still
stands. Any other error closes the connection: an `invalid` start, `busy` (that update already has a
call open), `too_long`, `timed_out`, `full` or `shutting_down`.

**Limits:** 2 to 64 categories, 512 options in all, names of 1 to 100 bytes, lines of 1 MiB, 100,000
refusals in a call, a minute to start, and 15 minutes for each answer. With 64 categories of 8
options, it covers the 129,024 pairs with about 175 cars, in about a second.

## What's proved and what's tested
**Proved,** of the record that's kept for each call:
- The pairs that count as covered are exactly those in accepted cars, and the gaps are exactly the
  other pairs that have to be tested.
- Each accepted car has no forbidden pairing, and covers a pair that no earlier one did.
- A refusal is never forgotten, and adds nothing to the coverage.

**Checked on every proposal,** by a check that's proved to be right and that no proposal can skip:
the car has one option from each category, has no forbidden pairing, covers a new pair, and hasn't
been refused. The search that suggests it is only tested. If it ever suggested a bad car, the
connection would be dropped and the car wouldn't be sent.

**Only tested:** turning your names into options and back, and the rest of the protocol; that a call
ends; that gaps' reasons are true and `lacking` is obeyed (against a model that lists every car);
and that calls don't affect each other. The list's length and the guesses about unexplained
refusals are heuristics, so the list isn't always the shortest, and a pair may be given up although
some car could have covered it.
