# Test Fleet Picker

A TCP server that picks a short list of test cars in which every pair of options appears. You send
the options and the forbidden pairings. It proposes one car at a time, asks whether you can supply
it, works around your refusals, and ends with the test list and the pairs that are still missing. If
you list your garage, it also says which vehicle to book for each test, and what the garage lacks.
If you bring the cars that you've already tested, it carries on from those.

    stet build
    tmp/main --listen 127.0.0.1:9000

It saves nothing and doesn't check who is calling, so listen only on a network that you trust.

## A call
One connection carries one call, and each message is a line of JSON. You can type this into
`nc 127.0.0.1 9000`. Your lines are marked `>`.

    > {"type":"start","update":"ota-1","options":{"engine":["ev","v8"],"region":["EU","US"]},"forbidden":[{"engine":"v8","region":"EU"}]}
    {"type":"started","update":"ota-1","total":3}
    {"type":"ask","id":1,"car":{"engine":"ev","region":"US"},"covered":0}
    > {"type":"accept","id":1}
    {"type":"ask","id":2,"car":{"engine":"ev","region":"EU"},"covered":1}
    > {"type":"refuse","id":2}
    {"type":"ask","id":3,"car":{"engine":"v8","region":"US"},"covered":1}
    > {"type":"accept","id":3}
    {"type":"test","car":{"engine":"ev","region":"US"}}
    {"type":"test","car":{"engine":"v8","region":"US"}}
    {"type":"gap","pair":{"engine":"ev","region":"EU"},"reason":"unavailable"}
    {"type":"done","ending":"finished","tests":2,"refused":1,"covered":2,"gaps":1,"total":3}

`total` counts the pairs of options from different categories that you didn't forbid, and `covered`
those that are in a car that you've accepted or brought. At the end, `covered + gaps = total`.

| You send | To |
|-|-|
| `start` | Begin. `forbidden`, `garage` and `tested` are optional. So is `"attempts":10`, the number of unexplained refusals after which the server stops aiming at a pair. |
| `accept` | Add the car to the test list. |
| `refuse` | Turn the car down. If you know why, name one or two of its options, as in `"lacking":{"engine":"v8"}`, and you won't be asked for another car that has that option or pair. That saves many questions. |
| `withdraw` | With a garage, take the question's vehicle out for the rest of the call. It isn't a refusal, so it uses no attempt, and you may be asked for the same car in another vehicle. That vehicle's accepted tests stand. |
| `stop` | Get the report now, in place of answering: `{"type":"stop"}`. |

| A gap's `reason` | Meaning |
|-|-|
| `impossible` | Every car with this pair has a forbidden pairing. |
| `not_in_garage` | There are permitted cars with this pair, but no vehicle that you listed, withdrawn or not, can be one. These are your shopping list. |
| `unavailable` | There are permitted cars with this pair, in your garage if you gave one, but your refusals and withdrawals leave none of them. |
| `given_up` | You refused `attempts` cars that were aimed at it. Another might be available. A call that finishes says `unavailable` instead if it can tell that none is left. |
| `undecided` | The pairings are so tangled that the search couldn't tell whether a car is left, or else whether it's the plan, the garage or your answers that leave none. The hard pairs in a round share one budget, so a car may well exist, though not in a fixed vehicle that's left. |
| `untried` | The call ended first: its `ending` is `stopped` or `too_many_refusals`. |

A forbidden pairing links two categories. If the links form chains or trees, with no loop, and you
have no garage and accept everything, no pair is `undecided`.

An option that's in no car can mislead the searches for other pairs. So if some option is in none of
your tests by the end, each `undecided` pair whose two options are both in tests gets a second
round, with a new budget, in which such options are tried last. That's the limit: there's no third
round, and none for a pair with an option that's in no test, or if every option is in one. A pair
that's hard for another reason may still be `undecided`.

An error is `{"type":"error","code":…,"message":…}`. After an `invalid` answer, the question still
stands. Any other error closes the connection: an `invalid` start, `busy` (that update already has a
call open), `too_long`, `timed_out`, `full` or `shutting_down`.

**Limits:** 2 to 64 categories, 512 options in all, 5,000 vehicles, names of 1 to 100 bytes, lines
of 1 MiB (the garage and the tested cars are all in one), and 100,000 refusals in a call. With 64
categories of 8 options, it covers the 129,024 pairs with about 175 cars, in about a second.

**Time limits:** You may be silent for a minute before your `start`. After it, you may pause for 15
minutes at a time, before an answer or while you read the report. Whatever you send once the call
has ended is ignored, except that it restarts the 15 minutes. The connection closes after `done`.
- The server only sees you read when your system takes more of the report, which it does in steps,
  usually of up to 400 KB. If you read less than that in 15 minutes, send a blank line now and then.
- There's no limit on the total time. But once your system has the whole report, the server only
  ignores your lines for an hour, or until it needs the room for another call. After that a line
  gets a reset, and some systems then drop what you haven't read.

## A call with a garage
`garage` gives each vehicle's name, and what it can be set up as. A vehicle can be any car that
takes each option from its lists, and a category that's left out allows all its options. Here A can
be set up for either region. B is *fixed*, since it has no choice in any category.

    > {"type":"start","update":"ota-2","options":{"engine":["ev","v8"],"region":["EU","US"]},"garage":{"A":{"engine":["ev"]},"B":{"engine":["ev"],"region":["US"]}}}
    {"type":"started","update":"ota-2","total":4}
    {"type":"ask","id":1,"car":{"engine":"ev","region":"EU"},"vehicle":"A","covered":0}
    > {"type":"accept","id":1}
    {"type":"ask","id":2,"car":{"engine":"ev","region":"US"},"vehicle":"A","covered":1}
    > {"type":"withdraw","id":2}
    {"type":"ask","id":3,"car":{"engine":"ev","region":"US"},"vehicle":"B","covered":1}
    > {"type":"accept","id":3}
    {"type":"test","car":{"engine":"ev","region":"EU"},"vehicle":"A"}
    {"type":"test","car":{"engine":"ev","region":"US"},"vehicle":"B"}
    {"type":"gap","pair":{"engine":"v8","region":"EU"},"reason":"not_in_garage"}
    {"type":"gap","pair":{"engine":"v8","region":"US"},"reason":"not_in_garage"}
    {"type":"done","ending":"finished","tests":2,"vehicles":2,"refused":0,"covered":2,"gaps":2,"total":4}

Of the vehicles that can be the car and aren't withdrawn, a question names the first listed that's
already in an accepted test, or else the first listed. A refusal is of the car, whichever vehicle
could be it. `vehicles` counts the different vehicles in the tests, and `total` doesn't depend on
the garage.

An unknown or repeated category or option, an empty list or a repeated vehicle makes the start
`invalid`, and the message names the vehicle. Vehicles may be alike, and one that can only be
forbidden cars is just never offered.

## A call that carries on
`tested` lists the cars that you already have, from an earlier release or a call that was cut off.
They count as accepted before the first question, in the order given, so you're only asked for what
they lack. If they leave nothing to ask for, the report follows `started` at once.

    > {"type":"start","update":"ota-3","options":{"engine":["ev","v8"],"region":["EU","US"]},"forbidden":[{"engine":"v8","region":"EU"}],"tested":[{"car":{"engine":"ev","region":"US"}},{"car":{"engine":"v8","region":"US"}}]}
    {"type":"started","update":"ota-3","total":3}
    {"type":"ask","id":1,"car":{"engine":"ev","region":"EU"},"covered":2}
    > {"type":"accept","id":1}
    {"type":"test","car":{"engine":"ev","region":"US"}}
    {"type":"test","car":{"engine":"v8","region":"US"}}
    {"type":"test","car":{"engine":"ev","region":"EU"}}
    {"type":"done","ending":"finished","tests":3,"refused":0,"covered":3,"gaps":0,"total":3}

An entry is a `test` line without its `type`. Its car has one of the plan's options from every
category, in any order, and no forbidden pairing. With a garage it also names a listed vehicle that
can be the car, as in `"vehicle":"A"`, and that vehicle is then already in a test. Without one, it
has no `vehicle`. A bad entry makes the start `invalid`, and the message gives the place of the
first, counting from 1, as in `tested entry 2: engine has no option v6`.

Every test has to cover a new pair. So a car that adds none to those before it, such as a repeat, is
left out: it isn't among the tests, and doesn't book its vehicle.

## What's proved and what's tested
The proofs run from your message, once its JSON has been read, to each reply before it's written as
JSON. They say what's true of a reply that's sent, and not that one always comes. Nor do they say
how much gets covered: they'd allow a call that ended early with its pairs `untried`, or that left
`undecided` every pair that no fixed vehicle has.

**Proved,** for every plan and whatever you answer:
- **Your plan.** It's rejected just when its options or pairings make no sense or are over the
  limits. Otherwise the call has exactly your options and your forbidden pairings, and each car and
  pair is sent under the names that you gave.
- **Your garage.** It's rejected just when a list is empty, repeats an option or names something
  that isn't in the plan, or there are too many vehicles. Otherwise the call has exactly your
  vehicles, in your order.
- **The cars that you bring.** They're rejected just when an entry can't be read or breaks the rules
  above. Otherwise the list begins with exactly those that cover a new pair, in your order and your
  vehicles. No pair in any car that you brought is reported as a gap.
- **The vehicles.** A question names a vehicle that can be its car and that you haven't withdrawn,
  chosen by the rule above, and its test names the same one. Without a garage, no reply has a
  `vehicle` or `vehicles`.
- **Your answers.** After the start, a car joins the list just when you accept its question. A
  refusal rules out that car and those that have what it names as `lacking`, and no others, for the
  rest of the call. A withdrawal takes out that question's vehicle for good, and changes no test or
  refusal. A fair answer is never turned down, and an `invalid` one changes nothing.
- **The numbers.** `total`, `covered` in each question and the counts in `done` are exact, and only
  cars that you accepted or brought count as coverage.
- **The report.** It lists each accepted car in order, and then each pair that's still missing,
  once. If the call `finished`, no gap is `untried`.
- **The reasons.** If a pair is:
  - `impossible`, no permitted car has it.
  - `not_in_garage`, some permitted cars have it, and no listed vehicle can be any of them.
  - `unavailable`, some permitted cars have it, in your garage if you gave one, and your refusals
    and withdrawals rule them all out.
  - `given_up`, you refused at least `attempts` cars that had it.
  - `undecided`, no fixed vehicle that's left could cover it.
- **Accepting everything.** If you accept every question and the call finishes, each pair that your
  garage can supply in a permitted car is covered or `undecided`.
- **Other calls.** A call only starts once it has reserved its update. The server's table of
  reservations never gives out an update that's taken, and reserving or freeing one leaves the
  others as they were.

**Checked on every proposal,** by a check that's proved to be right and that no proposal can skip:
the car has one option from each category, has no forbidden pairing, covers a new pair, hasn't been
refused, has nothing that you said you lack, and fits a vehicle that's left. Choosing the pair to
aim at and improving the car are only tested. If they ever gave a bad car, the connection would be
dropped and the car wouldn't be sent.

**Only tested,** mostly against a model that lists every car:
- Reading and writing the JSON, which is also what rejects an unknown field, a name of the wrong
  length, or a category or vehicle that's listed twice.
- Errors, time limits, the limit on a line and shutting down.
- That the whole report reaches you, whatever you send meanwhile and wherever you pause.
- That the error for a bad `tested` entry gives the right place.
- That a call ends, and ends early only at your `stop` or at the limit on refusals.
- That a call keeps its update until it ends, and no longer.
- That every call goes through that one table, and so that a second call for an update is `busy`.
- That a pair is only `undecided` after a search has run out of budget, and that none is if the
  links have no loop, there's no garage and you accept everything.
- The second round for `undecided` pairs.
- That the refusals behind `given_up` were unexplained ones of cars aimed at that pair, and that a
  finished call doesn't say `given_up` once it can tell that no car is left.
- That the list from fixed vehicles is about as short as always taking the one with the most new
  pairs. On the tests' random garages, it's at most a tenth longer.
- That calls which run side by side get the replies that they'd get alone. They do share the
  machine, so one can slow another.

The list's length and the guesses about unexplained refusals are heuristics, so the list isn't
always the shortest, and a pair may be given up although some car could have covered it.
