# Test Fleet Picker

An update for a car has to be tried across engines, radios, regions and earlier software versions,
and there are far too many combinations to try them all. This TCP server picks a short list of them
in which every option is tried with every other. It proposes one at a time, asks whether you can
supply it, and works around your refusals.

You give it a *plan*, which has *categories* such as `engine`, each with its *options* such as `ev`
and `v8`. The plan may also *forbid* pairings of two options that never go together.
- A **car** is one option from every category. It's *permitted* if it has no forbidden pairing.
- A **pair** is two options from different categories that you didn't forbid. A car *covers* the
  pairs that it has.
- A **test** is a car that you've accepted.
- A **gap** is a pair that no test covers in the end.

The server finishes with a *report*, which lists the tests, and each gap with its reason.

## Running it
Build the server and start it. It saves nothing and doesn't check who is calling, so listen only on
a network that you trust.

    stet build
    tmp/main --listen 127.0.0.1:9000

Then paste this into bash in another terminal. It submits a plan, accepts the first and third cars
and refuses the second, and prints the server's eight lines, which the next section explains.

    exec 3<>/dev/tcp/127.0.0.1/9000
    echo '{"type":"start","update":"ota-1","options":{"engine":["ev","v8"],"region":["EU","US"]},"forbidden":[{"engine":"v8","region":"EU"}]}' >&3
    echo '{"type":"accept","id":1}' >&3
    echo '{"type":"refuse","id":2}' >&3
    echo '{"type":"accept","id":3}' >&3
    cat <&3
    exec 3<&-

## A call
A *call* is the whole exchange about one update, and has a connection to itself. Each message is a
line of JSON. Here is the same call as it goes if you wait for each question, with your lines marked
`>`.

    > {"type":"start","update":"ota-1","options":{"engine":["ev","v8"],"region":["EU","US"]},"forbidden":[{"engine":"v8","region":"EU"}]}
    {"type":"started","update":"ota-1","total":3}
    {"type":"ask","id":1,"car":{"engine":"ev","region":"US"},"covered":0}
    > {"type":"accept","id":1}
    {"type":"ask","id":2,"car":{"engine":"ev","region":"EU"},"covered":1}
    > {"type":"refuse","id":2}
    {"type":"ask","id":3,"car":{"engine":"v8","region":"US"},"covered":1}
    > {"type":"accept","id":3}
    {"type":"test","car":{"engine":"ev","region":"US"}}
    {"type":"test","car":{"engine":"v8","region":"US"}}
    {"type":"gap","pair":{"engine":"ev","region":"EU"},"reason":"unavailable"}
    {"type":"done","ending":"finished","tests":2,"refused":1,"covered":2,"gaps":1,"total":3}

`total` counts the plan's pairs, and `covered` counts those that are in a test. At the end,
`covered + gaps = total`. Close your end of the connection once you've read `done`.

Two later sections add to this. If you list your *garage* of real vehicles, the server also says
which one to book for each test, and what the garage lacks. If you *bring* the cars that you've
already tested, it carries on from those.

| Your message | What it does |
|-|-|
| `start` | It begins the call. `forbidden`, `garage` and `tested` are optional. So is `"attempts":10`, the number of unexplained refusals after which the server stops aiming at a pair. |
| `accept` | It adds the car to the test list. |
| `refuse` | It turns the car down. If you know why, name one or two of its options, as in `"lacking":{"engine":"v8"}`, and you won't be asked for another car that has that option or pair. That saves many questions. |
| `withdraw` | With a garage, it takes the question's vehicle out for the rest of the call. It isn't a refusal, so it uses no attempt, and you may be asked for the same car in another vehicle. That vehicle's accepted tests stand. |
| `stop` | It gets you the report now. Send `{"type":"stop"}` in place of an answer. |

| A gap's `reason` | Meaning |
|-|-|
| `impossible` | Every car with this pair has a forbidden pairing. |
| `not_in_garage` | There are permitted cars with this pair, but no vehicle that you listed, withdrawn or not, can be one. These are your shopping list. |
| `unavailable` | There are permitted cars with this pair, in your garage if you gave one, but your refusals and withdrawals leave none of them. |
| `given_up` | You refused `attempts` cars that were aimed at it. Another might be available. A call that finishes says `unavailable` instead if it can tell that none is left. |
| `undecided` | The pairings are so tangled that the search couldn't tell whether a car is left, or why none is. [More on that below](#when-a-pair-is-undecided). |
| `untried` | The call ended first: its `ending` is `stopped` or `too_many_refusals`. |

An error is `{"type":"error","code":…,"message":…}`. After an `invalid` answer, the question still
stands. Any other error closes the connection: an `invalid` start, `busy` (that update already has a
call open), `too_long`, `timed_out`, `full` or `shutting_down`.

## A call with a garage
`garage` gives each vehicle's name, and what it can be set up as. A vehicle can be any car that
takes each option from its lists, and a category that's left out allows all its options. Here A can
be set up for either region. B is *fixed*, since it has no choice in any category.

    > {"type":"start","update":"ota-2","options":{"engine":["ev","v8"],"region":["EU","US"]},"garage":{"A":{"engine":["ev"]},"B":{"engine":["ev"],"region":["US"]}}}
    {"type":"started","update":"ota-2","total":4}
    {"type":"ask","id":1,"car":{"engine":"ev","region":"EU"},"vehicle":"A","covered":0}
    > {"type":"accept","id":1}
    {"type":"ask","id":2,"car":{"engine":"ev","region":"US"},"vehicle":"A","covered":1}
    > {"type":"withdraw","id":2}
    {"type":"ask","id":3,"car":{"engine":"ev","region":"US"},"vehicle":"B","covered":1}
    > {"type":"accept","id":3}
    {"type":"test","car":{"engine":"ev","region":"EU"},"vehicle":"A"}
    {"type":"test","car":{"engine":"ev","region":"US"},"vehicle":"B"}
    {"type":"gap","pair":{"engine":"v8","region":"EU"},"reason":"not_in_garage"}
    {"type":"gap","pair":{"engine":"v8","region":"US"},"reason":"not_in_garage"}
    {"type":"done","ending":"finished","tests":2,"vehicles":2,"refused":0,"covered":2,"gaps":2,"total":4}

Of the vehicles that can be the car and aren't withdrawn, a question names the first listed that's
already in an accepted test, or else the first listed. A refusal is of the car, whichever vehicle
could be it. `vehicles` counts the different vehicles in the tests, and `total` doesn't depend on
the garage.

An unknown or repeated category or option, an empty list or a repeated vehicle makes the start
`invalid`, and the message names the vehicle. Vehicles may be alike, and one that can only be
forbidden cars is just never offered.

## A call that carries on
`tested` lists the cars that you already have, from an earlier release or a call that was cut off.
They count as accepted before the first question, in the order given, so you're only asked for what
they lack. If they leave nothing to ask for, the report follows `started` at once.

    > {"type":"start","update":"ota-3","options":{"engine":["ev","v8"],"region":["EU","US"]},"forbidden":[{"engine":"v8","region":"EU"}],"tested":[{"car":{"engine":"ev","region":"US"}},{"car":{"engine":"v8","region":"US"}}]}
    {"type":"started","update":"ota-3","total":3}
    {"type":"ask","id":1,"car":{"engine":"ev","region":"EU"},"covered":2}
    > {"type":"accept","id":1}
    {"type":"test","car":{"engine":"ev","region":"US"}}
    {"type":"test","car":{"engine":"v8","region":"US"}}
    {"type":"test","car":{"engine":"ev","region":"EU"}}
    {"type":"done","ending":"finished","tests":3,"refused":0,"covered":3,"gaps":0,"total":3}

An entry is a `test` line without its `type`. Its car has one of the plan's options from every
category, in any order, and no forbidden pairing. With a garage it also names a listed vehicle that
can be the car, as in `"vehicle":"A"`, and that vehicle is then already in a test. Without one, it
has no `vehicle`. A bad entry makes the start `invalid`, and the message gives the place of the
first, counting from 1, as in `tested entry 2: engine has no option v6`.

Every test has to cover a new pair. So a car that adds none to those before it, such as a repeat, is
left out: it isn't among the tests, and doesn't book its vehicle.

## Limits
A plan may have 2 to 64 categories, and 512 options in all. A garage may have 5,000 vehicles. A name
may have 1 to 100 bytes, and a line 1 MiB, which for a `start` includes the garage and the tested
cars. A call ends after 100,000 refusals. With 64 categories of 8 options, the server covers the
129,024 pairs with about 175 cars, in about a second.

### Time limits
You may be silent for a minute before your `start`. After it, you may pause for 15 minutes at a
time, before an answer or while you read the report. There's no limit on the total time. Whatever
you send once the call has ended is ignored, except that it restarts the 15 minutes.

### Closing the connection
The server closes its side of the connection after `done`, and you should then close yours. Until
you do, or have been silent for 15 minutes, the connection uses one of the server's open files. With
`ulimit -n` at 128, about 110 callers who hadn't closed were enough to keep a new call waiting.

### If you read the report slowly
The server only sees you read when your system takes more of the report, which it does in steps,
usually of up to 400 KB. If you read less than that in 15 minutes, send a blank line now and then.

Once your system has the whole report, the server only ignores your lines for an hour, or until it
needs the room for another call. After that a line gets a reset, and some systems then drop what you
haven't read.

### When a pair is undecided
The server goes through the pairs in a *round*, in which the hard ones share one budget for
searching. A pair is `undecided` if its search ran out before it could tell whether a car is left,
or else whether it's the plan, the garage or your answers that leave none. So a car may well exist,
though not in a fixed vehicle that's left.

A forbidden pairing links two categories. If the links form chains or trees, with no loop, and you
have no garage and accept everything, no pair is `undecided`.

An option that's in no car can mislead the searches for other pairs. So if some option is in none of
your tests by the end, each `undecided` pair whose two options are both in tests gets a second
round, with a new budget, in which such options are tried last. That's the limit: there's no third
round, and none for a pair with an option that's in no test, or if every option is in one. A pair
that's hard for another reason may still be `undecided`.

## What's proved and what's tested
The proofs run from your message, once its JSON has been read, to each reply before it's written as
JSON. They say what's true of a reply that's sent, and not that one always comes. Nor do they say
how much gets covered: they'd allow a call that ended early with its pairs `untried`, or that left
`undecided` every pair that no fixed vehicle has.

**Proved.** These hold for every plan, whatever you answer:
- **Your plan.** It's rejected just when its options or pairings make no sense or are over the
  limits. Otherwise the call has exactly your options and your forbidden pairings, and each car and
  pair is sent under the names that you gave.
- **Your garage.** It's rejected just when a list is empty, repeats an option or names something
  that isn't in the plan, or there are too many vehicles. Otherwise the call has exactly your
  vehicles, in your order.
- **The cars that you bring.** They're rejected just when an entry can't be read or breaks the rules
  above. Otherwise the list begins with exactly those that cover a new pair, in your order and your
  vehicles. No pair in any car that you brought is reported as a gap.
- **The vehicles.** A question names a vehicle that can be its car and that you haven't withdrawn,
  chosen by the rule above, and its test names the same one. Without a garage, no reply has a
  `vehicle` or `vehicles`.
- **Your answers.** After the start, a car joins the list just when you accept its question. A
  refusal rules out that car and those that have what it names as `lacking`, and no others, for the
  rest of the call. A withdrawal takes out that question's vehicle for good, and changes no test or
  refusal. A fair answer is never turned down, and an `invalid` one changes nothing.
- **The numbers.** `total`, `covered` in each question and the counts in `done` are exact, and only
  cars that you accepted or brought count as coverage.
- **The report.** It lists each accepted car in order, and then each pair that's still missing,
  once. If the call `finished`, no gap is `untried`.
- **The reasons.** If a pair is:
  - `impossible`, no permitted car has it.
  - `not_in_garage`, some permitted cars have it, and no listed vehicle can be any of them.
  - `unavailable`, some permitted cars have it, in your garage if you gave one, and your refusals
    and withdrawals rule them all out.
  - `given_up`, you refused at least `attempts` cars that had it.
  - `undecided`, no fixed vehicle that's left could cover it.
- **Accepting everything.** If you accept every question and the call finishes, each pair that your
  garage can supply in a permitted car is covered or `undecided`.
- **Other calls.** A call only starts once it has reserved its update. The server's table of
  reservations never gives out an update that's taken, and reserving or freeing one leaves the
  others as they were.

**Checked on every question.** Before it asks for a car, the server checks that the car has one
option from each category, has no forbidden pairing, covers a new pair, hasn't been refused, has
nothing that you said you lack, and fits a vehicle that's left. That check is proved to be right,
and no car can skip it. Choosing the pair to aim at and improving the car are only tested. If they
ever gave a bad car, the connection would be dropped and the car wouldn't be sent.

**Only tested.** These are checked by tests alone, mostly against a model that lists every car:
- The JSON is read and written correctly. Reading it is also what rejects an unknown field, a name
  of the wrong length, or a category or vehicle that's listed twice.
- Errors, the time limits and the limit on a line work as described, and so does a shutdown.
- The whole report reaches you, whatever you send meanwhile and wherever you pause.
- The error for a bad `tested` entry gives the right place.
- A call ends, and it ends early only at your `stop` or at the limit on refusals.
- A call keeps its update until it ends, and no longer.
- Every call goes through the one table of reservations, so a second call for an update is `busy`.
- A pair is only `undecided` after a search has run out of budget. None is if the links have no
  loop, there's no garage and you accept everything.
- `undecided` pairs get their second round.
- The refusals behind `given_up` were unexplained ones of cars aimed at that pair, and a finished
  call doesn't say `given_up` once it can tell that no car is left.
- The list from fixed vehicles is about as short as always taking the one with the most new pairs.
  On the tests' random garages, it's at most a tenth longer.
- Calls that run side by side get the replies that they'd get alone. They do share the machine, so
  one can slow another.

The list's length and the guesses about unexplained refusals are heuristics, so the list isn't
always the shortest, and a pair may be given up although some car could have covered it.
