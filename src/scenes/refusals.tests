// What a refusal rules out, and when a pair is given up.
import json
import server/scenarios
import ./client { send, send_all, with_server }
import ./messages { Start, accept, free_start, named, refuse, small_start, stop }
import ./replies { cars, field, gaps_for, of_type, option_names }

test "one refusal can rule out an option" with scenarios {
  with_server(() => {
    _ = send("a", small_start().line())
    expect send("a", refuse(1, lacking: named("ev")))
      == [`{"type":"ask","id":2,"car":{"engine":"v8","region":"US"},"covered":0}`]
    expect send("a", accept(2))[1..3] == [
      `{"type":"gap","pair":{"engine":"ev","region":"EU"},"reason":"unavailable"}`,
      `{"type":"gap","pair":{"engine":"ev","region":"US"},"reason":"unavailable"}`,
    ]
  })
}

test "the caller chooses when to give up on a pair, and a call that's stopped says so"
    with scenarios {
  with_server(() => {
    _ = send("a", Start { ..small_start(), attempts: 1 }.line())
    lines = send_all([refuse(1), stop()])
    expect lines.has(`{"type":"gap","pair":{"engine":"ev","region":"US"},"reason":"given_up"}`)
  })
}

// Runs a call that forbids nothing, refusing just the cars with both ev and EU. Returns every line.
fn refuse_ev_in_eu(versions: Int, attempts: Int) -> List<Text> {
  var lines = send("a", Start { ..free_start(versions), attempts }.line())
  while of_type(lines.last_items(1), "ask") is [question] {
    id = json.parse(question).at("id").int()
    is_refused = option_names(question, "car")[..2] == ["ev", "EU"]
    lines.append(send("a", if is_refused { refuse(id) } else { accept(id) }))
  }

  lines
}

test "a pair whose only car was refused is unavailable, though it's out of attempts"
    with scenarios {
  with_server(() => {
    expect refuse_ev_in_eu(versions: 0, attempts: 1).last_items(3) == [
      `{"type":"gap","pair":{"engine":"ev","region":"EU"},"reason":"unavailable"}`,
      `{"type":"done","ending":"finished","tests":3,"refused":1,"covered":3,"gaps":1,"total":4}`,
      "(closed)",
    ]
  })
}

test "a pair whose last attempt was its last car is unavailable" with scenarios {
  with_server(() => {
    lines = refuse_ev_in_eu(versions: 2, attempts: 2)
    done = of_type(lines, "done")
    expect field(done, "ending") == `"finished"` and gaps_for(lines, "unavailable") == ["ev+EU"]
    expect field(done, "refused") == "2" and field(done, "covered") == "11"
  })
}

test "a pair is only given up while it has a car left" with scenarios {
  with_server(() => {
    lines = refuse_ev_in_eu(versions: 4, attempts: each(1, 2, 3, 4))
    asked = cars(lines, "ask").count(car => car.starts_with("ev/EU/"))
    expect gaps_for(lines, if asked < 4 { "given_up" } else { "unavailable" }).has("ev+EU")
  })
}
