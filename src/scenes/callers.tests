// Several callers at once, a full server, and a shutdown.
import tasks
import server/scenarios { checkpoint, close, send_sigterm, wait }
import ./client { receive, send, serve_two_calls, with_server }
import ./messages { accept, free_start, refuse, small_start }
import ./replies { fatal_error, field }

// Runs a call to its end, refusing one question, and returns the last lines.
fn refuse_one(update: Str, refused: Int) -> List<Text> {
  var lines = send(update, small_start(update).line())
  for id in 1..=3 {
    lines = send(update, if id == refused { refuse(id) } else { accept(id) })
  }

  lines
}

test "of several calls that start at once for one update, just one runs" with scenarios {
  with_server(() => {
    replies =
      simulate(only: [], () => tasks.map_index(3, i => send("client-{i}", small_start().line())))
    turned_away = replies.filter(lines => lines.has("(closed)"))
    expect turned_away.map(lines => fatal_error(lines)) == ["busy", "busy"]
  })
}

test "an update stays held when other callers are turned away or finish" with scenarios {
  with_server(() => {
    _ = send("a", small_start().line())
    expect fatal_error(send("b", small_start().line())) == "busy"
    _ = refuse_one("ota-2", 1)
    expect fatal_error(send("c", small_start().line())) == "busy"
    expect field(send("a", accept(1)), "covered") == "1"
  })
}

test "a start for a busy update is read, but its plan isn't checked" with scenarios {
  with_server(() => {
    _ = send("a", free_start().line())
    expect fatal_error(send("b", free_start().forbidding(["v6/EU"]).line())) == "busy"
    expect fatal_error(send("c", free_start().line_with("forbiden", "[]"))) == "invalid"
  })
}

test "calls for different updates don't affect each other" with scenarios {
  with_server(() => {
    alone = List.filled_by(3, i => refuse_one("alone-{i}", i + 1))
    together = simulate(only: [], () => tasks.map_index(3, i => refuse_one("ota-{i}", i + 1)))
    expect together == alone and Set.of(alone).size == 3
  })
}

type Ending = finished | dropped | timed_out | bad_plan

test "an update is free again however its call ends" with scenarios {
  ending = each(Ending.all)
  with_server(() => {
    match ending {
      :finished => _ = refuse_one("ota-1", 1)
      :dropped => {
        _ = send("a", small_start().line())
        close("a")
        wait(1s)
      }
      :timed_out => {
        _ = send("a", small_start().line())
        wait(16m)
      }
      :bad_plan => _ = send("a", small_start().line().replace(`"US"`, `"EU"`))
    }

    expect send("b", small_start().line())[0] == `{"type":"started","update":"ota-1","total":3}`
  })
}

test "a full server turns a newcomer away, and keeps the calls that it has" with scenarios {
  scenarios.run(serve_two_calls, () => {
    _ = send("a", small_start("ota-1").line())
    _ = send("b", small_start("ota-2").line())
    wait(10m)
    expect fatal_error(send("c", small_start("ota-3").line())) == "full"
    expect field(send("a", accept(1)), "covered") == "1"
    expect field(send("b", accept(1)), "covered") == "1"

    close("a")
    wait(5s)
    expect send("d", small_start("ota-3").line())[0]
      == `{"type":"started","update":"ota-3","total":3}`
  })
}

test "a shutdown doesn't wait for an answer" with scenarios {
  with_server(() => {
    _ = send("a", small_start().line())
    since = checkpoint()
    send_sigterm()
    expect fatal_error(receive("a")) == "shutting_down"
    expect since.exit_codes() == [0]
  })
}
