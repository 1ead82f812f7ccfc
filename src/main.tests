// A whole call, and lines that aren't what the server expects. The other subjects are in scenes/.
import server/scenarios
import ./scenes/client { exchange, send, send_all, with_server }
import ./scenes/messages {
  Start, accept, entry, free_start, named, refuse, small_start, stop, withdraw,
}
import ./scenes/replies { fatal_error, field, invalid_message }

test "a whole call, with one refusal" with scenarios {
  with_server(() => {
    expect send("a", small_start().line()) == [
      `{"type":"started","update":"ota-1","total":3}`,
      `{"type":"ask","id":1,"car":{"engine":"ev","region":"US"},"covered":0}`,
    ]
    expect send("a", accept(1))
      == [`{"type":"ask","id":2,"car":{"engine":"ev","region":"EU"},"covered":1}`]
    expect send("a", refuse(2))
      == [`{"type":"ask","id":3,"car":{"engine":"v8","region":"US"},"covered":1}`]
    expect send("a", accept(3)) == [
      `{"type":"test","car":{"engine":"ev","region":"US"}}`,
      `{"type":"test","car":{"engine":"v8","region":"US"}}`,
      `{"type":"gap","pair":{"engine":"ev","region":"EU"},"reason":"unavailable"}`,
      `{"type":"done","ending":"finished","tests":2,"refused":1,"covered":2,"gaps":1,"total":3}`,
      "(closed)",
    ]
  })
}

test "lines may come all at once, and end in a carriage return and a newline" with scenarios {
  lines: List<Text> = [small_start().line(), accept(1), refuse(2), accept(3)]
  with_server(() => {
    replies = exchange("b", lines.join("\r\n") + "\r\n")
    expect replies.size == 9 and replies == send_all(lines)
  })
}

test "a caller who stops early gets the report so far" with scenarios {
  with_server(() => {
    _ = send("a", small_start().line())
    _ = send("a", accept(1))
    expect send("a", stop()) == [
      `{"type":"test","car":{"engine":"ev","region":"US"}}`,
      `{"type":"gap","pair":{"engine":"ev","region":"EU"},"reason":"untried"}`,
      `{"type":"gap","pair":{"engine":"v8","region":"US"},"reason":"untried"}`,
      `{"type":"done","ending":"stopped","tests":1,"refused":0,"covered":1,"gaps":2,"total":3}`,
      "(closed)",
    ]
  })
}

test "a bad answer changes nothing, and the question stands" with scenarios {
  line = each(
    "yes",
    accept(1),
    refuse(1),
    accept(3),
    withdraw(2),
    `{"type":"accept"}`,
    refuse(2, lacking: named("steam")),
    refuse(2, lacking: named("ev")),
    `{"type":"refuse","id":2,"lacking":{"engine":"v8","engine":"v8"}}`,
    `{"type":"refuse","id":2,"type":"accept"}`,
    `{"type":"accept","id":2,"lacking":{"engine":"v8"}}`,
    small_start().line(),
  )
  with_server(() => {
    _ = send("a", small_start().line())
    expect field(send("a", refuse(1)), "car") == `{"engine":"v8","region":"US"}`
    expect field(send("a", line), "code") == `"invalid"`
    expect field(send("a", accept(2)), "covered") == "1"
  })
}

test "a bad first line gets an error, and closes the connection" with scenarios {
  line = each(
    "hello",
    "",
    accept(1),
    small_start(update: "").line(),
    Start { ..small_start(), attempts: 0 }.line(),
    small_start().line().replace("forbidden", "forbiden"),
    small_start().line().replace(`"region":[`, `"engine":[`),
    small_start().forbidding(["v8/Mars"]).line(),
    small_start().line().replace(`"ev"`, "\"{"e".repeat(101)}\""),
    // If a repeated field replaced the first, each of these would lose a forbidden pairing.
    small_start().line_with("forbidden", "[]"),
    small_start().line().replace(`"region":"EU"`, `"region":"EU","region":"US"`),
  )
  with_server(() => { expect fatal_error(send("a", line)) == "invalid" })
}

test "the first message has to be a start" with scenarios {
  with_server(() => {
    expect invalid_message(send("a", accept(1))) == "the first message must be a start"
    expect invalid_message(send("b", stop())) == "the first message must be a start"
    expect invalid_message(send("c", withdraw(1)))
      == `"type": must be start, accept, refuse or stop`
  })
}

test "a start's plan is checked first, then its garage, and then its tested cars" with scenarios {
  bad_entry = free_start().bringing([entry(named("ev"))])
  bad_garage_too = bad_entry.with_garage(["A=any/JP"])
  bad_plan_too = bad_garage_too.forbidding(["v6/EU"])
  with_server(() => {
    expect invalid_message(send("a", bad_plan_too.line())) == "engine has no option v6"
    expect invalid_message(send("b", bad_garage_too.line())) == "vehicle A: region has no option JP"
    expect invalid_message(send("c", bad_entry.line())) == "tested entry 1: the car has no region"
  })
}

test "a line that's too long gets an error" with scenarios {
  with_server(() => {
    expect fatal_error(send("a", " ".repeat((1 << 20) + 1))) == "too_long"
  })
}

test "a line may have 1 MiB, and no more" with scenarios {
  with_server(() => {
    expect field(send("a", free_start().line().pad_end(1 << 20))[..1], "total") == "4"
    expect fatal_error(send("b", free_start().line().pad_end((1 << 20) + 1))) == "too_long"
  })
}
