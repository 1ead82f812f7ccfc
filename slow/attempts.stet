// Takes up to a minute. PROGRAM is the built server, and PORT is a free port.
import ../test/support/caller { call, check, with_server }

// The caller lacks one option and doesn't say which, but wants every car tried before it's a gap.
fn main() {
  with_server(port => {
    started = Clock.monotonic()
    report = call(port, "patient", List.filled(16, 2), [], car => {
      check(Clock.monotonic() - started < 5m, "the questions shouldn't get slower and slower")
      car[0] != 0
    }, attempts: 1_000_000)

    check(
      report.refused == 32_768 and report.gaps == 30,
      "each car with the option should be tried",
    )
  })
}
