// Takes a few minutes. PROGRAM is the built server, and PORT is a free port.
import ../test/support/caller { call, check, with_server }

fn main() {
  with_server(port => {
    report = call(port, "refused", [170, 170, 170], [], _ => false)
    check(report.refused == 100_000, "a call should end after 100,000 refusals")
  })
}
