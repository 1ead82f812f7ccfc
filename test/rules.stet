// Runs the built server on large plans whose pairings follow a plain rule.
import net
import ./support/caller { Named, call, check, pairing, pigeonholes, with_server }

fn main() {
  with_server(port => {
    versions(port)
    useless_option(port)
  })
}

// Forbids the versions of neighboring categories that don't go together. Each category has 16.
fn chain(categories: Int, go_together: fn(Int, Int) -> Bool) -> List<Named> {
  var forbidden = List<Named>()
  for at in 1..categories {
    for a in 0..16 {
      for b in 0..16 {
        if not go_together(a, b) { forbidden.push(pairing(at - 1, a, at, b)) }
      }
    }
  }

  forbidden
}

fn versions(port: net.Port) {
  for (categories, covered, gaps) in [(16, 16_320, 12_600), (32, 67_456, 55_800)] {
    forbidden = chain(categories, (a, b) => a <= b)
    report =
      call(port, "rising", List.filled(categories, 16), forbidden, _ => true, reason: "impossible")
    check(report.covered == covered and report.gaps == gaps, "rising versions should be covered")
  }

  var has_longest_climb = false
  close = call(port, "close", List.filled(16, 16), chain(16, (a, b) => (a - b).abs() <= 1), car => {
    if car[0] == 0 and car[14] == 14 { has_longest_climb = true }
    true
  }, reason: "impossible")

  check(close.covered == 17_560 and close.gaps == 10_010, "close versions should be covered")
  check(has_longest_climb, "a pair that leaves no choice between its options should be covered")
}

// The ECUs need different addresses, and the legacy gateway, which is option 0, leaves one too few.
fn useless_option(port: net.Port) {
  for (ecus, covered) in [(13, 12_337), (20, 72_600)] {
    forbidden = pigeonholes(ecus, ecus, first: 1)
      + List.filled_by(ecus, at => pairing(0, 0, at + 1, ecus - 1))
    report = call(port, "ecus", [2] + List.filled(ecus, ecus), forbidden, _ => true)

    // No permitted car has legacy, so its pairs are all among the gaps.
    check(
      report.covered == covered and report.gaps == ecus * (ecus - 1),
      "only legacy's pairs should be gaps",
    )
  }
}
