// Every time limit that README.md gives a caller.
import server/listener { Connection }

// How long a caller may pause during a call, whether it owes an answer or is reading the report.
// Somebody may have to go and look for a car.
pub const max_pause = 15m

// How long the listener lets a caller go without sending, and without reading what it was sent. In
// the report, input has to restart the limit on reading, and the listener's wouldn't. So there that
// one is off, and `deliver` times `max_pause` itself.
pub table Phase | max_silence: Duration | max_unread: Duration {
  before_start  | 1m                    | 1m
  questions     | max_pause             | max_pause
  report        | max_pause             | forever
}

pub fn Phase.begin(self, edit connection: Connection) {
  connection.idle_timeout = @max_silence
  connection.write_timeout = @max_unread
}

// Once a call is over, the listener ignores the caller's lines, which would otherwise get a reset.
// It stops when the caller closes its end or is silent for this long, and after four times this
// long at the latest. That's README.md's hour after the report.
pub const close_wait = max_pause

pub const shutdown_timeout = 4s
