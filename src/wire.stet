// The protocol's messages. Each is one line of JSON, whose "type" says which message it is.
import json { Json }
import ./call { Ending }
import ./picker { Attempts, Reason, default_attempts }
import ./plan { Catalog, Invalid, Name, Named }

pub const max_line_size = 1 << 20

pub type FromCaller = start(Start) | accept(Acceptance) | refuse(Refusal) | stop
pub FromCaller is Json { tag = :member("type") }

pub data Start {
  update: Name,
  options: Catalog,
  forbidden: List<Named> = [],
  attempts: Attempts = default_attempts,
}

pub data Acceptance { id: Int }
pub data Refusal { id: Int, lacking: Named = Map() }

pub type FromServer =
  | started(Started)
  | ask(Question)
  | test(Test)
  | gap(Gap)
  | done(Summary)
  | error(Problem)

pub FromServer is Json { tag = :member("type") }

pub data Started { update: Text, total: Int }
pub data Question { id: Int, car: Named, covered: Int }
pub data Test { car: Named }
pub data Gap { pair: Named, reason: Reason }
pub data Summary { ending: Ending, tests: Int, refused: Int, covered: Int, gaps: Int, total: Int }
pub data Problem { code: Code, message: Text }
pub type Code = invalid | busy | too_long | timed_out | full | shutting_down

// An unknown field is an error, or a misspelled "forbidden" would forbid nothing.
pub fn decode(line: [u8]) -> FromCaller {
  json.decode_strict<FromCaller>(line) catch e { fail Invalid { message: e.public_message() } }
}

pub fn encode(message: FromServer) -> Text { "{json.encode(message)}\n" }

pub fn error_line(code: Code, message: Str) -> Text { encode(:error(Problem { code, message })) }
