// The protocol's messages. Each is one line of JSON, whose "type" says which message it is.
import json { Json }
import ./call { Ending }
import ./garage { Listing }
import ./plan { Catalog, Invalid, Name, Named }
import ./reasons { Attempts, Reason, default_attempts }
import ./tested { Entry, NamedTest }

pub const max_line_size = 1 << 20

pub type FromCaller =
  | start(Start)
  | accept(Acceptance)
  | refuse(Refusal)
  | withdraw(Withdrawal)
  | stop

pub FromCaller is Json { tag = :member("type") }

// The error for an unknown message lists the known ones, and only a garage makes `withdraw` one.
type WithoutGarage = start(Start) | accept(Acceptance) | refuse(Refusal) | stop
WithoutGarage is Json { tag = :member("type") }

pub data Start {
  update: Name,
  options: Catalog,
  forbidden: List<Named> = [],
  attempts: Attempts = default_attempts,
  garage: Listing? = none,
  tested: List<json.RawJson> = [],  // `decode_entries` reads these, one at a time.
}

pub Start is Json { null_is_none = false }

pub data Acceptance { id: Int }
pub data Refusal { id: Int, lacking: Named = Map() }
pub data Withdrawal { id: Int }

pub type FromServer =
  | started(Started)
  | ask(Question)
  | test(Test)
  | gap(Gap)
  | done(Summary)
  | error(Problem)

pub FromServer is Json { tag = :member("type") }

pub data Started { update: Text, total: Int }
pub data Question { id: Int, car: Named, vehicle: Name?, covered: Int }
pub data Test { car: Named, vehicle: Name? }
pub data Gap { pair: Named, reason: Reason }

pub data Summary {
  ending: Ending,
  tests: Int,
  vehicles: Int?,
  refused: Int,
  covered: Int,
  gaps: Int,
  total: Int,
}

pub data Problem { code: Code, message: Text }
pub type Code = invalid | busy | too_long | timed_out | full | shutting_down

// An unknown field is an error, or a misspelled "forbidden" would forbid nothing.
fn decode_as<T: Json + Owned>(line: [u8]) -> T {
  json.decode_strict<T>(line) catch e { fail Invalid { message: e.public_message() } }
}

pub fn decode(line: [u8], has_garage: Bool) -> FromCaller {
  if has_garage { return decode_as<FromCaller>(line) }

  message = decode_as<WithoutGarage>(line) catch Invalid(e) {
    return :start(start_with_unreadable_entry(line) else fail e)
  }

  match take message {
    :start(start) => :start(start)
    :accept(acceptance) => :accept(acceptance)
    :refuse(refusal) => :refuse(refusal)
    :stop => :stop
  }
}

// A key that's repeated in an entry fails the whole line, with no word of where. So this reads the
// line leniently, but only returns a start that will be rejected for an entry.
fn start_with_unreadable_entry(line: [u8]) -> Start? {
  :start(start) = json.decode<WithoutGarage>(line) catch _ { return none } else return none
  if decode_entries(start.tested).last() is some(:unreadable(_)) { start } else { none }
}

// The entries after an unreadable one don't matter, since the start will be rejected.
pub fn decode_entries(tested: [json.RawJson]) -> List<Entry> {
  var entries = List<Entry>()
  for raw in tested {
    named = decode_as<NamedTest>(raw.text()) catch Invalid(e) { return entries + [:unreadable(e)] }
    entries.push(:readable(named))
  }

  entries
}

pub fn encode(message: FromServer) -> Text { "{json.encode(message)}\n" }

pub fn error_line(code: Code, message: Str) -> Text { encode(:error(Problem { code, message })) }
