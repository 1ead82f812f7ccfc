// The protocol's messages. Each is one line of JSON, whose "type" says which message it is.
import json { Json }
import ./call { Ending }
import ./garage { Listing }
import ./plan { Catalog, Invalid, Name, Named }
import ./reasons { Attempts, Reason, default_attempts }
import ./tested { Entry, NamedTest }

pub const max_line_size = 1 << 20

pub type FromCaller =
  | start(Start)
  | accept(Acceptance)
  | refuse(Refusal)
  | withdraw(Withdrawal)
  | stop

pub FromCaller is Json { tag = :member("type") }

pub data Start {
  update: Name,
  options: Catalog,
  forbidden: List<Named> = [],
  attempts: Attempts = default_attempts,
  garage: Listing? = none,
  tested: List<json.RawJson> = [],  // `Opening.new` reads these, one at a time.
}

pub Start is Json { null_is_none = false }

// A start, and the entries of its `tested`.
pub data Opening { start: Start, entries: List<Entry> }

pub data Acceptance { id: Int }
pub data Refusal { id: Int, lacking: Named = Map() }
pub data Withdrawal { id: Int }

pub type FromServer =
  | started(Started)
  | ask(Question)
  | test(Test)
  | gap(Gap)
  | done(Summary)
  | error(Problem)

pub FromServer is Json { tag = :member("type") }

pub data Started { update: Text, total: Int }
pub data Question { id: Int, car: Named, vehicle: Name?, covered: Int }
pub data Test { car: Named, vehicle: Name? }
pub data Gap { pair: Named, reason: Reason }

pub data Summary {
  ending: Ending,
  tests: Int,
  vehicles: Int?,
  refused: Int,
  covered: Int,
  gaps: Int,
  total: Int,
}

pub data Problem { code: Code, message: Text }
pub type Code = invalid | busy | too_long | timed_out | full | shutting_down

// What a first line is read as. Only a garage makes `withdraw` a message, so here it's as unknown
// as any other type. The answers are listed, though only a start will do, because the JSON reader
// words its errors from these cases. Rewording those of `FromCaller` wouldn't give the same ones,
// since the reader finds a bad withdrawal's faults in another order than an unknown message's.
type FirstLine = start(Start) | accept(Acceptance) | refuse(Refusal) | stop
FirstLine is Json { tag = :member("type") }

pub fn decode_opening(line: [u8]) -> Opening {
  message = decode_as<FirstLine>(line) catch Invalid(e) {
    return opening_with_unreadable_entry(line) else fail e
  }

  :start(start) = take message else fail Invalid { message: "the first message must be a start" }
  Opening(start)
}

pub fn decode_answer(line: [u8], has_garage: Bool) -> FromCaller {
  if has_garage { return decode_as<FromCaller>(line) }

  answer: FromCaller? = decode_as<FromCaller>(line) catch _ { none }
  if answer is some(known) and known is not :withdraw(_) { return known }

  // Without a garage, a withdrawal or a bad line is treated as it would be if it came first.
  :start(decode_opening(line).start)
}

// An unknown field is an error, or a misspelled "forbidden" would forbid nothing.
fn decode_as<T: Json + Owned>(line: [u8]) -> T {
  json.decode_strict<T>(line) catch e { fail Invalid { message: e.public_message() } }
}

// An error in an entry has to give the entry's place, but the strict reader fails the whole line
// for a key that's repeated in one. So a line that it fails is read again, leniently. That lets
// nothing bad through, since this only returns a start that will be rejected for an entry.
fn opening_with_unreadable_entry(line: [u8]) -> Opening? {
  :start(start) = json.decode<FirstLine>(line) catch _ { return none } else return none
  opening = Opening(start)
  if opening.entries.last() is some(:unreadable(_)) { opening } else { none }
}

// The entries after an unreadable one don't matter, since the start will be rejected.
fn Opening.new(take start: Start) -> Opening {
  var entries = List<Entry>()
  for raw in start.tested {
    named = decode_as<NamedTest>(raw.text()) catch Invalid(e) {
      entries.push(:unreadable(e))
      break
    }

    entries.push(:readable(named))
  }

  Opening { start, entries }
}

pub fn encode(message: FromServer) -> Text { "{json.encode(message)}\n" }

pub fn error_line(code: Code, message: Str) -> Text { encode(:error(Problem { code, message })) }
