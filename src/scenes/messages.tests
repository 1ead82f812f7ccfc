// Writes a caller's messages, and shares no code with the server. To get a bad one that these types
// can't hold, a test edits the line of a good one.
import json { Json }

pub type Named = Map<Text, Text>
pub type Lists = Map<Text, List<Text>>

type Message = start(Start) | accept(Answer) | refuse(Answer) | withdraw(Answer) | stop
Message is Json { tag = :member("type") }

// A field that's none is left out.
pub data Start {
  update: Text = "ota-1",
  options: Lists,
  attempts: Int? = none,
  tested: List<json.RawJson>? = none,
  garage: Map<Text, Lists>? = none,
  forbidden: List<Named>? = none,
}

data Answer { id: Int, lacking: Named? = none }

pub fn Start.line(self) -> Text { json.encode(Message.start(self)) }

pub fn accept(id: Int) -> Text { json.encode(Message.accept(Answer { id })) }

pub fn refuse(id: Int, lacking: Named? = none) -> Text {
  json.encode(Message.refuse(Answer { id, lacking }))
}

pub fn withdraw(id: Int) -> Text { json.encode(Message.withdraw(Answer { id })) }

pub fn stop() -> Text { json.encode(Message.stop) }

// An entry of `tested`.
pub fn entry(car: Named, vehicle: Text? = none) -> Text { json.encode(Entry { car, vehicle }) }

data Entry is Json { car: Named, vehicle: Text? }

// Names the options in a setup such as "ev/EU/s1", in which "any" leaves a category out.
pub fn named(setup: Str) -> Named {
  var options = Named()
  for at, option in setup.split('/').list() {
    if option != "any" {
      options[["engine", "region", "software", "color"][at]] = option
    }
  }

  options
}

// Two engines and two regions, and so four pairs, with these software versions if there are any.
pub fn free_start(versions: Int = 0) -> Start {
  var options = Lists()
  options["engine"] = ["ev", "v8"]
  options["region"] = ["EU", "US"]
  if versions > 0 {
    options["software"] = List.filled_by(versions, i => "s{i + 1}")
  }

  Start { options }
}

// A plan with three permitted cars, each of which is the only one to cover its pair.
pub fn small_start(update: Str = "ota-1") -> Start {
  Start { ..free_start().forbidding(["v8/EU"]), update }
}

// The same with two software versions, which makes 11 pairs.
pub fn software_start() -> Start { free_start(versions: 2).forbidding(["v8/EU"]) }

pub fn Start.forbidding(take self, pairings: [Str]) -> Start {
  Start { ..self, forbidden: pairings.map(pairing => named(pairing)) }
}

// Each vehicle is written as "A=ev/EU/any".
pub fn Start.with_garage(take self, vehicles: [Str]) -> Start {
  var garage = Map<Text, Lists>()
  for vehicle in vehicles {
    [name, setup] = vehicle.split('=').list() else panic("a vehicle needs a name")
    edit lists = garage.get_or_insert(name, Lists())
    for category, option in named(setup) { lists[category] = [option] }
  }

  Start { ..self, garage }
}

// The entries are given as JSON, so that they may be bad ones.
pub fn Start.bringing(take self, entries: [Text]) -> Start {
  tested = entries.map(text => json.RawJson.read_json(text) else panic("an entry isn't JSON"))
  Start { ..self, tested }
}

// The line with one more member at its end, which may be unknown, repeated or of the wrong type.
pub fn Start.line_with(self, name: Str, value: Str) -> Text {
  line = @line()
  "{line[..line.size - 1]},{json.quote(name)}:{value}}"
}
