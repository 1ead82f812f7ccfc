// Reads the server's lines.
import json

pub fn of_type(lines: [Text], kind: Str) -> List<Text> {
  lines.filter(line => line.starts_with("\{\"type\":\"{kind}\""))
}

// Returns the one line's value for a field.
pub fn field(lines: [Text], name: Str) -> Text {
  expect lines.size == 1
  json.parse(lines[0]).at(name).json().text()
}

// Returns the code of an error that closed the connection.
pub fn fatal_error(lines: [Text]) -> Text {
  expect lines[1..] == ["(closed)"]
  json.parse(lines[0]).at("code").text()
}

pub fn invalid_message(lines: [Text]) -> Text {
  error = json.parse(lines[0])
  expect error.at("code").text() == "invalid"
  error.at("message").text()
}

pub fn option_names(line: Str, member: Str) -> List<Text> {
  json.parse(line).at(member).decode<Map<Text, Text>>().values()
}

// The cars of the questions or the tests, in the form that `named` takes.
pub fn cars(lines: [Text], kind: Str) -> List<Text> {
  of_type(lines, kind).map(line => option_names(line, "car").join("/"))
}

// The questions or the tests, in the form that `with_garage` takes.
pub fn setups(lines: [Text], kind: Str) -> List<Text> {
  of_type(lines, kind).map(line => {
    "{json.parse(line).at("vehicle").text()}={option_names(line, "car").join("/")}"
  })
}

pub fn gaps_for(lines: [Text], reason: Str) -> List<Text> {
  of_type(lines, "gap")
    .filter(line => json.parse(line).at("reason").text() == reason)
    .map(line => option_names(line, "pair").join("+"))
}

// The numbers of tests, vehicles, refusals, covered pairs and gaps in a call that has finished.
pub fn tally(lines: [Text]) -> List<Int> {
  done = json.parse(lines[lines.size - 2])
  expect done.at("ending").text() == "finished" and lines[lines.size - 1] == "(closed)"
  ["tests", "vehicles", "refused", "covered", "gaps"].map(name => done.at(name).int())
}
