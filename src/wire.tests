fn objection(line: Str, has_garage: Bool) -> Text {
  _ = decode_answer(line, has_garage) catch Invalid(e) { return e.message }
  "none"
}

test "without a garage, any withdrawal gets the error of an unknown message" {
  line = each(
    `{"type":"withdraw","id":1}`,
    `{"type":"withdraw"}`,
    `{"\u0074ype":"withdraw","id":1}`,
    `{"id":"one","type":"withdraw","type":"stop"}`,
  )
  unknown = objection(line.replace("withdraw", "hello"), has_garage: false)
  expect unknown != "none" and objection(line, has_garage: false) == unknown
}

test "with a garage, a withdrawal's fields are checked" {
  expect objection(`{"type":"withdraw","id":1}`, has_garage: true) == "none"
  expect objection(`{"type":"withdraw"}`, has_garage: true) == `"id": is needed`
}

test "a start's entries are read as far as the first that's unreadable" {
  bad = each("7", `{"car":{"a":"x","a":"y"}}`)
  good = `{"car":{"a":"x"}}`
  line = `{"type":"start","update":"ota-1","options":{},"tested":[` + "{good},{bad},{good}]}"
  expect decode_opening(line).entries is [:readable(_), :unreadable(_)]
}
