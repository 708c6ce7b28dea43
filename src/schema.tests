import ./problem { Problem }

fn product() -> RecordType {
  json.decode<RecordType>(
    `{"fields":{"name":{"kind":"text","required":true},"stock":{"kind":"number"}}}`
  )
}

// Returns the fields of a product after these edits, or why they can't be stored.
fn after_edits(edits: Str) -> Text {
  stored = json.decode<Fields>(`{"name":"tea","stock":3}`)
  record_type = product()
  sent = json.decode<Edits>(edits)
  {
    fields = record_type.edited(stored, sent)
    record_type.check_record(fields)
    json.encode(fields)
  } catch Problem(problem) {
    problem.message
  }
}

expect after_edits(`{}`) == `{"name":"tea","stock":3}`
expect after_edits(`{"stock":-4}`) == `{"name":"tea","stock":-4}`
expect after_edits(`{"stock":null}`) == `{"name":"tea"}`
expect after_edits(`{"name":null}`) == "name is required"
expect after_edits(`{"stock":"4"}`) == "stock must be a number, not a text"
expect after_edits(`{"name":true}`) == "name must be a text, not a bool"
expect after_edits(`{"colour":null}`) == "there is no field called colour"

test "a field holds a whole number, a bool or a short text, and nothing else" {
  long = "\"{"a".repeat(4_001)}\""
  for value in ["1.5", "[]", `{}`, "9223372036854775808", long[..]] {
    expect json.try_decode<Scalar>(value) is none
  }

  expect json.try_decode<Scalar>(json.quote("a".repeat(4_000))) is some(:text(_))
}

test "a name is a short word in lower case" {
  for name in ["a", "order_line2", "a".repeat(40)[..]] { expect is_name(name) }
  for name in ["", "2a", "_a", "A", "a-b", "é", "a".repeat(41)[..]] { expect not is_name(name) }
}

test "a default is of its field's kind" {
  (kind, (value, its_kind)) =
    (each(Kind.all), each(("false", Kind.bool), ("0", Kind.number), (`""`, Kind.text)))
  field = "\{\"kind\":\"{kind.name}\",\"required\":false,\"default\":{value}}"
  definition = "\{\"fields\":\{\"a\":{field}}}"
  read_back = json.try_decode<RecordType>(definition).map(found => json.encode(found))
  expect read_back == if kind == its_kind { some(definition) } else { none }
}
