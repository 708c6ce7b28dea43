import /src/problem { Problem }

fn complaint(source: Str) -> Text {
  _ = parse(source) catch Problem(found) { return found.message }
  "parsed"
}

const sample = `
  # Every kind of statement.
  let total = -1 + 2 * (3 - len("a \"b\" # c"))
  while total < 9 and not total == 7 { total = total + 1 if false { break } }
  if action == "create" { record.note = text(total) } else if old.note != null { return }
  else { for item in record { log item.id refuse "no" } }
  for p in find(a, b: len(all(a))) { delete(a, update(a, create(a).id, b: get(a, 1).b).id) }
  `

expect complaint(sample) == "parsed"
expect complaint("") == "parsed"
expect complaint("return create(a)") == "parsed"  // It can't be attached, but one may be stored.
expect complaint("let iffy = 1 let order = iffy order = 2") == "parsed"

expect complaint("log 1\n  log") == "line 2, column 6: expected a value"
expect complaint("x = 1") == "line 1, column 1: there is no variable called x"
expect complaint("let x = x") == "line 1, column 9: there is no variable called x"

expect complaint(`if true { let x = 1 } log x`)
  == "line 1, column 27: there is no variable called x"

expect complaint("let x = 1 let x = 2") == "line 1, column 15: x is already a variable"
expect complaint("let old = 1") == "line 1, column 5: old is a reserved word"
expect complaint("old.a = 1") == "line 1, column 1: expected a statement"
expect complaint(`while true {} break`) == "line 1, column 15: break is only for a loop"
expect complaint(`if true { log 1`) == "line 1, column 16: expected }"
expect complaint("log 1 < 2 < 3") == "line 1, column 11: join two comparisons with and"
expect complaint("create(a, b: 1, b: 2)").ends_with("b is set twice")
expect complaint("get(a, 1)") == "line 1, column 1: expected a statement"
expect complaint("log 1.5") == "line 1, column 7: expected a field"
expect complaint("log 9223372036854775808").ends_with("expected a whole number of up to 64 bits")
expect complaint("log \"a\nb\"").starts_with("line 1, column 7: expected a closing quote")
expect complaint("log \"{"a".repeat(4_001)}\"").ends_with("a text has at most 4,000 bytes")

test "deep nesting is refused, and a long sum isn't deep" {
  expect complaint("log " + "(".repeat(5_000)) == "line 1: this is nested too deeply"
  expect complaint(`if true {`.repeat(33) + "}".repeat(33)) == "line 1: this is nested too deeply"
  expect complaint(`if true {`.repeat(32) + "}".repeat(32)) == "parsed"
  expect complaint("log 1" + "+1".repeat(5_000)) == "parsed"
}

test "a program lists what it needs of its record" {
  expect parse("log record.id\nrecord.a = old.b").needs == [
    NeedAt { line: 1, need: :to_read_record },
    NeedAt { line: 2, need: :to_adjust("a") },
    NeedAt { line: 2, need: :own_field("a") },
    NeedAt { line: 2, need: :own_field("b") },
    NeedAt { line: 2, need: :to_read_old },
  ]
}

test "a need has the line of its field or its create, and not of its statement" {
  expect parse("let x = 1 log x.id +\ncreate(\nt, a:\nx.b)").needs == [
    NeedAt { line: 3, need: :grant(:write, "t") },
    NeedAt { line: 3, need: :field("t", "a") },
    NeedAt { line: 4, need: :field_of_any("b") },
    NeedAt { line: 2, need: :to_create("t", ["a"]) },
  ]
}

test "damaged source never panics" (cut_at: u16, cut_size: u8, inserted: Text) {
  before = sample.first_bytes(Int(cut_at) % sample.size)
  _ = complaint(before + inserted + sample[min(before.size + cut_size % 8, sample.size)..])
}
