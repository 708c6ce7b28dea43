// Who is blamed for a missing field.
import /src/fixtures { attach, create, send, shop, store_type, update }
import /src/problem { Problem }
import ./run { Place }
import ./save
import ./write { Write }

// The fields of a pair, which are both required.
type Side = left | right
data Tweak { side: Side, fills: Bool }

fn side_value(is_filled: Bool) -> Str {
  if is_filled { "1" } else { "null" }
}

// Works backward from the end, to the start of the last run of lines that empty the field.
fn blame(given: [Bool; 2], scripts: [List<Tweak>], writer: Place?) -> Problem? {
  for side in Side.all {
    var lines = List<(Place, Bool)>()
    for n, tweaks in scripts {
      for i, tweak in tweaks {
        if tweak.side == side {
          lines.push((Place { script: "s{n}", line: i + 1 }, tweak.fills))
        }
      }
    }

    if lines.last().map(line => line.1) else given[Int(side)] { continue }
    emptied_at = lines.find_last_where(line => line.1).map(at => at + 1) else 0
    place: Place? = if given[Int(side)] { lines[emptied_at].0 } else { writer }
    return Problem {
      reason: if place is none { :invalid } else { :script_failed },
      message: "{side.name} is required",
      script: place?.script,
      line: place?.line,
    }
  }

  none
}

test "a missing field is laid at whoever left it out, or else at the line that last emptied it" (
  scripts: [List<Tweak>; 3],
  given: [Bool; 2],
  is_update: Bool,
) {
  var state = shop()
  field = `{"kind":"number","required":true}`
  store_type(edit state, "pair", ["\"left\":{field},\"right\":{field}"])
  expect send(edit state, create("pair", `{"left":0,"right":0}`)) == "saved"
  for n, tweaks in scripts {
    lines = tweaks.map(tweak => "record.{tweak.side.name} = {side_value(tweak.fills)}")
    attach(edit state, "s{n}", "before create,update pair", lines.join("\n"))
  }

  // A create sends the values that it has, and an update empties those that it doesn't.
  sent = Side.all.filter(side => given[Int(side)] != is_update)
  value = side_value(not is_update)
  fields = "\{{sent.map(side => "\"{side.name}\":{value}").join(",")}}"
  settings = sent.map(side => ", {side.name}: {value}").join("")
  call = if is_update { "update(pair, 1{settings})" } else { "create(pair{settings})" }
  attach(edit state, "writer", "after create order write:pair", "log 1\n{call}")

  (write, writer) = each<(Write, Place?)>(
    (create("order"), some(Place { script: "writer", line: 2 })),
    (if is_update { update("pair", 1, fields) } else { create("pair", fields) }, none),
  )

  match save.plan(state, :single(write)).outcome {
    :saved(_) => expect blame(given, scripts, writer) is none
    :stopped(found) => expect blame(given, scripts, writer) == found
  }
}

test "a script isn't blamed for what it emptied in an earlier write" {
  var state = shop()
  source = `if record.name != null { record.name = null record.name = "jam" }`
  attach(edit state, "rename", "before create product", source)
  writes = "create(product, name: \"tea\")\ncreate(product)"
  attach(edit state, "writer", "after create order write:product", writes)
  expect save.plan(state, :single(create("order"))).outcome
    is :stopped(Problem { script: some("writer"), line: some(2), .. })
}
