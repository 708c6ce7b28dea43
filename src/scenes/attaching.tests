// Attaching and removing scripts, what's refused, and the warnings on scripts that are already
// stored.
import json
import server/scenarios { TestClient, kill, start }
import /src/fixtures
import /src/main { before_warnings, first_release, with_old_data, with_server, with_stored_scripts }
import /src/record { Action }
import /src/script { Phase }
import ./requests { join, put_script, put_type, refusal_of }
import ./shops {
  define_orders_with_quantity, define_orders_with_total, define_products, sell_by_order,
}

with scenarios

test "an administrator attaches and removes a script, which survives a crash" {
  with_server(olga => {
    define_products(olga)
    ed = join("ed", :editor)
    (how, source) = ("before create,update product", "record.stock = 0  # to begin with")
    expect put_script(ed, "start", how, source).status() == 403
    expect put_script(olga, "start", "after create,update product", "").status() == 201
    expect put_script(olga, "start", how, source).status() == 200
    kill()
    start([])
    script = fixtures.script_json(how, source)
    expect olga.get("/scripts/start").body == script
    expect olga.get("/scripts").json_at("scripts.start") == script
    expect ed.get("/scripts/start").status() == 403
    expect olga.delete("/scripts/start").status() == 204
    expect olga.get("/scripts/start").status() == 404
  })
}

test "a script's order and grants may be left out" {
  with_server(olga => {
    define_products(olga)
    sent = `{"type":"product","when":"after","on":["create"],"source":""}`
    reply = olga.put("/scripts/s", sent)
    expect reply.status() == 201
    expect reply.body == sent.replace(`"source"`, `"order":0,"grants":{},"source"`)
  })
}

test "a script's actions come back in order, and it can be sent back without a warning" {
  with_server(olga => {
    define_orders_with_total(olga)
    reply = put_script(olga, "s", "after update,create,create order", "log 1")
    expect reply.status() == 201 and reply.json_at("on") == `["create","update"]`
    expect olga.get("/scripts/s").body == reply.body
    expect olga.put("/scripts/s", reply.body).status() == 200

    warned = olga.put("/scripts/s", reply.body.replace(`"source"`, `"warning":"w","source"`))
    expect warned.status() == 400 and warned.text_at("error") == "unknown_name"
    expect warned.text_at("field") == "warning"
  })
}

// Refusals

test "a script that can't work is refused, with its line" {
  with_server(olga => {
    expect put_script(olga, "s", "after create,update product", "").text_at("message")
      == "there is no type called product"
    define_products(olga)
    for (when, source, message) in [
      ("before", "\nlog", "line 2, column 4: expected a value"),
      ("before", "\nlog old.stok", "line 2: product has no field called stok"),
      ("after", "record.stock = 1", "line 1: only a script that runs before can adjust its record"),
    ] {
      reply = put_script(olga, "s", "{when} create,update product", source)
      expect reply.status() == 400 and reply.text_at("message") == message
    }

    expect olga.get("/scripts").body == `{"scripts":{}}`
  })
}

test "a script that returns a write is refused, since it would never be made" {
  with_server(olga => {
    sell_by_order(olga)
    source = "log 1\nreturn update(product, record.product, stock: 0)"
    reply = put_script(olga, "s", "after create,update,delete order write:product", source)
    expect reply.status() == 400
    expect reply.text_at("message")
      == "line 2: this would never run, since a return or a break ends its block"
  })
}

test "a statement after a return or a break is refused, with its line" {
  with_server(olga => {
    define_orders_with_quantity(olga)
    for (source, line) in [
      (`if record.quantity < 1 { return refuse "too few" }`, 1),
      ("return record.quantity = 1", 1),
      (`while true { break log 1 }`, 1),
      ("return\nlog 1", 2),
    ] {
      reply = put_script(olga, "s", "before create order", source)
      expect reply.status() == 400 and reply.text_at("error") == "invalid"
      expect reply.text_at("message").starts_with("line {line}: ")
      expect olga.get("/scripts/s").status() == 404
    }
  })
}

test "a script may return from one block and refuse in the next" {
  with_server(olga => {
    define_orders_with_quantity(olga)
    source = `
      if record.quantity == null { return } # nothing to check
      if record.quantity < 1 { refuse "too few" }
      `
    expect put_script(olga, "s", "before create order", source).status() == 201
    expect olga.post("/records/order", `{"fields":{}}`).status() == 201
    reply = olga.post("/records/order", `{"fields":{"quantity":-5}}`)
    expect reply.status() == 422
    expect reply.body == `{"error":"refused","message":"too few","script":"s","line":2}`
  })
}

const swallowed = "# no sales\rrefuse \"closed\""
const not_swallowed = "# no sales\r\nrefuse \"closed\""

test "a comment that only seems to end is refused, with its line" {
  with_server(olga => {
    define_orders_with_total(olga)
    how = "before create order"
    expect refusal_of(olga, how, swallowed)
      == "line 1: this comment seems to end at U+000D, but goes on"
    expect refusal_of(olga, how, "log 1\nlog 2 # no sales\u{2028}refuse \"closed\"")
      .starts_with("line 2: ")

    // The comment is named even if the rest doesn't parse without what it swallowed.
    expect refusal_of(olga, how, "# count\rlet x = 1\nlog x").starts_with("line 1: ")

    expect put_script(olga, "s", how, "log \"# a\u{2028}b\"").status() == 201
    expect put_script(olga, "s", how, not_swallowed).status() == 200
    reply = olga.post("/records/order", `{"fields":{}}`)
    expect reply.status() == 422
    expect reply.body == `{"error":"refused","message":"closed","script":"s","line":2}`
  })
}

test "a script isn't accepted for an action where it can only fail" {
  with_server(olga => {
    define_orders_with_total(olga)
    for (how, source, line) in [
      ("before create,update,delete order", "record.total = 1", 1),
      ("after delete order", "log 1\nif false \{ log record.id }", 2),
      ("check create order", "log old.total", 1),
    ] {
      expect refusal_of(olga, how, source).starts_with("line {line}: ")
    }

    for i, (how, source) in [
      ("before create,update order", "record.total = 1"),
      ("after create order", "log old"),
      ("after delete order", "log old.total"),
      ("after create,update order", `if old != null { log old.total }`),
    ] {
      expect put_script(olga, "s{i}", how, source).status() == 201
    }

    expect olga.post("/records/order", `{"fields":{}}`).status() == 201
    expect olga.patch("/records/order/1", `{"fields":{"note":"a"}}`).status() == 200
    expect olga.delete("/records/order/1").status() == 200
  })
}

test "of a script's several faults, the same one is always named first" {
  with_server(olga => {
    define_orders_with_total(olga)
    source = "return\nlog 1\nlog record.totl"
    expect refusal_of(olga, "before create van write:product", source + "\n# a\u{c}b")
      == "line 4: this comment seems to end at U+000C, but goes on"
    expect refusal_of(olga, "before create van write:product", source)
      == "there is no type called van"
    expect refusal_of(olga, "before create order write:product", source)
      == "only a script that runs after can write other records"
    expect refusal_of(olga, "before create order", source)
      == "line 3: order has no field called totl"
    expect refusal_of(olga, "before create order", source.replace("totl", "total"))
      == "line 2: this would never run, since a return or a break ends its block"
  })
}

test "only a source that doesn't parse is refused ahead of a reused key" {
  with_server(olga => {
    define_orders_with_total(olga)
    (client, how) = (olga.with_header("idempotency-key", "key-1"), "before create order")
    expect put_script(client, "s", how, "log 1").status() == 201
    expect put_script(client, "s", how, swallowed).text_at("error") == "key_reused"
    expect put_script(client, "s", how, swallowed + "\nlog").text_at("error") == "invalid"
  })
}

// Stored scripts that couldn't be attached today

data Warned is json.Json { warning: Text?? }

// Returns a script's `warning`, which both routes must agree on. It's never null.
fn warning_of(admin: TestClient, name: Str) -> Text? {
  shown = admin.get("/scripts/{name}")
  expect shown.status() == 200 and admin.get("/scripts").json_at("scripts.{name}") == shown.body
  json.decode<Warned>(shown.body).warning.map(given => given else panic("the warning is null"))
}

test "a stored script whose comment swallows code has a warning, and runs as it did" {
  with_old_data(before_warnings, nora => {
    how = "before create order"
    expect warning_of(nora, "closed") == refusal_of(nora, how, swallowed)
    expect warning_of(nora, "fine") is none
    reply = nora.post("/records/order", `{"fields":{"total":1}}`)
    expect reply.status() == 201 and reply.int_at("steps") == 15

    expect put_script(nora, "closed", how, not_swallowed).status() == 200
    expect warning_of(nora, "closed") is none
  })
}

test "the first release's dropped refusal has a warning, and can be removed" {
  with_old_data(first_release, nora => {
    expect nora.get("/scripts/few").text_at("source")
      == `if record.quantity < 1 { return refuse "too few" }`
    expect warning_of(nora, "few")
      == "line 1: this would never run, since a return or a break ends its block"
    expect nora.post("/records/order", `{"fields":{"quantity":-5}}`).status() == 201
    expect nora.delete("/scripts/few").status() == 204
  })
}

// Between them, these give every reason that attaching has for refusing a script that parses.
table StoredLine | source: Str {
  harmless       | "log 1"
  leave          | "return"
  comment        | "# log 1\u{85}log 2"
  adjust         | "record.total = 1"
  read_record    | "log record.id"
  read_old       | "log old.total"
  read_extra     | "log find(order, extra: 1)"
  write          | "create(product)"
}

table StoredGrant | source: Str {
  nothing         | ""
  read_order      | "read:order"
  write_product   | "read:order write:product"
  read_van        | "read:order read:van"
}

data Stored { when: Phase, on: (Action, Action), grant: StoredGrant, lines: [StoredLine?; 2] }

fn Stored.how(self) -> Text {
  "{@when.name} {@on.0.name},{@on.1.name} order {@grant.source}"
}

fn Stored.source(self) -> Text { @lines.map(line => line?.source else "").join("\n") }

test "a stored script's warning is just what attaching it again gets" (scripts: [Stored; 6]) {
  set_time_limit(120s)
  with_stored_scripts(scripts.map(each => (each.how(), each.source())), olga => {
    define_orders_with_total(olga)
    for has_more_types in [false, true] {
      if has_more_types {
        order_fields = `"total":{"kind":"number"},"extra":{"kind":"number"}`
        expect put_type(olga, "order", [order_fields]).status() == 200
        expect put_type(olga, "van", []).status() == 201
      }

      for i, each in scripts {
        warning = warning_of(olga, "s{i}")
        reply = put_script(olga, "s{i}", each.how(), each.source())
        if warning is some(message) {
          expect reply.status() == 400 and reply.text_at("message") == message
        } else {
          expect reply.status() == 200
        }

        expect warning_of(olga, "s{i}") == warning
      }
    }
  })
}
