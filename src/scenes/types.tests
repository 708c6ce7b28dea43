// Defining, changing and removing types, and the records and scripts that stand in the way.
import tasks
import server/scenarios { anonymous, kill, start }
import /src/fixtures
import /src/main { with_server }
import ./requests { add_record, conflict, join, put_script, put_type }
import ./shops {
  define_orders_with_quantity, define_orders_with_total, define_products, number_stock,
  product_and_quantity, required_name, text_note,
}

with scenarios

const product_type =
  `{"fields":{"name":{"kind":"text","required":true},"stock":{"kind":"number","required":false}}}`

test "a type is defined, and survives a crash" {
  with_server(olga => {
    expect anonymous().put("/types/product", product_type).status() == 401
    expect olga.put("/types/product", product_type).status() == 201
    kill()
    start([])
    expect olga.get("/types/product").body == product_type
    expect olga.get("/types").json_at("types.product") == product_type
    expect olga.get("/types/order").status() == 404
    expect olga.put("/types/product", product_type).status() == 200
  })
}

test "a type's fields need a good name and a known kind" {
  with_server(olga => {
    for fields in [`"id":{"kind":"text"}`, `"A b":{"kind":"text"}`, `"a":{"kind":"date"}`] {
      expect put_type(olga, "product", [fields]).status() == 400
    }
  })
}

// Under records

test "a type can't lose a field or be removed while records need it" {
  with_server(olga => {
    define_products(olga)
    ed = join("ed", :editor)
    only_name = `"name":{"kind":"text"}`
    add_record(ed, "product", `{"name":"tea","stock":3}`)
    kill()
    start([])
    expect put_type(olga, "product", [only_name]).text_at("message")
      == "some records still have a number in stock"
    expect ed.patch("/records/product/1", `{"fields":{"stock":null}}`).status() == 200
    expect put_type(olga, "product", [only_name]).status() == 200

    expect olga.delete("/types/product").status() == 409
    expect ed.delete("/records/product/1").status() == 200
    expect ed.delete("/types/product").status() == 403
    expect olga.delete("/types/product").status() == 204
    expect olga.delete("/types/product").status() == 404

    expect put_type(olga, "product", [only_name]).status() == 201
    expect ed.post("/records/product", `{"fields":{}}`).int_at("id") == 2
  })
}

test "a record and a change to its type that it wouldn't fit aren't both kept" {
  with_server(olga => {
    define_products(olga)
    ed = join("ed", :editor)
    calls = [
      ed.new_request("POST", "/records/product", `{"fields":{"name":"tea","stock":3}}`),
      olga.new_request("PUT", "/types/product", fixtures.type_json([`"name":{"kind":"text"}`])),
      olga.new_request("DELETE", "/types/product", ""),
    ]
    statuses = simulate(only: [], () => tasks.map_index(3, i => calls[i].send().status()))
    if statuses[0] == 201 {
      expect statuses == [201, 409, 409] and ed.get("/types/product").body == product_type
    } else {
      expect statuses is [400 | 404, 200 | 201, 204]
        and ed.get("/records/product/1").status() == 404
    }
  })
}

// Under scripts

const number_minimum = `"minimum":{"kind":"number"}`

test "a type can't lose a field or be removed while a script needs it" {
  with_server(olga => {
    define_products(olga)
    expect put_script(olga, "s", "after create,update product", "log record.stock").status() == 201
    expect put_type(olga, "product", []).text_at("message") == "the script s uses stock, on line 1"
    expect olga.delete("/types/product").text_at("message") == "the script s uses product"
    expect put_type(olga, "product", [number_stock]).status() == 200
  })
}

test "if both a record and a script stand in the way, the refusal is about the record" {
  with_server(olga => {
    define_orders_with_total(olga)
    expect put_script(olga, "s", "after update order", "log record.total").status() == 201
    add_record(olga, "order", `{"total":1}`)
    expect conflict(olga, "order", []) == "some records still have a number in total"
    reply = olga.delete("/types/order")
    expect reply.status() == 409 and reply.text_at("message") == "order still has records"

    expect olga.delete("/records/order/1").status() == 200
    expect conflict(olga, "order", []) == "the script s uses total, on line 1"
    again = olga.delete("/types/order")
    expect again.status() == 409 and again.text_at("message") == "the script s uses order"
  })
}

test "a field that's read through a variable can't be removed or change its kind" {
  with_server(olga => {
    define_orders_with_quantity(olga)
    expect put_type(olga, "product", [required_name, number_stock, number_minimum]).status() == 200
    source = "let item = get(product, record.product)\nlog item.minimum"
    expect put_script(olga, "low", "after create order read:product", source).status() == 201
    kill()
    start([])

    in_use = "the script low uses minimum, on line 2"
    text_minimum = `"minimum":{"kind":"text"}`
    expect conflict(olga, "product", [required_name, number_stock]) == in_use
    expect conflict(olga, "product", [required_name, number_stock, text_minimum]) == in_use
    expect put_type(olga, "product", [required_name, number_minimum]).status() == 200

    // It counts in the script's own type too, but not in one that the script isn't granted.
    expect put_type(olga, "audit", [text_note, number_minimum]).status() == 200
    expect put_type(olga, "audit", [text_note]).status() == 200
    expect put_type(olga, "order", [product_and_quantity, number_minimum]).status() == 200
    expect conflict(olga, "order", [product_and_quantity]) == in_use
  })
}

test "a field that a create leaves out can't be required until a script fills it" {
  with_server(olga => {
    define_orders_with_quantity(olga)
    source = `create(audit, note: "saved")`
    expect put_script(olga, "log_order", "after create order write:audit", source).status() == 201
    expect conflict(olga, "audit", [`"note":{"kind":"number"}`])
      == "the script log_order uses note, on line 1"

    required_who = `"who":{"kind":"text","required":true}`
    left_out = "who can't be required, since the script log_order leaves it out, on line 1"
    expect conflict(olga, "audit", [text_note, required_who]) == left_out
    expect put_type(olga, "audit", [text_note, `"who":{"kind":"text"}`]).status() == 200
    expect conflict(olga, "audit", [text_note, required_who]) == left_out

    expect put_script(olga, "sign", "before create audit", `record.who = "script"`).status() == 201
    expect put_type(olga, "audit", [text_note, required_who]).status() == 200
    expect olga.post("/records/order", `{"fields":{}}`).status() == 201
    expect olga.get("/records/audit/1").json_at("fields") == `{"note":"saved","who":"script"}`
  })
}

test "a change that would break a script is refused, and its saves go on" {
  (fields, message) = each(
    (`"a":{"kind":"number"}`, "the script s uses b, on line 1"),
    (`"a":{"kind":"text"},"b":{"kind":"text"}`, "the script s uses a, on line 1"),
    (
      `"a":{"kind":"number"},"b":{"kind":"text","required":true}`,
      "b can't be required, since the script s leaves it out, on line 1",
    ),
  )

  with_server(olga => {
    _ = put_type(olga, "order", [product_and_quantity])
    _ = put_type(olga, "product", [`"a":{"kind":"number"},"b":{"kind":"text"}`])
    source = "let item = create(product, a: 1) log item.b"
    expect put_script(olga, "s", "after create,update,delete order write:product", source).status()
      == 201
    expect conflict(olga, "product", [fields]) == message
    expect olga.post("/records/order", `{"fields":{}}`).status() == 201
  })
}

test "an allowed change can still break a script, whose saves then keep nothing" {
  with_server(olga => {
    define_orders_with_quantity(olga)
    _ = put_script(olga, "s", "after create order write:audit", "create(audit)")
    _ = put_script(olga, "fill", "before create audit", `if false { record.note = "never" }`)
    expect put_type(olga, "audit", [`"note":{"kind":"text","required":true}`]).status() == 200

    reply = olga.post("/records/order", `{"fields":{}}`)
    expect reply.status() == 422 and reply.text_at("message") == "note is required"
    expect olga.get("/records/order").int_at("records.size") == 0
  })
}

test "a script and the removal of a field that it sets aren't both kept" {
  with_server(olga => {
    expect put_type(olga, "product", [required_name, number_stock, number_minimum]).status() == 201
    script = fixtures.script_json("before create,update product", "record.minimum = 1")
    calls = [
      olga.new_request("PUT", "/scripts/s", script),
      olga.new_request("PUT", "/types/product", fixtures.type_json([required_name, number_stock])),
    ]
    statuses = simulate(only: [], () => tasks.map_index(2, i => calls[i].send().status()))
    expect statuses is [201, 409] | [400, 200]
  })
}
