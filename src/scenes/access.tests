// Who may use each route, and what an editor can learn of a script.
import json
import server/access_test { Customer }
import server/request_search
import server/scenarios { as_user }
import server/two_worlds
import /src/main { start_server }
import ./requests { add_person, batch_of, batch_paths, join, log_in, put_script, put_type }
import ./shops { define_products, number_stock, product_and_quantity, required_name, text_note }

with scenarios

const task_batch = `
  {"writes": [
    {"action": "create", "type": "task", "as": "t", "fields": {"done": false, "note": "soon"}},
    {"action": "create", "type": "product", "fields": {"name": "tea", "stock": {"ref": "t"}}},
    {"action": "update", "type": "product", "id": 1, "fields": {"name": "jam", "stock": 3}},
    {"action": "update", "type": "task", "id": {"ref": "t"}, "fields": {"done": false, "note": null}},
    {"action": "delete", "type": "task", "id": {"ref": "t"}}]}
  `

// Everyone shares the records, so a "customer" is just some people, and what they've saved.
fn set_up_people(name: Str) -> Customer {
  (admin, editor) = (join("{name}-admin", :admin), join("{name}-editor", :editor))
  _ = add_person("{name}-owner", :owner)
  spare_id = add_person("{name}-spare", :editor)
  spare = log_in("{name}-spare")
  gone_id = add_person("{name}-gone", :editor)
  password = "{name}-gone password"
  same = json.object().put("old_password", password).put("new_password", password).finish()
  gone = as_user("{name}-gone").with_login(log_in("{name}-gone").post("/password", same))
  _ = admin.delete("/people/{gone_id}")
  for (kind, value) in [("text", `"new"`), ("number", "0"), ("bool", "true")] {
    _ = put_type(admin, "usual_{kind}", ["\"a\":\{\"kind\":\"{kind}\",\"default\":{value}}"])
  }

  for type_name in ["product", name] {
    _ = put_type(admin, type_name, [required_name, number_stock])
  }

  _ = put_type(admin, "task", [`"done":{"kind":"bool","required":false}`, text_note])
  _ = put_type(admin, "order", [product_and_quantity])
  _ = put_script(admin, name, "before create,update product", `if record.stock == 0 { refuse 1 }`)
  how = "after update,delete,create order write:product read:order"
  source = `if old == null { update(product, record.product, stock: len(all(order))) }`
  _ = put_script(admin, "{name}_count", how, source)
  id = editor.post("/records/product", "\{\"fields\":\{\"name\":\"{name}\"}}").int_at("id")
  _ = editor.patch("/records/product/{id}", `{"fields":{"stock":2}}`)
  _ = editor.post("/records/order", "\{\"fields\":\{\"product\":{id},\"quantity\":1}}")
  task = `{"fields":{"done":false,"note":"soon"}}`
  _ = editor.patch("/records/task/{editor.post("/records/task", task).int_at("id")}", task)
  _ = editor.post("/trial", "\{\"action\":\"delete\",\"type\":\"product\",\"id\":{id}}")
  for path in batch_paths { expect editor.post(path, task_batch).status() == 200 }
  next = editor.get("/records/product?limit=1").text_at("next")
  expect editor.get("/records/product?limit=1&from={next}").status() == 200
  expect put_script(admin, "{name}_gone", "after delete task", "log action").status() == 201
  Customer {
    people: [admin, editor],
    refused: [
      (editor, "PUT DELETE /types/*"),
      (editor, "/scripts/*"),
      (editor, "/people/*"),
      (gone, "/* except /login /healthz"),
    ],
    leavers: [(spare, admin.new_request("DELETE", "/people/{spare_id}", ""))],
  }
}

// This finds each route by itself, including any that's added later.
test "each route turns away those who may not use it" {
  set_time_limit(5m)
  access_test.run(start_server, set_up_people, [:shared("/*")])
}

// This sends thousands of generated requests, and fails if one breaks a rule in state.stet, causes
// a panic or gets a 500.
test "no sequence of requests breaks a rule" (seed: request_search.Seed) {
  set_time_limit(120s)
  request_search.run(start_server, seed, set_up_people)
}

// A trace shows the values that a script works with, but not the rest of its source.
test "an editor can't tell what's in the part of a script that doesn't run" {
  set_time_limit(120s)
  two_worlds.run(start_server, worlds => {
    olga = log_in("olga")
    define_products(olga)
    ed = join("ed", :editor)
    how = "before create,update product"
    _ = worlds.secretly_either(
      owner: olga,
      outsiders: [ed],
      () => put_script(olga, "s", how, `log 1 / record.stock if true { return } log "red"`),
      () => put_script(olga, "s", how, `log 1 / record.stock if true { return } # blue`),
    )
    _ = ed.post("/trial", `{"action":"create","type":"product","fields":{"stock":0}}`)
    _ = ed.post("/trial", `{"action":"create","type":"product","fields":{"stock":1}}`)
    _ = ed.post("/records/product", `{"fields":{"stock":0}}`)
    tea = `{"action":"create","type":"product","fields":{"name":"tea","stock":1}}`
    for path in batch_paths { _ = ed.post(path, batch_of([tea])) }
    worlds.also_get(["/scripts/s"])
  })
}
