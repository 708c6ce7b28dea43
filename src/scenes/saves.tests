// A single save under scripts: refusals, blame, the budget, restarts, races, faults and retries.
import tasks
import server/scenarios { Reply, TestClient, kill, power_loss, start, wait }
import /src/main { with_server }
import ./requests { add_record, batch_of, join, put_script, source_taking }
import ./shops {
  define_orders_with_quantity, define_orders_with_total, define_products, sell_by_order,
  stock_and_orders,
}

with scenarios

test "a refusal names its script and line, and saves nothing" {
  with_server(olga => {
    define_products(olga)
    ed = join("ed", :editor)
    source = "record.stock = record.stock - 1\nif record.stock < 0 \{ refuse \"none left\" }"
    expect put_script(olga, "sample", "before create,update product", source).status() == 201
    expect ed.post("/records/product", `{"fields":{"name":"tea","stock":2}}`).int_at("fields.stock")
      == 1

    reply = ed.patch("/records/product/1", `{"fields":{"stock":0}}`)
    expect reply.status() == 422
    expect reply.body == `{"error":"refused","message":"none left","script":"sample","line":2}`
    expect ed.get("/records/product/1").int_at("fields.stock") == 1
  })
}

test "a save of 100,000 steps is kept and one of 100,001 isn't, as its trial says" {
  set_time_limit(120s)
  with_server(olga => {
    define_products(olga)
    ed = join("ed", :editor)
    (tea, jam) = (`"fields":{"name":"tea"}`, `"fields":{"name":"jam"}`)
    for (action, trial, method, path, body, write_steps, status) in [
      ("create", tea, "POST", "/records/product", "\{{tea}}", 14, 201),
      ("update", "\"id\":1,{jam}", "PATCH", "/records/product/1", "\{{jam}}", 18, 200),
      ("delete", `"id":1`, "DELETE", "/records/product/1", "", 14, 200),
    ] {
      for steps in [100_001, 100_000] {
        source = source_taking(steps - write_steps)
        expect put_script(olga, "slow", "after {action} product", source).status() is 200 | 201
        before = ed.get("/records/product").body
        tried = ed.post("/trial", "\{\"action\":\"{action}\",\"type\":\"product\",{trial}}")
        saved = ed.call(method, path, body)
        expect tried.int_at("steps") == 100_000
        if steps == 100_000 {
          expect saved.status() == status and saved.int_at("steps") == 100_000
          expect tried.json_at("changes") == saved.json_at("changes")
          expect ed.get("/records/product").body != before
        } else {
          expect saved.status() == 422 and saved.text_at("error") == "out_of_steps"
          expect tried.json_at("problem") == saved.body
          expect ed.get("/records/product").body == before
        }
      }
    }
  })
}

// The record in a reply

test "a record that a script deletes has no fields, and its ref still stands for its id" {
  with_server(olga => {
    define_orders_with_total(olga)
    source = "delete(order, record.id)"
    expect put_script(olga, "s", "after create order write:order", source).status() == 201
    reply = olga.post("/records/order", `{"fields":{"total":1}}`)
    expect reply.status() == 201 and reply.body == `{"id":1,"fields":null,"steps":33,"changes":[]}`

    batch = olga.post("/batch", batch_of([
      `{"action":"create","type":"order","as":"o","fields":{"total":1}}`,
      `{"action":"create","type":"order","fields":{"total":{"ref":"o"}}}`,
    ]))
    expect batch.status() == 200 and batch.body == `{"ids":[2,3],"steps":66,"changes":[]}`
  })
}

test "a reply has the record as its last script left it, and `record` doesn't follow writes" {
  with_server(olga => {
    define_orders_with_total(olga)
    source = "update(order, record.id, total: record.total + 5)"
    for name in ["a", "b"] {
      expect put_script(olga, name, "after create order write:order", source).status() == 201
    }

    reply = olga.post("/records/order", `{"fields":{"total":100}}`)
    expect reply.status() == 201 and reply.int_at("steps") == 68
    expect reply.json_at("fields") == `{"total":105}`
    expect reply.json_at("changes")
      == `[{"type":"order","id":1,"before":null,"after":{"total":105}}]`
  })
}

test "a record that ends as it began is in the reply as it was last written" {
  with_server(olga => {
    define_orders_with_total(olga)
    add_record(olga, "order", `{"total":1,"note":"a"}`)
    source = "update(order, record.id, total: 1)"
    expect put_script(olga, "s", "after update order write:order", source).status() == 201
    reply = olga.patch("/records/order/1", `{"fields":{"total":null}}`)
    expect reply.json_at("changes") == "[]" and reply.json_at("fields") == `{"note":"a","total":1}`
    expect olga.get("/records/order/1").json_at("fields") == `{"total":1,"note":"a"}`
  })
}

// Who is blamed for a missing field

// A product loses its name when its stock is 0.
fn attach_clear(admin: TestClient) {
  source = "log 1\nif record.stock == 0 \{ record.name = null }"
  expect put_script(admin, "clear", "before create,update product", source).status() == 201
}

const cleared = `{"error":"script_failed","message":"name is required","script":"clear","line":2}`
const no_jam = `{"fields":{"name":"jam","stock":0}}`

test "a script that empties a required field is blamed, and not the editor" {
  with_server(olga => {
    define_orders_with_quantity(olga)
    attach_clear(olga)
    reply = olga.post("/records/product", no_jam)
    expect reply.status() == 422 and reply.body == cleared
    expect olga.get("/records/product").int_at("records.size") == 0

    trial = `{"action":"create","type":"product","fields":{"name":"jam","stock":0}}`
    tried = olga.post("/trial", trial)
    expect tried.json_at("problem") == cleared and tried.int_at("steps") == 32

    unnamed = olga.post("/records/product", `{"fields":{"stock":0}}`)
    expect unnamed.status() == 400
    expect unnamed.body == `{"error":"invalid","message":"name is required"}`
  })
}

test "a script that empties a required field is blamed, and not the one that wrote" {
  with_server(olga => {
    define_orders_with_quantity(olga)
    attach_clear(olga)
    add_record(olga, "product", `{"name":"tea","stock":3}`)
    _ = put_script(olga, "zero", "after create order write:product", "update(product, 1, stock: 0)")
    reply = olga.post("/records/order", `{"fields":{}}`)
    expect reply.status() == 422 and reply.body == cleared
    expect stock_and_orders(olga) == (3, 0)
  })
}

test "if one script empties a required field, a later one may fill it in" {
  with_server(olga => {
    define_orders_with_quantity(olga)
    attach_clear(olga)
    source = `if record.name == null { record.name = "unnamed" }`
    expect put_script(olga, "fill", "before create product", source).status() == 201
    reply = olga.post("/records/product", no_jam)
    expect reply.status() == 201 and reply.text_at("fields.name") == "unnamed"
  })
}

// Restarts

// Its comment, blank lines, escapes and spaces all show in a trace's lines, values or steps.
const tally = `
  # Counts the "products".

  let names = "  é\"\\\n"
  for item in find(product, stock: -1) {
    if item.id % 2 == 0 { names = names + item.name } else if item.id > 9 { break }
    else { update(product, item.id, stock: null) }
  }
  for item in find(product, name: get(product, 1).name) { log item.id }
  let extra = create(product, stock: len(all(product)), name: names)
  while not extra.stock >= len(all(product)) { delete(product, extra.id) }
  `

// Adds records and scripts out of order, and then changes or removes some. So indexes that are
// built afresh have had another history than the running server's.
fn wear_in(admin: TestClient) {
  for (name, when, order, source) in [
    ("z", "after", 300, "log 1"),
    ("b", "after", 2, tally),
    ("gone", "after", 1, "refuse 1"),
    ("a_b", "after", 2, "log action"),
    ("a", "before", 2, "log 2"),
    ("peek", "before", 0, `if record != null { log record.product }`),
    ("z", "after", -300, "log old"),
    ("a", "after", 2, "log record"),
  ] {
    access = if when == "after" { "write" } else { "read" }
    how = "{when} delete,update,create order {access}:product"
    expect put_script(admin, name, how, source, order).status() is 200 | 201
  }

  fill = "record.product = null record.product = 1"
  expect put_script(admin, "fill", "before create,update order", fill).status() == 201
  expect admin.delete("/scripts/gone").status() == 204
  long_name = "\{\"fields\":\{\"name\":\"{"long ".repeat(20)}\"}}"
  for _ in 2..=13 {
    _ = admin.post("/records/product", `{"fields":{"stock":0,"name":"jam"}}`)
  }

  for id in [11, 2, 10, 5, 3, 7] {
    _ = admin.patch("/records/product/{id}", `{"fields":{"stock":-1}}`)
  }

  for id in [12, 1, 4] { _ = admin.patch("/records/product/{id}", long_name) }
  add_record(admin, "order", `{"quantity":1}`)
  for id in [9, 6] {
    _ = admin.patch("/records/product/{id}", `{"fields":{"stock":-1}}`)
  }

  for id in [13, 10] { expect admin.delete("/records/product/{id}").status() == 200 }
}

test "the same request gives the same writes, steps and trace after a restart" {
  with_server(olga => {
    sell_by_order(olga)
    wear_in(olga)
    ed = join("ed", :editor)
    trials = [
      `{"action":"create","type":"order","fields":{"product":2,"quantity":1}}`,
      `{"action":"create","type":"order","fields":{"quantity":9}}`,
      `{"action":"update","type":"order","id":1,"fields":{"quantity":2}}`,
      `{"action":"delete","type":"order","id":1}`,
    ]
    first = trials.map(trial => ed.post("/trial", trial))
    expect first.map(reply => reply.int_at("changes.size")) == [3, 0, 2, 2]

    // The first start replays every change. By the second, the store has rewritten its files.
    for delay in [0s, 48h] {
      wait(delay)
      expect (scenarios.count_files_containing("refuse 1") > 0) == (delay == 0s)
      power_loss()
      start([])
      expect trials.map(trial => ed.post("/trial", trial).body) == first.map(reply => reply.body)
    }

    saved = ed.post("/records/order", `{"fields":{"product":2,"quantity":1}}`)
    expect saved.json_at("changes") == first[0].json_at("changes")
    expect saved.int_at("steps") == first[0].int_at("steps")
  })
}

// Races, faults and retries

fn order_one(client: TestClient, key: Int) -> Reply {
  client.with_header("idempotency-key", "key-{key}")
    .post("/records/order", `{"fields":{"product":1,"quantity":1}}`)
}

// With `only: []` there are no faults, and just the order of the server's tasks changes.
test "five orders at once take the three in stock, and no more" {
  with_server(olga => {
    sell_by_order(olga)
    ed = join("ed", :editor)
    statuses = simulate(only: [], () => tasks.map_index(5, i => order_one(ed, i).status()))
    expect statuses.sorted() == [201, 201, 201, 422, 422]
    expect stock_and_orders(ed) == (0, 3)
  })
}

// This runs many times, each with a different fault inside `simulate`: a crash, a power loss, a
// full disk or a failed sync, at each write and sync in turn.
test "whatever fails, an order and its stock are saved together, and once" {
  set_time_limit(120s)
  with_server(olga => {
    sell_by_order(olga)
    ed = join("ed", :editor)
    replies = simulate(() => tasks.map_index(2, i => order_one(ed, i)))
    (stock, orders) = stock_and_orders(ed)
    expect stock + orders == 3
    for reply in replies {
      if reply.end is :status(201) {
        expect ed.get("/records/order/{reply.int_at("id")}").status() == 200
      }
    }

    // A client that got no reply can't tell if its order was saved, so it tries again.
    for i in 0..2 { expect order_one(ed, i).status() == 201 }
    expect stock_and_orders(ed) == (1, 2)
  })
}

test "a retry is recognized for a day, and only from the same person" {
  with_server(olga => {
    sell_by_order(olga)
    ed = join("ed", :editor)
    first = order_one(ed, 0)
    wait(23h)
    kill()
    start([])
    expect order_one(ed, 0).body == first.body and stock_and_orders(ed) == (2, 1)
    expect order_one(olga, 0).int_at("id") == 2
    wait(2h)
    expect order_one(ed, 0).int_at("id") == 3 and stock_and_orders(ed) == (0, 3)
  })
}
