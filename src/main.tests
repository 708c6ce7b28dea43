// These tests run the real server on a simulated network, disk and clock.
import json
import tasks
import server/scenarios { Reply, TestClient, anonymous, kill, power_loss, start }
import ./fixtures
import ./scenes/requests {
  batch_of, batch_paths, conflict, join, log_in, logs_in, put_script, put_type, source_taking,
  trace_in,
}
import ./scenes/shops { define_largest, define_orders_with_quantity, holdings, sell_by_line }

const olga_as_owner = ["OWNER_NAME=olga", "OWNER_PASSWORD=olga password"]

pub fn start_server(scene: fn()) { scenarios.run(main, settings: olga_as_owner, scene) }

// Starts the server with no data, and gives the scene its owner, olga, who has logged in.
pub fn with_server(scene: fn(TestClient)) { start_server(() => scene(log_in("olga"))) }

// Batches

const cafe_order = `{"action":"create","type":"order","fields":{"customer":"cafe"}}`

fn line_for(product: Int, quantity: Int) -> Text {
  fields = json.object().put("product", product).put("quantity", quantity)
  json.object().put("action", "create").put("type", "line").object("fields", fields).finish()
}

fn set_stock(product: Int, stock: Int) -> Text {
  write = json.object().put("action", "update").put("type", "product").put("id", product)
  write.object("fields", json.object().put("stock", stock)).finish()
}

// Returns the records in a reply's changes, as in "line 1, product 2".
fn changed(reply: Reply) -> Text {
  List
    .filled_by(reply.int_at("changes.size"), i => {
      "{reply.text_at("changes.{i}.type")} {reply.int_at("changes.{i}.id")}"
    })
    .join(", ")
}

test "a write's scripts end before the next write, and a record is one change" with scenarios {
  with_server(olga => {
    sell_by_line(olga)
    batch = batch_of([line_for(1, 2), set_stock(1, 20), line_for(1, 15)])
    for path in batch_paths { expect anonymous().post(path, batch).status() == 401 }

    reply = join("ed", :editor).post("/batch", batch)
    expect reply.status() == 200 and reply.json_at("ids") == "[1,1,2]"
    expect reply.int_at("steps") == 164 and changed(reply) == "line 1, product 1, line 2"
    expect reply.json_at("changes.0.before") == "null"
    expect reply.int_at("changes.1.before.stock") == 10
    expect reply.int_at("changes.1.after.stock") == 5
  })
}

test "a batch that fails says which write did, and keeps none of them" with scenarios {
  with_server(olga => {
    sell_by_line(olga)
    for (write, status, problem) in [
      (line_for(2, 2), 422, `"refused","message":"too few","script":"stock","line":2`),
      (set_stock(3, 1), 404, `"not_found","message":"there is no product with id 3"`),
      (
        cafe_order.replace("order", "van"),
        404,
        `"not_found","message":"there is no type called van"`,
      ),
      (
        cafe_order.replace("customer", "a"),
        400,
        `"invalid","message":"there is no field called a"`,
      ),
    ] {
      reply = olga.post("/batch", batch_of([line_for(1, 2), write, cafe_order]))
      expect reply.status() == status and reply.body == "\{\"error\":{problem},\"write\":2}"
      expect holdings(olga) == "stocks [10, 1], orders 0, lines 0"
    }
  })
}

test "a batch has 1 to 500 writes" with scenarios {
  with_server(olga => {
    sell_by_line(olga)
    for path in batch_paths {
      for count in [0, 501] {
        expect olga.post(path, batch_of(List.filled(count, cafe_order))).status() == 400
      }

      reply = olga.post(path, batch_of(List.filled(500, cafe_order)))
      expect reply.int_at("steps") == 7_000 and reply.int_at("changes.499.id") == 500
    }
  })
}

test "a batch's writes share one budget" with scenarios {
  with_server(olga => {
    sell_by_line(olga)
    source = `let i = 0 while i < 6000 { i = i + 1 }`
    expect put_script(olga, "spin", "after create order", source).status() == 201
    expect olga.post("/batch", batch_of([cafe_order, cafe_order])).int_at("steps") == 84_042

    reply = olga.post("/batch", batch_of([cafe_order, cafe_order, cafe_order]))
    expect reply.status() == 422 and reply.text_at("error") == "out_of_steps"
    expect reply.text_at("script") == "spin" and reply.int_at("line") == 1
    expect reply.int_at("write") == 3
    expect holdings(olga) == "stocks [10, 1], orders 2, lines 0"
  })
}

const order_as_o = `{"action":"create","type":"order","as":"o","fields":{"customer":"cafe"}}`
const delete_o = `{"action":"delete","type":"order","id":{"ref":"o"}}`

fn line_of_o(product: Int, quantity: Int) -> Text {
  line_for(product, quantity).replace(`"fields":{`, `"fields":{"order":{"ref":"o"},`)
}

// An order for 2 of tea, and some jam.
fn order_with_lines(jam: Int = 1) -> Text {
  batch_of([order_as_o, line_of_o(1, 2), line_of_o(2, jam)])
}

test "an order is saved with its lines, and a retry saves nothing more" with scenarios {
  with_server(olga => {
    sell_by_line(olga)
    expect olga.post("/records/order", `{"fields":{}}`).status() == 201
    ed = join("ed", :editor).with_header("idempotency-key", "key-1")
    reply = ed.post("/batch", order_with_lines())
    expect reply.status() == 200 and reply.json_at("ids") == "[2,1,2]"
    expect reply.int_at("steps") == 160
    changes = `
      {"type":"order","id":2,"before":null,"after":{"customer":"cafe"}}
      {"type":"line","id":1,"before":null,"after":{"order":2,"product":1,"quantity":2}}
      {"type":"product","id":1,"before":{"name":"tea","stock":10},"after":{"name":"tea","stock":8}}
      {"type":"line","id":2,"before":null,"after":{"order":2,"product":2,"quantity":1}}
      {"type":"product","id":2,"before":{"name":"jam","stock":1},"after":{"name":"jam","stock":0}}
      `
    expect reply.json_at("changes") == "[{changes.lines().join(",")}]"

    again = ed.post("/batch", order_with_lines())
    expect again.status() == 200 and again.body == reply.body
    expect holdings(ed) == "stocks [8, 0], orders 2, lines 2"
  })
}

const too_few = `{"error":"refused","message":"too few","script":"stock","line":2,"write":3}`

test "an order whose last line is short of stock leaves nothing, and uses no id" with scenarios {
  with_server(olga => {
    sell_by_line(olga)
    reply = olga.post("/batch", order_with_lines(jam: 2))
    expect reply.status() == 422 and reply.body == too_few
    expect holdings(olga) == "stocks [10, 1], orders 0, lines 0"
    expect olga.post("/batch", order_with_lines()).json_at("ids") == "[1,1,2]"
  })
}

test "a record that a batch creates and deletes is no change, but uses its id" with scenarios {
  with_server(olga => {
    sell_by_line(olga)
    expect olga.post("/batch", batch_of([order_as_o, delete_o])).body
      == `{"ids":[1,1],"steps":28,"changes":[]}`
    power_loss()
    start([])
    expect olga.post("/records/order", `{"fields":{}}`).int_at("id") == 2

    twice = olga.post("/batch", batch_of([order_as_o, delete_o, delete_o]))
    expect twice.status() == 404 and twice.text_at("error") == "not_found"
    expect twice.int_at("write") == 3
  })
}

const order_for_o = `{"action":"create","type":"order","fields":{"customer":{"ref":"o"}}}`

test "a ref is a number" with scenarios {
  with_server(olga => {
    sell_by_line(olga)
    batch = batch_of([order_as_o, order_for_o])
    reply = olga.post("/batch", batch)
    expect reply.status() == 400
    expect reply.body
      == `{"error":"invalid","message":"customer must be a text, not a number","write":2}`
    tried = olga.post("/batch/trial", batch)
    expect tried.status() == 200 and tried.json_at("problem") == reply.body
  })
}

test "a bad name or ref is refused before anything runs" with scenarios {
  with_server(olga => {
    sell_by_line(olga)
    update_o = `{"action":"update","type":"order","id":{"ref":"o"},"fields":{}}`
    stock_o = `{"action":"update","type":"product","id":1,"fields":{"stock":{"ref":"o"}}}`
    unknown = "there is no earlier create called o"
    other_type = "the create called o is of order, not product"
    cases: List<(List<Text>, Int, Str)> = [
      ([line_of_o(1, 2), line_of_o(2, 1), order_as_o], 1, unknown),
      ([cafe_order, update_o], 2, unknown),
      ([cafe_order, stock_o], 2, unknown),
      ([line_for(2, 9), delete_o], 2, unknown),  // If its first write ran, it would be refused.
      ([order_for_o.replace(`"fields"`, `"as":"o","fields"`)], 1, unknown),
      ([order_as_o, order_as_o], 2, "the name o is given twice"),
      ([order_as_o, delete_o.replace("order", "product")], 2, other_type),
      ([order_as_o, update_o.replace("order", "product")], 2, other_type),
    ]
    for (writes, position, message) in cases {
      reply = olga.post("/batch", batch_of(writes))
      expect reply.status() == 400 and reply.text_at("error") == "invalid"
      expect reply.int_at("write") == position and reply.text_at("message") == message
      tried = olga.post("/batch/trial", batch_of(writes))
      expect tried.status() == 400 and tried.body == reply.body
    }
  })
}

test "a malformed write is refused before anything runs" with scenarios {
  with_server(olga => {
    sell_by_line(olga)
    for write in [
      `{"action":"update","type":"order","id":1,"as":"p","fields":{}}`,
      `{"action":"delete","type":"order","id":1,"as":"p"}`,
      `{"action":"create","type":"order","as":"P","fields":{}}`,
      `{"action":"create","type":"order","id":1,"fields":{}}`,
      `{"action":"create","type":"order"}`,
      `{"action":"copy","type":"order","id":1}`,
      `{"action":"delete","type":"order"}`,
      `{"action":"delete","type":"order","id":"o"}`,
      `{"action":"delete","type":"order","id":{"ref":1}}`,
      `{"action":"delete","type":"order","id":{"ref":"o","plus":1}}`,
      `{"action":"create","type":"line","fields":{"order":{"ref":"o","plus":1}}}`,
      `{"action":"create","type":"line","fields":{"order":{}}}`,
      `{"action":"create","type":"line","fields":{"order":1.5}}`,
      cafe_order.replace("cafe", "a".repeat(4_001)),
      "null",
    ] {
      batch = batch_of([order_as_o, line_for(2, 9), write])
      for path in batch_paths { expect olga.post(path, batch).status() == 400 }
    }
  })
}

test "only a batch takes names and refs" with scenarios {
  with_server(olga => {
    sell_by_line(olga)
    for write in [order_as_o, order_for_o, delete_o] {
      expect olga.post("/trial", write).status() == 400
    }
  })
}

test "a batch's trial keeps nothing, and shows just what the batch then does" with scenarios {
  with_server(olga => {
    sell_by_line(olga)
    tried = olga.post("/batch/trial", order_with_lines())
    expect tried.status() == 200 and tried.json_at("problem") == "null"
    expect holdings(olga) == "stocks [10, 1], orders 0, lines 0"

    saved = olga.post("/batch", order_with_lines())
    expect saved.json_at("changes") == tried.json_at("changes")
    expect saved.int_at("steps") == tried.int_at("steps")
  })
}

test "a batch's trace says which write led to each entry" with scenarios {
  with_server(olga => {
    sell_by_line(olga)
    tried = olga.post("/batch/trial", order_with_lines(jam: 2))
    expect tried.status() == 200 and tried.json_at("problem") == too_few
    expect tried.int_at("steps") == 127 and tried.json_at("changes") == "[]"
    expect json.encode(trace_in(tried).map(entry => entry.write)) == "[1,2,2,2,2,2,2,2,3,3,3,3,3]"
  })
}

// Checks

test "a check can say that an order needs a line, and survives a crash" with scenarios {
  with_server(olga => {
    sell_by_line(olga)
    source = `if len(find(line, order: record.id)) == 0 { refuse "no lines" }`
    expect put_script(olga, "has_lines", "check create order read:line", source).status() == 201
    kill()
    start([])
    expect olga.get("/scripts/has_lines").text_at("when") == "check"

    alone = olga.post("/records/order", `{"fields":{"customer":"cafe"}}`)
    expect alone.status() == 422
    expect alone.body == `{"error":"refused","message":"no lines","script":"has_lines","line":1}`
    tried = olga.post("/trial", cafe_order)
    expect tried.json_at("problem") == alone.body and tried.int_at("steps") == 29
    expect tried.text_at("trace.1.event") == "start" and tried.text_at("trace.1.when") == "check"

    reply = olga.post("/batch", order_with_lines())
    expect reply.status() == 200 and reply.int_at("steps") == 175
    expect holdings(olga) == "stocks [8, 0], orders 1, lines 2"
  })
}

test "a check can't adjust, write, have a write grant or read without a grant" with scenarios {
  with_server(olga => {
    sell_by_line(olga)
    for (grant, source, message) in [
      ("", `record.customer = "x"`, "line 1: only a script that runs before can adjust its record"),
      ("read:line", "create(line)", "line 1: the script may not write line"),
      ("write:line", "", "only a script that runs after can write other records"),
      ("", "log all(line)", "line 1: the script may not read line"),
    ] {
      reply = put_script(olga, "s", "check create order {grant}", source)
      expect reply.status() == 400 and reply.text_at("message") == message
    }
  })
}

test "a check's types and fields can't be taken from it" with scenarios {
  with_server(olga => {
    define_orders_with_quantity(olga)
    source = `log find(audit, note: "a") log record.quantity`
    expect put_script(olga, "s", "check create order read:audit", source).status() == 201
    expect conflict(olga, "audit", []) == "the script s uses note, on line 1"
    expect conflict(olga, "order", []) == "the script s uses quantity, on line 1"
    for name in ["audit", "order"] { expect olga.delete("/types/{name}").status() == 409 }
  })
}

// A check keeps one of each product in stock, and logs its action.
fn attach_floor(admin: TestClient) {
  source = `
    log action
    if record.stock < 1 { refuse "keep one" }
    `
  expect put_script(admin, "floor", "check create,update product", source).status() == 201
}

test "a record that a script changed is checked, and no write is blamed" with scenarios {
  with_server(olga => {
    sell_by_line(olga)
    attach_floor(olga)
    reply = olga.post("/batch", order_with_lines())
    expect reply.status() == 422
    expect reply.body == `{"error":"refused","message":"keep one","script":"floor","line":2}`
    expect holdings(olga) == "stocks [10, 1], orders 0, lines 0"

    tried = olga.post("/batch/trial", order_with_lines())
    expect tried.json_at("problem") == reply.body and tried.int_at("steps") == 178
    expect logs_in(tried) == ["update", "update"]
    expect trace_in(tried).all(entry => (entry.write is none) == (entry.script == "floor"))
  })
}

test "a check sees only how a record began and ended" with scenarios {
  with_server(olga => {
    sell_by_line(olga)
    attach_floor(olga)
    oats = batch_of([
      `{"action":"create","type":"product","as":"p","fields":{"name":"oats","stock":0}}`,
      `{"action":"update","type":"product","id":{"ref":"p"},"fields":{"stock":5}}`,
    ])
    expect logs_in(olga.post("/batch/trial", oats)) == ["create"]
    reply = olga.post("/batch", oats)
    expect reply.status() == 200 and reply.int_at("steps") == 52
    expect olga.get("/records/product/3").int_at("fields.stock") == 5

    there_and_back = batch_of([set_stock(1, 0), set_stock(1, 10)])
    expect logs_in(olga.post("/batch/trial", there_and_back)).is_empty()
    expect olga.post("/batch", there_and_back).body == `{"ids":[1,1],"steps":52,"changes":[]}`
  })
}

test "a check spends from the save's budget, to its last step" with scenarios {
  with_server(olga => {
    sell_by_line(olga)
    batch = batch_of([cafe_order])
    _ = put_script(olga, "slow", "check create order", source_taking(100_001 - 14))
    reply = olga.post("/batch", batch)
    expect reply.status() == 422 and reply.text_at("error") == "out_of_steps"
    expect reply.text_at("script") == "slow" and not reply.body.contains("write")
    expect olga.post("/batch/trial", batch).json_at("problem") == reply.body

    _ = put_script(olga, "slow", "check create order", source_taking(100_000 - 14))
    expect olga.post("/batch/trial", batch).json_at("problem") == "null"
    expect olga.post("/batch", batch).int_at("steps") == 100_000
    expect holdings(olga) == "stocks [10, 1], orders 1, lines 0"
  })
}

fn order_tea(client: TestClient, key: Int) -> Reply {
  client.with_header("idempotency-key", "key-{key}")
    .post("/batch", batch_of([order_as_o, line_of_o(1, 2), line_of_o(1, 2)]))
}

test "of four batches at once, just those that the stock and its check allow are kept"
    with scenarios {
  (floor, expected, left) = each(
    (0, [200, 200, 422, 422], "stocks [2, 1], orders 2, lines 4"),
    (3, [200, 422, 422, 422], "stocks [6, 1], orders 1, lines 2"),
  )

  with_server(olga => {
    sell_by_line(olga)
    source = "if record.stock < {floor} \{ refuse 1 }"
    expect put_script(olga, "floor", "check update product", source).status() == 201
    statuses = simulate(only: [], () => tasks.map_index(4, i => order_tea(olga, i).status()))
    expect statuses.sorted() == expected and holdings(olga) == left
  })
}

test "whatever fails, a batch is saved whole, and once" with scenarios {
  set_time_limit(120s)
  with_server(olga => {
    sell_by_line(olga)
    replies = simulate(() => tasks.map_index(2, i => order_tea(olga, i)))
    orders = olga.get("/records/order").int_at("records.size")
    expect holdings(olga) == "stocks [{10 - 4 * orders}, 1], orders {orders}, lines {2 * orders}"
    for reply in replies {
      if reply.end is :status(200) { expect reply.int_at("ids.0") <= orders }
    }

    for i in 0..2 { expect order_tea(olga, i).status() == 200 }
    expect holdings(olga) == "stocks [2, 1], orders 2, lines 4"
  })
}

// Defaults

const order_with_defaults = `
  {"fields": {
    "customer": {"kind": "text"},
    "status": {"kind": "text", "required": true, "default": "new"},
    "discount": {"kind": "number", "default": 0},
    "rush": {"kind": "bool", "default": false}}}
  `

// A product has only a name, which isn't required.
fn define_orders_with_defaults(admin: TestClient) {
  expect put_type(admin, "product", [`"name":{"kind":"text"}`]).status() == 201
  expect admin.put("/types/order", order_with_defaults).status() == 201
}

test "an editor sees a type's defaults, which survive a crash" with scenarios {
  with_server(olga => {
    define_orders_with_defaults(olga)
    ed = join("ed", :editor)
    fields = `
      "customer":{"kind":"text","required":false}
      "status":{"kind":"text","required":true,"default":"new"}
      "discount":{"kind":"number","required":false,"default":0}
      "rush":{"kind":"bool","required":false,"default":false}
      `
    shown = "\{\"fields\":\{{fields.lines().join(",")}}}"
    expect olga.put("/types/order", order_with_defaults).body == shown
    expect ed.get("/types/order").body == shown
    kill()
    start([])
    expect ed.get("/types/order").body == shown and ed.get("/types").json_at("types.order") == shown
  })
}

test "a default is a value that its field could hold, and a null is none" with scenarios {
  with_server(olga => {
    define_orders_with_defaults(olga)
    before = olga.get("/types/order").body
    for (good, bad) in [
      ("0", `"0"`),
      ("0", "1.5"),
      ("0", "9223372036854775808"),
      ("0", `{"ref":"o"}`),
      ("false", "1"),
      (`"new"`, "[]"),
      (`"new"`, json.quote("a".repeat(4_001))[..]),
      (`"new"`, json.quote("é".repeat(2_001))[..]),
    ] {
      expect olga.put("/types/order", order_with_defaults.replace(good, bad)).status() == 400
      expect olga.get("/types/order").body == before
    }

    longest = order_with_defaults.replace("new", "a".repeat(4_000))
    expect olga.put("/types/order", longest).status() == 200

    reply = olga.put("/types/order", order_with_defaults.replace("0", "null"))
    expect reply.status() == 200 and reply.body == before.replace(`,"default":0`, "")
    expect olga.get("/types/order").body == reply.body
  })
}

const for_cafe = `{"fields":{"customer":"cafe"}}`
const all_defaults = `{"status":"new","discount":0,"rush":false}`
const cafe_with_defaults = `{"customer":"cafe","status":"new","discount":0,"rush":false}`

test "a create gets the defaults that it leaves out, as its trial says" with scenarios {
  with_server(olga => {
    define_orders_with_defaults(olga)
    ed = join("ed", :editor)
    tried = ed.post("/trial", cafe_order)
    kill()
    start([])
    reply = ed.post("/records/order", for_cafe)
    expect reply.status() == 201 and reply.json_at("fields") == cafe_with_defaults
    expect reply.int_at("steps") == 26 and tried.int_at("steps") == 26
    expect tried.json_at("changes") == reply.json_at("changes")

    given = `{"status":"paid","discount":5,"rush":true}`
    paid = ed.post("/records/order", "\{\"fields\":{given}}")
    expect paid.json_at("fields") == given and paid.int_at("steps") == 22
  })
}

test "a null wins over a default, and an update applies none" with scenarios {
  with_server(olga => {
    define_orders_with_defaults(olga)
    reply = olga.post("/records/order", `{"fields":{"customer":"cafe","discount":null}}`)
    expect reply.json_at("fields") == `{"customer":"cafe","status":"new","rush":false}`
    expect reply.int_at("steps") == 22

    no_status = olga.post("/records/order", `{"fields":{"status":null}}`)
    expect no_status.status() == 400
    expect no_status.body == `{"error":"invalid","message":"status is required"}`

    expect olga.patch("/records/order/1", `{"fields":{"rush":null}}`).status() == 200
    updated = olga.patch("/records/order/1", `{"fields":{"customer":"bar"}}`)
    expect updated.json_at("fields") == `{"customer":"bar","status":"new"}`
    expect updated.int_at("steps") == 26
  })
}

test "a null wins over a default in a batch, a script and a trial too" with scenarios {
  with_server(olga => {
    define_orders_with_defaults(olga)
    _ = put_script(olga, "s", "after create product write:order", "create(order, discount: null)")
    order = `{"action":"create","type":"order","fields":{"discount":null}}`
    expected = `{"status":"new","rush":false}`
    expect olga.post("/trial", order).json_at("changes.0.after") == expected
    for path in batch_paths {
      reply = olga.post(path, batch_of([order, create_tea]))
      expect [0, 2].all(i => reply.json_at("changes.{i}.after") == expected)
    }
  })
}

test "a before script sees a default, and is blamed for emptying it" with scenarios {
  with_server(olga => {
    define_orders_with_defaults(olga)
    expect put_script(olga, "seen", "before create order", "log record.status").status() == 201
    tried = olga.post("/trial", cafe_order)
    expect logs_in(tried) == ["new"] and tried.int_at("steps") == 30

    expect olga.delete("/scripts/seen").status() == 204
    expect put_script(olga, "blank", "before create order", "record.status = null").status() == 201
    reply = olga.post("/records/order", for_cafe)
    expect reply.status() == 422
    expect reply.body
      == `{"error":"script_failed","message":"status is required","script":"blank","line":1}`
  })
}

const create_tea = `{"action":"create","type":"product","fields":{"name":"tea"}}`

// Each new product makes an order.
fn attach_reorder(admin: TestClient) {
  source = `create(order, customer: "depot")`
  expect put_script(admin, "reorder", "after create product write:order", source).status() == 201
}

test "a script's create and a batch's get the defaults" with scenarios {
  with_server(olga => {
    define_orders_with_defaults(olga)
    attach_reorder(olga)
    expect olga.post("/records/product", `{"fields":{"name":"tea"}}`).int_at("steps") == 44

    batch = batch_of([`{"action":"create","type":"order","fields":{}}`, create_tea])
    tried = olga.post("/batch/trial", batch)
    reply = olga.post("/batch", batch)
    expect reply.json_at("ids") == "[2,2]" and reply.int_at("steps") == 66
    expect tried.json_at("changes") == reply.json_at("changes") and tried.int_at("steps") == 66

    for_depot = cafe_with_defaults.replace("cafe", "depot")
    expect [1, 2, 3].map(id => olga.get("/records/order/{id}").json_at("fields"))
      == [for_depot[..], all_defaults, for_depot[..]]
  })
}

test "a script that spells out a default pays for that expression" with scenarios {
  with_server(olga => {
    define_orders_with_defaults(olga)
    for (status, steps) in [("", 44), (`, status: "new"`, 45)] {
      source = "create(order, customer: \"depot\"{status})"
      _ = put_script(olga, "reorder", "after create product write:order", source)
      expect olga.post("/records/product", `{"fields":{"name":"tea"}}`).int_at("steps") == steps
    }
  })
}

test "a record keeps the default that it got, when that changes or is removed" with scenarios {
  with_server(olga => {
    define_orders_with_defaults(olga)
    expect olga.post("/records/order", for_cafe).status() == 201
    changed_type = order_with_defaults.replace("new", "draft").replace("0", "null")
    expect olga.put("/types/order", changed_type).status() == 200
    expect olga.get("/records/order/1").json_at("fields") == cafe_with_defaults
    kill()
    start([])
    expect olga.get("/records/order/1").json_at("fields") == cafe_with_defaults
    expect olga.post("/records/order", for_cafe).json_at("fields")
      == `{"customer":"cafe","status":"draft","rush":false}`
  })
}

// The fields of `order_with_defaults`, and a text called region that has these other members.
fn with_region(members: Str) -> List<Text> {
  fields = json.parse(order_with_defaults).at("fields").json()
  [fields[1..fields.size - 1], "\"region\":\{\"kind\":\"text\"{members}}"]
}

const no_region = "region can't be required, since the script reorder leaves it out, on line 1"

test "a field that a create leaves out can be required just while it has a default" with scenarios {
  with_server(olga => {
    define_orders_with_defaults(olga)
    attach_reorder(olga)
    (required, north) = (`,"required":true`, `,"required":true,"default":"north"`)
    expect conflict(olga, "order", with_region(required)) == no_region
    expect put_type(olga, "order", with_region(north)).status() == 200
    expect olga.post("/trial", create_tea).text_at("changes.1.after.region") == "north"
    expect conflict(olga, "order", with_region(required)) == no_region
    expect conflict(olga, "order", with_region(required + `,"default":null`)) == no_region
    expect put_type(olga, "order", with_region("")).status() == 200

    // It can be made required too, and a before script can then take over from its default.
    expect put_type(olga, "order", with_region(north)).status() == 200
    expect put_script(olga, "fill", "before create order", `record.region = "east"`).status() == 201
    expect put_type(olga, "order", with_region(required)).status() == 200
  })
}

test "a default doesn't let a field be required while a stored record lacks it" with scenarios {
  with_server(olga => {
    define_orders_with_defaults(olga)
    expect olga.post("/records/order", for_cafe).status() == 201
    north = with_region(`,"required":true,"default":"north"`)
    lacking = "region can't be required, since some records don't have it"
    expect conflict(olga, "order", north) == lacking
    expect put_type(olga, "order", with_region(`,"default":"north"`)).status() == 200
    expect conflict(olga, "order", north) == lacking
    expect olga.get("/records/order/1").json_at("fields") == cafe_with_defaults

    expect olga.patch("/records/order/1", `{"fields":{"region":"south"}}`).status() == 200
    expect put_type(olga, "order", north).status() == 200
  })
}

test "a create that races the removal of a default gets it, or is refused" with scenarios {
  with_server(olga => {
    define_orders_with_defaults(olga)
    calls = [
      olga.new_request("POST", "/records/order", for_cafe),
      olga.new_request("PUT", "/types/order", order_with_defaults.replace(`"new"`, "null")),
    ]
    statuses = simulate(only: [], () => tasks.map_index(2, i => calls[i].send().status()))
    expect statuses is [201 | 400, 200]
    stored = olga.get("/records/order").json_at("records")
    expect stored
      == if statuses[0] == 201 { "[\{\"id\":1,\"fields\":{cafe_with_defaults}}]" } else { "[]" }
  })
}

test "each of a type's 50 fields may have the longest default" with scenarios {
  with_server(olga => {
    define_largest(olga, "wide")
    reply = olga.post("/records/wide", `{"fields":{}}`)
    expect reply.text_at("fields.f49") == "a".repeat(4_000)
    expect reply.int_at("steps") == 10 + 50 * (4 + 62)
  })
}

// Earlier builds wrote these. Each has the owner olga, and orders with a total and a quantity.
pub const first_release: [u8] = embed "old_data/first_release.journal"
pub const before_warnings: [u8] = embed "old_data/before_warnings.journal"

// No stored password works in a scene, so the scene is given a new owner.
pub fn with_old_data(journal: [u8], scene: fn(TestClient)) {
  scenarios.run(
    main,
    settings: ["OWNER_NAME=nora", "OWNER_PASSWORD=nora password"],
    files: [("data/state.1", journal)],
    () => scene(log_in("nora")),
  )
}

// Before the server starts, these scripts are stored without being judged, as s0, s1 and so on.
// Each is a `how` and a source.
pub fn with_stored_scripts(scripts: [(Text, Text)], scene: fn(TestClient)) {
  scenarios.run(
    () => store_then_serve(scripts),
    settings: olga_as_owner,
    () => scene(log_in("olga")),
  )
}

fn store_then_serve(scripts: [(Text, Text)]) -> u8 {
  with saved_state.Store = database.open() {
    members.add_admin_from_env_with(
      "OWNER_NAME",
      "OWNER_PASSWORD",
      database,
      Role.owner.rank,
      (draft, _) => for i, (how, source) in scripts {
        fixtures.store(edit draft.state, "s{i}", how, source) catch _ {
          panic("each of these parses")
        }
      },
    )
    database.close()
  }

  main()
}
