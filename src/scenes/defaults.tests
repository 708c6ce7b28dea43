// A field's default, as it's defined, applied and changed.
import json
import tasks
import server/scenarios { TestClient, kill, start }
import /src/main { with_server }
import ./requests { batch_of, batch_paths, conflict, join, logs_in, put_script, put_type }
import ./shops { cafe_order, define_largest }

with scenarios

const order_with_defaults = `
  {"fields": {
    "customer": {"kind": "text"},
    "status": {"kind": "text", "required": true, "default": "new"},
    "discount": {"kind": "number", "default": 0},
    "rush": {"kind": "bool", "default": false}}}
  `

// A product has only a name, which isn't required.
fn define_orders_with_defaults(admin: TestClient) {
  expect put_type(admin, "product", [`"name":{"kind":"text"}`]).status() == 201
  expect admin.put("/types/order", order_with_defaults).status() == 201
}

test "an editor sees a type's defaults, which survive a crash" {
  with_server(olga => {
    define_orders_with_defaults(olga)
    ed = join("ed", :editor)
    fields = `
      "customer":{"kind":"text","required":false}
      "status":{"kind":"text","required":true,"default":"new"}
      "discount":{"kind":"number","required":false,"default":0}
      "rush":{"kind":"bool","required":false,"default":false}
      `
    shown = "\{\"fields\":\{{fields.lines().join(",")}}}"
    expect olga.put("/types/order", order_with_defaults).body == shown
    expect ed.get("/types/order").body == shown
    kill()
    start([])
    expect ed.get("/types/order").body == shown and ed.get("/types").json_at("types.order") == shown
  })
}

test "a default is a value that its field could hold, and a null is none" {
  with_server(olga => {
    define_orders_with_defaults(olga)
    before = olga.get("/types/order").body
    for (good, bad) in [
      ("0", `"0"`),
      ("0", "1.5"),
      ("0", "9223372036854775808"),
      ("0", `{"ref":"o"}`),
      ("false", "1"),
      (`"new"`, "[]"),
      (`"new"`, json.quote("a".repeat(4_001))[..]),
      (`"new"`, json.quote("é".repeat(2_001))[..]),
    ] {
      expect olga.put("/types/order", order_with_defaults.replace(good, bad)).status() == 400
      expect olga.get("/types/order").body == before
    }

    longest = order_with_defaults.replace("new", "a".repeat(4_000))
    expect olga.put("/types/order", longest).status() == 200

    reply = olga.put("/types/order", order_with_defaults.replace("0", "null"))
    expect reply.status() == 200 and reply.body == before.replace(`,"default":0`, "")
    expect olga.get("/types/order").body == reply.body
  })
}

const for_cafe = `{"fields":{"customer":"cafe"}}`
const all_defaults = `{"status":"new","discount":0,"rush":false}`
const cafe_with_defaults = `{"customer":"cafe","status":"new","discount":0,"rush":false}`

test "a create gets the defaults that it leaves out, as its trial says" {
  with_server(olga => {
    define_orders_with_defaults(olga)
    ed = join("ed", :editor)
    tried = ed.post("/trial", cafe_order)
    kill()
    start([])
    reply = ed.post("/records/order", for_cafe)
    expect reply.status() == 201 and reply.json_at("fields") == cafe_with_defaults
    expect reply.int_at("steps") == 26 and tried.int_at("steps") == 26
    expect tried.json_at("changes") == reply.json_at("changes")

    given = `{"status":"paid","discount":5,"rush":true}`
    paid = ed.post("/records/order", "\{\"fields\":{given}}")
    expect paid.json_at("fields") == given and paid.int_at("steps") == 22
  })
}

test "a null wins over a default, and an update applies none" {
  with_server(olga => {
    define_orders_with_defaults(olga)
    reply = olga.post("/records/order", `{"fields":{"customer":"cafe","discount":null}}`)
    expect reply.json_at("fields") == `{"customer":"cafe","status":"new","rush":false}`
    expect reply.int_at("steps") == 22

    no_status = olga.post("/records/order", `{"fields":{"status":null}}`)
    expect no_status.status() == 400
    expect no_status.body == `{"error":"invalid","message":"status is required"}`

    expect olga.patch("/records/order/1", `{"fields":{"rush":null}}`).status() == 200
    updated = olga.patch("/records/order/1", `{"fields":{"customer":"bar"}}`)
    expect updated.json_at("fields") == `{"customer":"bar","status":"new"}`
    expect updated.int_at("steps") == 26
  })
}

test "a null wins over a default in a batch, a script and a trial too" {
  with_server(olga => {
    define_orders_with_defaults(olga)
    _ = put_script(olga, "s", "after create product write:order", "create(order, discount: null)")
    order = `{"action":"create","type":"order","fields":{"discount":null}}`
    expected = `{"status":"new","rush":false}`
    expect olga.post("/trial", order).json_at("changes.0.after") == expected
    for path in batch_paths {
      reply = olga.post(path, batch_of([order, create_tea]))
      expect [0, 2].all(i => reply.json_at("changes.{i}.after") == expected)
    }
  })
}

test "a before script sees a default, and is blamed for emptying it" {
  with_server(olga => {
    define_orders_with_defaults(olga)
    expect put_script(olga, "seen", "before create order", "log record.status").status() == 201
    tried = olga.post("/trial", cafe_order)
    expect logs_in(tried) == ["new"] and tried.int_at("steps") == 30

    expect olga.delete("/scripts/seen").status() == 204
    expect put_script(olga, "blank", "before create order", "record.status = null").status() == 201
    reply = olga.post("/records/order", for_cafe)
    expect reply.status() == 422
    expect reply.body
      == `{"error":"script_failed","message":"status is required","script":"blank","line":1}`
  })
}

const create_tea = `{"action":"create","type":"product","fields":{"name":"tea"}}`

// Each new product makes an order.
fn attach_reorder(admin: TestClient) {
  source = `create(order, customer: "depot")`
  expect put_script(admin, "reorder", "after create product write:order", source).status() == 201
}

test "a script's create and a batch's get the defaults" {
  with_server(olga => {
    define_orders_with_defaults(olga)
    attach_reorder(olga)
    expect olga.post("/records/product", `{"fields":{"name":"tea"}}`).int_at("steps") == 44

    batch = batch_of([`{"action":"create","type":"order","fields":{}}`, create_tea])
    tried = olga.post("/batch/trial", batch)
    reply = olga.post("/batch", batch)
    expect reply.json_at("ids") == "[2,2]" and reply.int_at("steps") == 66
    expect tried.json_at("changes") == reply.json_at("changes") and tried.int_at("steps") == 66

    for_depot = cafe_with_defaults.replace("cafe", "depot")
    expect [1, 2, 3].map(id => olga.get("/records/order/{id}").json_at("fields"))
      == [for_depot[..], all_defaults, for_depot[..]]
  })
}

test "a script that spells out a default pays for that expression" {
  with_server(olga => {
    define_orders_with_defaults(olga)
    for (status, steps) in [("", 44), (`, status: "new"`, 45)] {
      source = "create(order, customer: \"depot\"{status})"
      _ = put_script(olga, "reorder", "after create product write:order", source)
      expect olga.post("/records/product", `{"fields":{"name":"tea"}}`).int_at("steps") == steps
    }
  })
}

test "a record keeps the default that it got, when that changes or is removed" {
  with_server(olga => {
    define_orders_with_defaults(olga)
    expect olga.post("/records/order", for_cafe).status() == 201
    changed_type = order_with_defaults.replace("new", "draft").replace("0", "null")
    expect olga.put("/types/order", changed_type).status() == 200
    expect olga.get("/records/order/1").json_at("fields") == cafe_with_defaults
    kill()
    start([])
    expect olga.get("/records/order/1").json_at("fields") == cafe_with_defaults
    expect olga.post("/records/order", for_cafe).json_at("fields")
      == `{"customer":"cafe","status":"draft","rush":false}`
  })
}

// The fields of `order_with_defaults`, and a text called region that has these other members.
fn with_region(members: Str) -> List<Text> {
  fields = json.parse(order_with_defaults).at("fields").json()
  [fields[1..fields.size - 1], "\"region\":\{\"kind\":\"text\"{members}}"]
}

const no_region = "region can't be required, since the script reorder leaves it out, on line 1"

test "a field that a create leaves out can be required just while it has a default" {
  with_server(olga => {
    define_orders_with_defaults(olga)
    attach_reorder(olga)
    (required, north) = (`,"required":true`, `,"required":true,"default":"north"`)
    expect conflict(olga, "order", with_region(required)) == no_region
    expect put_type(olga, "order", with_region(north)).status() == 200
    expect olga.post("/trial", create_tea).text_at("changes.1.after.region") == "north"
    expect conflict(olga, "order", with_region(required)) == no_region
    expect conflict(olga, "order", with_region(required + `,"default":null`)) == no_region
    expect put_type(olga, "order", with_region("")).status() == 200

    // It can be made required too, and a before script can then take over from its default.
    expect put_type(olga, "order", with_region(north)).status() == 200
    expect put_script(olga, "fill", "before create order", `record.region = "east"`).status() == 201
    expect put_type(olga, "order", with_region(required)).status() == 200
  })
}

test "a default doesn't let a field be required while a stored record lacks it" {
  with_server(olga => {
    define_orders_with_defaults(olga)
    expect olga.post("/records/order", for_cafe).status() == 201
    north = with_region(`,"required":true,"default":"north"`)
    lacking = "region can't be required, since some records don't have it"
    expect conflict(olga, "order", north) == lacking
    expect put_type(olga, "order", with_region(`,"default":"north"`)).status() == 200
    expect conflict(olga, "order", north) == lacking
    expect olga.get("/records/order/1").json_at("fields") == cafe_with_defaults

    expect olga.patch("/records/order/1", `{"fields":{"region":"south"}}`).status() == 200
    expect put_type(olga, "order", north).status() == 200
  })
}

test "a create that races the removal of a default gets it, or is refused" {
  with_server(olga => {
    define_orders_with_defaults(olga)
    calls = [
      olga.new_request("POST", "/records/order", for_cafe),
      olga.new_request("PUT", "/types/order", order_with_defaults.replace(`"new"`, "null")),
    ]
    statuses = simulate(only: [], () => tasks.map_index(2, i => calls[i].send().status()))
    expect statuses is [201 | 400, 200]
    stored = olga.get("/records/order").json_at("records")
    expect stored
      == if statuses[0] == 201 { "[\{\"id\":1,\"fields\":{cafe_with_defaults}}]" } else { "[]" }
  })
}

test "each of a type's 50 fields may have the longest default" {
  with_server(olga => {
    define_largest(olga, "wide")
    reply = olga.post("/records/wide", `{"fields":{}}`)
    expect reply.text_at("fields.f49") == "a".repeat(4_000)
    expect reply.int_at("steps") == 10 + 50 * (4 + 62)
  })
}
