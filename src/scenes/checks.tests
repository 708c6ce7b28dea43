// Check scripts, which judge how a whole save leaves each record.
import server/scenarios { TestClient, kill, start }
import /src/main { with_server }
import ./requests { batch_of, conflict, logs_in, put_script, source_taking, trace_in }
import ./shops {
  cafe_order, define_orders_with_quantity, holdings, order_with_lines, sell_by_line, set_stock,
}

with scenarios

test "a check can say that an order needs a line, and survives a crash" {
  with_server(olga => {
    sell_by_line(olga)
    source = `if len(find(line, order: record.id)) == 0 { refuse "no lines" }`
    expect put_script(olga, "has_lines", "check create order read:line", source).status() == 201
    kill()
    start([])
    expect olga.get("/scripts/has_lines").text_at("when") == "check"

    alone = olga.post("/records/order", `{"fields":{"customer":"cafe"}}`)
    expect alone.status() == 422
    expect alone.body == `{"error":"refused","message":"no lines","script":"has_lines","line":1}`
    tried = olga.post("/trial", cafe_order)
    expect tried.json_at("problem") == alone.body and tried.int_at("steps") == 29
    expect tried.text_at("trace.1.event") == "start" and tried.text_at("trace.1.when") == "check"

    reply = olga.post("/batch", order_with_lines())
    expect reply.status() == 200 and reply.int_at("steps") == 175
    expect holdings(olga) == "stocks [8, 0], orders 1, lines 2"
  })
}

test "a check can't adjust, write, have a write grant or read without a grant" {
  with_server(olga => {
    sell_by_line(olga)
    for (grant, source, message) in [
      ("", `record.customer = "x"`, "line 1: only a script that runs before can adjust its record"),
      ("read:line", "create(line)", "line 1: the script may not write line"),
      ("write:line", "", "only a script that runs after can write other records"),
      ("", "log all(line)", "line 1: the script may not read line"),
    ] {
      reply = put_script(olga, "s", "check create order {grant}", source)
      expect reply.status() == 400 and reply.text_at("message") == message
    }
  })
}

test "a check's types and fields can't be taken from it" {
  with_server(olga => {
    define_orders_with_quantity(olga)
    source = `log find(audit, note: "a") log record.quantity`
    expect put_script(olga, "s", "check create order read:audit", source).status() == 201
    expect conflict(olga, "audit", []) == "the script s uses note, on line 1"
    expect conflict(olga, "order", []) == "the script s uses quantity, on line 1"
    for name in ["audit", "order"] { expect olga.delete("/types/{name}").status() == 409 }
  })
}

// A check keeps one of each product in stock, and logs its action.
fn attach_floor(admin: TestClient) {
  source = `
    log action
    if record.stock < 1 { refuse "keep one" }
    `
  expect put_script(admin, "floor", "check create,update product", source).status() == 201
}

test "a record that a script changed is checked, and no write is blamed" {
  with_server(olga => {
    sell_by_line(olga)
    attach_floor(olga)
    reply = olga.post("/batch", order_with_lines())
    expect reply.status() == 422
    expect reply.body == `{"error":"refused","message":"keep one","script":"floor","line":2}`
    expect holdings(olga) == "stocks [10, 1], orders 0, lines 0"

    tried = olga.post("/batch/trial", order_with_lines())
    expect tried.json_at("problem") == reply.body and tried.int_at("steps") == 178
    expect logs_in(tried) == ["update", "update"]
    expect trace_in(tried).all(entry => (entry.write is none) == (entry.script == "floor"))
  })
}

test "a check sees only how a record began and ended" {
  with_server(olga => {
    sell_by_line(olga)
    attach_floor(olga)
    oats = batch_of([
      `{"action":"create","type":"product","as":"p","fields":{"name":"oats","stock":0}}`,
      `{"action":"update","type":"product","id":{"ref":"p"},"fields":{"stock":5}}`,
    ])
    expect logs_in(olga.post("/batch/trial", oats)) == ["create"]
    reply = olga.post("/batch", oats)
    expect reply.status() == 200 and reply.int_at("steps") == 52
    expect olga.get("/records/product/3").int_at("fields.stock") == 5

    there_and_back = batch_of([set_stock(1, 0), set_stock(1, 10)])
    expect logs_in(olga.post("/batch/trial", there_and_back)).is_empty()
    expect olga.post("/batch", there_and_back).body == `{"ids":[1,1],"steps":52,"changes":[]}`
  })
}

test "a check spends from the save's budget, to its last step" {
  with_server(olga => {
    sell_by_line(olga)
    batch = batch_of([cafe_order])
    _ = put_script(olga, "slow", "check create order", source_taking(100_001 - 14))
    reply = olga.post("/batch", batch)
    expect reply.status() == 422 and reply.text_at("error") == "out_of_steps"
    expect reply.text_at("script") == "slow" and not reply.body.contains("write")
    expect olga.post("/batch/trial", batch).json_at("problem") == reply.body

    _ = put_script(olga, "slow", "check create order", source_taking(100_000 - 14))
    expect olga.post("/batch/trial", batch).json_at("problem") == "null"
    expect olga.post("/batch", batch).int_at("steps") == 100_000
    expect holdings(olga) == "stocks [10, 1], orders 1, lines 0"
  })
}
