// Saving and trying several writes as one.
import json
import tasks
import server/scenarios { Reply, TestClient, anonymous, power_loss, start }
import /src/main { with_server }
import ./requests { batch_of, batch_paths, join, put_script, trace_in }
import ./shops {
  cafe_order, define_orders_with_total, holdings, line_for, line_of_o, order_as_o, order_with_lines,
  sell_by_line, set_stock,
}

with scenarios

// Returns the records in a reply's changes, as in "line 1, product 2".
fn changed(reply: Reply) -> Text {
  List
    .filled_by(reply.int_at("changes.size"), i => {
      "{reply.text_at("changes.{i}.type")} {reply.int_at("changes.{i}.id")}"
    })
    .join(", ")
}

test "a write's scripts end before the next write, and a record is one change" {
  with_server(olga => {
    sell_by_line(olga)
    batch = batch_of([line_for(1, 2), set_stock(1, 20), line_for(1, 15)])
    for path in batch_paths { expect anonymous().post(path, batch).status() == 401 }

    reply = join("ed", :editor).post("/batch", batch)
    expect reply.status() == 200 and reply.json_at("ids") == "[1,1,2]"
    expect reply.int_at("steps") == 164 and changed(reply) == "line 1, product 1, line 2"
    expect reply.json_at("changes.0.before") == "null"
    expect reply.int_at("changes.1.before.stock") == 10
    expect reply.int_at("changes.1.after.stock") == 5
  })
}

test "a batch that fails says which write did, and keeps none of them" {
  with_server(olga => {
    sell_by_line(olga)
    for (write, status, problem) in [
      (line_for(2, 2), 422, `"refused","message":"too few","script":"stock","line":2`),
      (set_stock(3, 1), 404, `"not_found","message":"there is no product with id 3"`),
      (
        cafe_order.replace("order", "van"),
        404,
        `"not_found","message":"there is no type called van"`,
      ),
      (
        cafe_order.replace("customer", "a"),
        400,
        `"invalid","message":"there is no field called a"`,
      ),
    ] {
      reply = olga.post("/batch", batch_of([line_for(1, 2), write, cafe_order]))
      expect reply.status() == status and reply.body == "\{\"error\":{problem},\"write\":2}"
      expect holdings(olga) == "stocks [10, 1], orders 0, lines 0"
    }
  })
}

test "a batch has 1 to 500 writes" {
  with_server(olga => {
    sell_by_line(olga)
    for path in batch_paths {
      for count in [0, 501] {
        expect olga.post(path, batch_of(List.filled(count, cafe_order))).status() == 400
      }

      reply = olga.post(path, batch_of(List.filled(500, cafe_order)))
      expect reply.int_at("steps") == 7_000 and reply.int_at("changes.499.id") == 500
    }
  })
}

test "a batch's writes share one budget" {
  with_server(olga => {
    sell_by_line(olga)
    source = `let i = 0 while i < 6000 { i = i + 1 }`
    expect put_script(olga, "spin", "after create order", source).status() == 201
    expect olga.post("/batch", batch_of([cafe_order, cafe_order])).int_at("steps") == 84_042

    reply = olga.post("/batch", batch_of([cafe_order, cafe_order, cafe_order]))
    expect reply.status() == 422 and reply.text_at("error") == "out_of_steps"
    expect reply.text_at("script") == "spin" and reply.int_at("line") == 1
    expect reply.int_at("write") == 3
    expect holdings(olga) == "stocks [10, 1], orders 2, lines 0"
  })
}

// Names and refs

const delete_o = `{"action":"delete","type":"order","id":{"ref":"o"}}`
const order_for_o = `{"action":"create","type":"order","fields":{"customer":{"ref":"o"}}}`
const too_few = `{"error":"refused","message":"too few","script":"stock","line":2,"write":3}`

test "an order is saved with its lines, and a retry saves nothing more" {
  with_server(olga => {
    sell_by_line(olga)
    expect olga.post("/records/order", `{"fields":{}}`).status() == 201
    ed = join("ed", :editor).with_header("idempotency-key", "key-1")
    reply = ed.post("/batch", order_with_lines())
    expect reply.status() == 200 and reply.json_at("ids") == "[2,1,2]"
    expect reply.int_at("steps") == 160
    changes = `
      {"type":"order","id":2,"before":null,"after":{"customer":"cafe"}}
      {"type":"line","id":1,"before":null,"after":{"order":2,"product":1,"quantity":2}}
      {"type":"product","id":1,"before":{"name":"tea","stock":10},"after":{"name":"tea","stock":8}}
      {"type":"line","id":2,"before":null,"after":{"order":2,"product":2,"quantity":1}}
      {"type":"product","id":2,"before":{"name":"jam","stock":1},"after":{"name":"jam","stock":0}}
      `
    expect reply.json_at("changes") == "[{changes.lines().join(",")}]"

    again = ed.post("/batch", order_with_lines())
    expect again.status() == 200 and again.body == reply.body
    expect holdings(ed) == "stocks [8, 0], orders 2, lines 2"
  })
}

test "an order whose last line is short of stock leaves nothing, and uses no id" {
  with_server(olga => {
    sell_by_line(olga)
    reply = olga.post("/batch", order_with_lines(jam: 2))
    expect reply.status() == 422 and reply.body == too_few
    expect holdings(olga) == "stocks [10, 1], orders 0, lines 0"
    expect olga.post("/batch", order_with_lines()).json_at("ids") == "[1,1,2]"
  })
}

test "a record that a batch creates and deletes is no change, but uses its id" {
  with_server(olga => {
    sell_by_line(olga)
    expect olga.post("/batch", batch_of([order_as_o, delete_o])).body
      == `{"ids":[1,1],"steps":28,"changes":[]}`
    power_loss()
    start([])
    expect olga.post("/records/order", `{"fields":{}}`).int_at("id") == 2

    twice = olga.post("/batch", batch_of([order_as_o, delete_o, delete_o]))
    expect twice.status() == 404 and twice.text_at("error") == "not_found"
    expect twice.int_at("write") == 3
  })
}

test "a ref is a number" {
  with_server(olga => {
    sell_by_line(olga)
    batch = batch_of([order_as_o, order_for_o])
    reply = olga.post("/batch", batch)
    expect reply.status() == 400
    expect reply.body
      == `{"error":"invalid","message":"customer must be a text, not a number","write":2}`
    tried = olga.post("/batch/trial", batch)
    expect tried.status() == 200 and tried.json_at("problem") == reply.body
  })
}

test "a bad name or ref is refused before anything runs" {
  with_server(olga => {
    sell_by_line(olga)
    update_o = `{"action":"update","type":"order","id":{"ref":"o"},"fields":{}}`
    stock_o = `{"action":"update","type":"product","id":1,"fields":{"stock":{"ref":"o"}}}`
    unknown = "there is no earlier create called o"
    other_type = "the create called o is of order, not product"
    cases: List<(List<Text>, Int, Str)> = [
      ([line_of_o(1, 2), line_of_o(2, 1), order_as_o], 1, unknown),
      ([cafe_order, update_o], 2, unknown),
      ([cafe_order, stock_o], 2, unknown),
      ([line_for(2, 9), delete_o], 2, unknown),  // If its first write ran, it would be refused.
      ([order_for_o.replace(`"fields"`, `"as":"o","fields"`)], 1, unknown),
      ([order_as_o, order_as_o], 2, "the name o is given twice"),
      ([order_as_o, delete_o.replace("order", "product")], 2, other_type),
      ([order_as_o, update_o.replace("order", "product")], 2, other_type),
    ]
    for (writes, position, message) in cases {
      reply = olga.post("/batch", batch_of(writes))
      expect reply.status() == 400 and reply.text_at("error") == "invalid"
      expect reply.int_at("write") == position and reply.text_at("message") == message
      tried = olga.post("/batch/trial", batch_of(writes))
      expect tried.status() == 400 and tried.body == reply.body
    }
  })
}

test "a malformed write is refused before anything runs" {
  with_server(olga => {
    sell_by_line(olga)
    for write in [
      `{"action":"update","type":"order","id":1,"as":"p","fields":{}}`,
      `{"action":"delete","type":"order","id":1,"as":"p"}`,
      `{"action":"create","type":"order","as":"P","fields":{}}`,
      `{"action":"create","type":"order","id":1,"fields":{}}`,
      `{"action":"create","type":"order"}`,
      `{"action":"copy","type":"order","id":1}`,
      `{"action":"delete","type":"order"}`,
      `{"action":"delete","type":"order","id":"o"}`,
      `{"action":"delete","type":"order","id":{"ref":1}}`,
      `{"action":"delete","type":"order","id":{"ref":"o","plus":1}}`,
      `{"action":"create","type":"line","fields":{"order":{"ref":"o","plus":1}}}`,
      `{"action":"create","type":"line","fields":{"order":{}}}`,
      `{"action":"create","type":"line","fields":{"order":1.5}}`,
      cafe_order.replace("cafe", "a".repeat(4_001)),
      "null",
    ] {
      batch = batch_of([order_as_o, line_for(2, 9), write])
      for path in batch_paths { expect olga.post(path, batch).status() == 400 }
    }
  })
}

test "only a batch takes names and refs" {
  with_server(olga => {
    sell_by_line(olga)
    for write in [order_as_o, order_for_o, delete_o] {
      expect olga.post("/trial", write).status() == 400
    }
  })
}

test "the 400 for a malformed write offers only what its route takes" {
  with_server(olga => {
    define_orders_with_total(olga)
    named = `{"action":"create","type":"order","as":"o","fields":{}}`
    listed = `{"action":"create","type":"order","fields":{"total":[]}}`
    for (path, body, error, message) in [
      ("/trial", named, "unknown_name", "as: isn't a known field"),
      ("/trial", delete_o, "bad_request", "id: must be a whole number"),
      ("/trial", listed, "bad_request", "fields.total: must be a boolean, a number or a string"),
      (
        "/batch",
        batch_of([listed])[..],
        "bad_request",
        "writes[0].fields.total: must be a boolean, a number, a string or an object",
      ),
      (
        "/batch",
        batch_of([`{"action":"create","as":1,"type":1,"fields":{}}`])[..],
        "bad_request",
        "writes[0].as: must be a string",
      ),
    ] {
      reply = olga.post(path, body)
      expect reply.status() == 400 and reply.text_at("error") == error
      expect reply.text_at("message") == message and not reply.body.contains(`"write":`)
    }
  })
}

// Trials

test "a batch's trial keeps nothing, and shows just what the batch then does" {
  with_server(olga => {
    sell_by_line(olga)
    tried = olga.post("/batch/trial", order_with_lines())
    expect tried.status() == 200 and tried.json_at("problem") == "null"
    expect holdings(olga) == "stocks [10, 1], orders 0, lines 0"

    saved = olga.post("/batch", order_with_lines())
    expect saved.json_at("changes") == tried.json_at("changes")
    expect saved.int_at("steps") == tried.int_at("steps")
  })
}

test "a batch's trace says which write led to each entry" {
  with_server(olga => {
    sell_by_line(olga)
    tried = olga.post("/batch/trial", order_with_lines(jam: 2))
    expect tried.status() == 200 and tried.json_at("problem") == too_few
    expect tried.int_at("steps") == 127 and tried.json_at("changes") == "[]"
    expect json.encode(trace_in(tried).map(entry => entry.write)) == "[1,2,2,2,2,2,2,2,3,3,3,3,3]"
  })
}

// Races and faults

fn order_tea(client: TestClient, key: Int) -> Reply {
  client.with_header("idempotency-key", "key-{key}")
    .post("/batch", batch_of([order_as_o, line_of_o(1, 2), line_of_o(1, 2)]))
}

test "of four batches at once, just those that the stock and its check allow are kept" {
  (floor, expected, left) = each(
    (0, [200, 200, 422, 422], "stocks [2, 1], orders 2, lines 4"),
    (3, [200, 422, 422, 422], "stocks [6, 1], orders 1, lines 2"),
  )

  with_server(olga => {
    sell_by_line(olga)
    source = "if record.stock < {floor} \{ refuse 1 }"
    expect put_script(olga, "floor", "check update product", source).status() == 201
    statuses = simulate(only: [], () => tasks.map_index(4, i => order_tea(olga, i).status()))
    expect statuses.sorted() == expected and holdings(olga) == left
  })
}

test "whatever fails, a batch is saved whole, and once" {
  set_time_limit(120s)
  with_server(olga => {
    sell_by_line(olga)
    replies = simulate(() => tasks.map_index(2, i => order_tea(olga, i)))
    orders = olga.get("/records/order").int_at("records.size")
    expect holdings(olga) == "stocks [{10 - 4 * orders}, 1], orders {orders}, lines {2 * orders}"
    for reply in replies {
      if reply.end is :status(200) { expect reply.int_at("ids.0") <= orders }
    }

    for i in 0..2 { expect order_tea(olga, i).status() == 200 }
    expect holdings(olga) == "stocks [2, 1], orders 2, lines 4"
  })
}
