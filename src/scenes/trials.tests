// Trying a single save. batches.tests has the trials of batches.
import json
import server/scenarios { TestClient, anonymous }
import /src/main { with_server }
import /src/record { Action }
import ./requests { add_record, join, put_script }
import ./shops { define_orders_with_quantity, sell_by_order }

with scenarios

test "a trial keeps nothing, and shows just what the save then does" {
  with_server(olga => {
    sell_by_order(olga)
    ed = join("ed", :editor)
    for (trial, method, path, body) in [
      (
        `{"action":"create","type":"order","fields":{"product":1,"quantity":2}}`,
        "POST",
        "/records/order",
        `{"fields":{"product":1,"quantity":2}}`,
      ),
      (
        `{"action":"update","type":"order","id":1,"fields":{"quantity":null}}`,
        "PATCH",
        "/records/order/1",
        `{"fields":{"quantity":null}}`,
      ),
      (`{"action":"delete","type":"order","id":1}`, "DELETE", "/records/order/1", ""),
    ] {
      before = (ed.get("/records/order").body, ed.get("/records/product").body)
      tried = ed.post("/trial", trial)
      expect tried.status() == 200 and tried.json_at("problem") == "null"
      expect ed.post("/trial", trial).body == tried.body
      expect (ed.get("/records/order").body, ed.get("/records/product").body) == before

      saved = ed.call(method, path, body)
      expect saved.json_at("changes") == tried.json_at("changes")
      expect saved.int_at("steps") == tried.int_at("steps")
    }

    expect ed.get("/records/product/1").int_at("fields.stock") == 1
  })
}

fn add_tea_and_jam(client: TestClient) {
  add_record(client, "product", `{"name":"tea","stock":3}`)
  add_record(client, "product", `{"name":"jam","stock":7}`)
}

test "a trial is of the record that it names" {
  with_server(olga => {
    define_orders_with_quantity(olga)
    add_tea_and_jam(olga)
    jam = `"type":"product","id":2,"before":{"name":"jam","stock":7}`
    for (action, after) in [
      (`"action":"update","fields":{"stock":6}`, `{"name":"jam","stock":6}`),
      (`"action":"delete"`, "null"),
    ] {
      expect olga.post("/trial", "\{{action},\"type\":\"product\",\"id\":2}").json_at("changes")
        == "[\{{jam},\"after\":{after}}]"
      missing = olga.post("/trial", "\{{action},\"type\":\"product\",\"id\":9}")
      expect missing.text_at("problem.error") == "not_found"
    }
  })
}

type Target = product | audit | van
type NearId = Int where -1 <= it <= 4
data Attempt { action: Action, target: Target, id: NearId, is_named: Bool, stock: Int? }
type Attempts = List<Attempt> where it.size <= 12

test "a trial shows what its save then does, to any record" (attempts: Attempts) {
  with_server(olga => {
    define_orders_with_quantity(olga)
    add_tea_and_jam(olga)
    for Attempt { action, target, id, is_named, stock } in attempts {
      var fields = json.object()
      if is_named { fields = fields.put("name", "oil") }
      if stock is some(count) { fields = fields.put("stock", count) }
      (sent, path) = ("\"fields\":{fields.finish()}", "/records/{target.name}")
      (trial, request) = match action {
        :create => (sent, olga.new_request("POST", path, "\{{sent}}"))
        :update => ("\"id\":{id},{sent}", olga.new_request("PATCH", "{path}/{id}", "\{{sent}}"))
        :delete => ("\"id\":{id}", olga.new_request("DELETE", "{path}/{id}", ""))
      }

      tried =
        olga.post("/trial", "\{\"action\":\"{action.name}\",\"type\":\"{target.name}\",{trial}}")
      saved = request.send()
      if saved.status() is 200 | 201 {
        expect tried.json_at("problem") == "null"
        expect tried.json_at("changes") == saved.json_at("changes")
        expect tried.int_at("steps") == saved.int_at("steps")
      } else {
        expect tried.json_at("problem") == saved.body
      }
    }
  })
}

test "a trial traces each thing that happens" {
  with_server(olga => {
    sell_by_order(olga)
    ed = join("ed", :editor)
    how = "before create,update product"
    expect put_script(olga, "tag", how, `record.name = "Tea"`).status() == 201
    tried =
      ed.post("/trial", `{"action":"create","type":"order","fields":{"product":1,"quantity":2}}`)
    expected = `
      {"event":"write","step":18,"type":"order","id":1,"before":null,"after":{"product":1,"quantity":2}}
      {"event":"start","step":19,"script":"lower","line":1,"when":"after","action":"create","type":"order","id":1}
      {"event":"read","step":28,"script":"lower","line":1,"type":"product","ids":[1]}
      {"event":"set","step":28,"script":"lower","line":1,"variable":"item","value":"product 1"}
      {"event":"test","step":34,"script":"lower","line":2,"holds":false}
      {"event":"start","step":44,"script":"tag","line":1,"when":"before","action":"update","type":"product","id":1}
      {"event":"adjust","step":54,"script":"tag","line":1,"field":"name","value":"Tea"}
      {"event":"end","step":54,"script":"tag","line":1}
      {"event":"write","step":80,"script":"lower","line":3,"type":"product","id":1,"before":{"name":"tea","stock":3},"after":{"name":"Tea","stock":1}}
      {"event":"log","step":82,"script":"lower","line":4,"message":"sold"}
      {"event":"end","step":82,"script":"lower","line":4}
      `
    expect tried.json_at("trace") == "[{expected.lines().join(",")}]"
  })
}

test "a trial that fails has no changes, and shows how far it got" {
  with_server(olga => {
    sell_by_order(olga)
    ed = join("ed", :editor)
    trial = `{"action":"create","type":"order","fields":{"product":1,"quantity":4}}`
    tried = ed.post("/trial", trial)
    expect tried.status() == 200 and tried.json_at("changes") == "[]"
    expect tried.json_at("problem")
      == ed.post("/records/order", `{"fields":{"product":1,"quantity":4}}`).body
    expect tried.text_at("problem.message") == "only 3 left" and tried.int_at("trace.size") == 5
    expect anonymous().post("/trial", trial).status() == 401
  })
}
