// Creating, reading, updating and deleting records, and listing them in pages.
import server/scenarios { Reply, TestClient, anonymous, kill, start }
import /src/main { with_server }
import ./requests { add_record, join, put_script, put_type }
import ./shops { define_largest, define_orders_with_total, define_products }

with scenarios

test "an editor creates, updates and deletes a record, and each survives a crash" {
  with_server(olga => {
    define_products(olga)
    ed = join("ed", :editor)
    created = ed.post("/records/product", `{"fields":{"name":"tea","stock":3}}`)
    expect created.status() == 201 and created.int_at("id") == 1
    expect ed.post("/records/product", `{"fields":{"name":"jam"}}`).status() == 201

    updated = ed.patch("/records/product/1", `{"fields":{"stock":null}}`)
    expect updated.status() == 200
    expect updated.json_at("changes")
      == `[{"type":"product","id":1,"before":{"name":"tea","stock":3},"after":{"name":"tea"}}]`
    expect ed.delete("/records/product/2").status() == 200

    kill()
    start([])
    expect ed.get("/records/product/1").body == `{"id":1,"fields":{"name":"tea"}}`
    expect ed.get("/records/product/2").status() == 404
    expect ed.post("/records/product", `{"fields":{"name":"oil"}}`).int_at("id") == 3
  })
}

test "a bad write says what's wrong" {
  with_server(olga => {
    define_products(olga)
    ed = join("ed", :editor)
    reply = ed.post("/records/product", `{"fields":{"name":7}}`)
    expect reply.status() == 400 and reply.text_at("error") == "invalid"
    expect reply.text_at("message") == "name must be a text, not a number"
    expect ed.post("/records/product", `{"fields":{"name":"tea","stock":1.5}}`).status() == 400
    expect ed.post("/records/van", `{"fields":{}}`).status() == 404
    expect ed.patch("/records/product/1", `{"fields":{}}`).status() == 404
    expect ed.get("/records/van").status() == 404
    expect anonymous().get("/records/product").status() == 401
  })
}

test "a script, a type and a text may be as large as README.md says, and no larger" {
  with_server(olga => {
    define_products(olga)
    ed = join("ed", :editor)
    for (extra, status) in [(1, 400), (0, 201)] {
      source = "#".repeat(16_000 + extra)
      expect put_script(olga, "s", "after create,update product", source).status() == status
      fields = List.filled_by(50 + extra, i => "\"f{i}\":" + `{"kind":"text"}`).join(",")
      expect put_type(olga, "wide", [fields]).status() == status
      name = "a".repeat(4_000 + extra)
      expect ed.post("/records/product", "\{\"fields\":\{\"name\":\"{name}\"}}").status() == status
    }
  })
}

// Pages

fn add_five_orders_and_products(client: TestClient) {
  for type_name in ["order", "product"] {
    for _ in 0..5 { add_record(client, type_name) }
  }
}

fn orders_from(client: TestClient, from: Str, limit: Int = 50) -> Reply {
  client.get("/records/order?limit={limit}&from={from.percent_encode()}")
}

fn ids_in(page: Reply) -> List<Int> {
  List.filled_by(page.int_at("records.size"), i => page.int_at("records.{i}.id"))
}

fn expect_bad_from(reply: Reply) {
  expect reply.status() == 400
  expect reply.text_at("error") == "bad_request" and reply.text_at("field") == "from"
}

test "a type's records come in pages, in the order of their ids" {
  with_server(olga => {
    define_products(olga)
    ed = join("ed", :editor)
    for _ in 0..11 { _ = ed.post("/records/product", `{"fields":{"name":"tea"}}`) }
    first = ed.get("/records/product?limit=10")
    expect first.int_at("records.size") == 10 and first.int_at("records.9.id") == 10
    expect ed.get("/records/product?from={first.text_at("next")}").body
      == `{"records":[{"id":11,"fields":{"name":"tea"}}],"next":null}`
  })
}

test "a page that its size cuts short goes on from its last record" {
  with_server(olga => {
    define_largest(olga, "order")
    for _ in 0..7 { add_record(olga, "order") }
    first = orders_from(olga, "")
    expect ids_in(first) + ids_in(orders_from(olga, first.text_at("next"))) == [1, 2, 3, 4, 5, 6, 7]
  })
}

test "a bad from is refused, and a next outlasts deletes and a restart" {
  with_server(olga => {
    define_orders_with_total(olga)
    add_five_orders_and_products(olga)
    next = olga.get("/records/order?limit=2").text_at("next")
    products_next = olga.get("/records/product?limit=2").text_at("next")
    for from in ["101", "null", next[..next.size - 1], products_next[..]] {
      expect_bad_from(orders_from(olga, from))
    }

    expect ids_in(orders_from(olga, "")) == [1, 2, 3, 4, 5]
    for id in [2, 3] { expect olga.delete("/records/order/{id}").status() == 200 }
    kill()
    start([])
    rest = orders_from(olga, next)
    expect ids_in(rest) == [4, 5] and rest.json_at("next") == "null"
  })
}

test "a missing type and a bad limit are each named ahead of a bad from" {
  with_server(olga => {
    define_orders_with_total(olga)
    missing = olga.get("/records/van?from=101")
    expect missing.status() == 404 and missing.text_at("error") == "not_found"
    reply = olga.get("/records/order?from=101&limit=0")
    expect reply.status() == 400 and reply.text_at("error") == "bad_request"
    expect reply.text_at("field") == "limit"
  })
}

test "no small change to a next is accepted" {
  set_time_limit(120s)
  with_server(olga => {
    define_orders_with_total(olga)
    add_five_orders_and_products(olga)
    next = olga.get("/records/order?limit=2").text_at("next")
    var damaged: List<Text> = [next + next, next.upper_ascii(), next.lower_ascii()]
    for at in 0..=next.size {
      (before, after) = (next[..at], next[at..])
      damaged += [copy before, copy after]
      for other in ["", "0", "1", "a", "+", "-", " ", "="] {
        damaged.push(before + other + after)
        if not after.is_empty() { damaged.push(before + other + after[1..]) }
      }
    }

    for from in damaged {
      if from != next and not from.is_empty() { expect_bad_from(orders_from(olga, from)) }
    }
  })
}

type PageLimit = Int where 1 <= it <= 3
type Paging = page(from: Size, PageLimit) | make_up(Text) | create | delete(Size) | restart
type Pagings = List<Paging> where it.size <= 16

test "a from that gets 200 goes on from the page that gave it" (steps: Pagings) {
  set_time_limit(120s)
  with_server(olga => {
    define_orders_with_total(olga)
    add_five_orders_and_products(olga)
    var ids: List<Int> = [1, 2, 3, 4, 5]
    var given: List<(Text, Int)> = [("", 0)]  // Each `next` so far, and the last id of its page.
    for step in steps {
      match step {
        :page(choice, limit) => {
          (from, last_id) = given[choice % given.size]
          (page, later) = (orders_from(olga, from, limit), ids.filter(id => id > last_id))
          expect ids_in(page) == later.first_items(limit)
          expect (page.json_at("next") == "null") == (later.size <= limit)
          if later.size > limit { given.push((page.text_at("next"), later[limit - 1])) }
        }
        :make_up(from) => if given.all(((next, _)) => next != from) {
          expect_bad_from(orders_from(olga, from))
        }
        :create => ids.push(olga.post("/records/order", `{"fields":{}}`).int_at("id"))
        :delete(choice) => if not ids.is_empty() {
          expect olga.delete("/records/order/{ids.remove(choice % ids.size)}").status() == 200
        }
        :restart => start([])
      }
    }
  })
}
