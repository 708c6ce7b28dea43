// The set-ups that scenes share. Each is done by the administrator that it's given, and returns
// nothing.
import json
import server/scenarios { TestClient }
import ./requests { add_record, batch_of, put_script, put_type }

pub const required_name = `"name":{"kind":"text","required":true}`
pub const number_stock = `"stock":{"kind":"number"}`
pub const text_note = `"note":{"kind":"text"}`
pub const product_and_quantity = `"product":{"kind":"number"},"quantity":{"kind":"number"}`

pub fn define_products(admin: TestClient) {
  expect put_type(admin, "product", [required_name, number_stock]).status() == 201
}

// An order is for a quantity of one product. There are also audit records, which have a note.
pub fn define_orders_with_quantity(admin: TestClient) {
  define_products(admin)
  expect put_type(admin, "order", [product_and_quantity]).status() == 201
  expect put_type(admin, "audit", [text_note]).status() == 201
}

// An order has a total and a note, and a product has only a name. None of them is required.
pub fn define_orders_with_total(admin: TestClient) {
  expect put_type(admin, "order", [`"total":{"kind":"number"}`, text_note]).status() == 201
  expect put_type(admin, "product", [`"name":{"kind":"text"}`]).status() == 201
}

// It has 50 texts, from f0 to f49, and each has the longest default.
pub fn define_largest(admin: TestClient, type_name: Str) {
  field = json.object().put("kind", "text").put("default", "a".repeat(4_000)).finish()
  fields = List.filled_by(50, i => "\"f{i}\":{field}").join(",")
  expect put_type(admin, type_name, [fields]).status() == 201
}

const lower_stock = `
  let item = get(product, record.product)
  if item.stock < record.quantity { refuse "only " + text(item.stock) + " left" }
  update(product, item.id, stock: item.stock - record.quantity)
  log "sold"
  `

// There are 3 of tea, and an order's own quantity lowers that.
pub fn sell_by_order(admin: TestClient) {
  define_orders_with_quantity(admin)
  expect put_script(admin, "lower", "after create order write:product", lower_stock).status() == 201
  add_record(admin, "product", `{"name":"tea","stock":3}`)
}

// Returns the stock, and how many orders there are.
pub fn stock_and_orders(client: TestClient) -> (Int, Int) {
  (
    client.get("/records/product/1").int_at("fields.stock"),
    client.get("/records/order").int_at("records.size"),
  )
}

const take_stock = `
  let item = get(product, record.product)
  if item.stock < record.quantity { refuse "too few" }
  update(product, item.id, stock: item.stock - record.quantity)
  `

// There are 10 of tea and 1 of jam. An order has only a customer, and its lines lower the stock.
pub fn sell_by_line(admin: TestClient) {
  define_products(admin)
  expect put_type(admin, "order", [`"customer":{"kind":"text"}`]).status() == 201
  expect put_type(admin, "line", [`"order":{"kind":"number"}`, product_and_quantity]).status()
    == 201
  add_record(admin, "product", `{"name":"tea","stock":10}`)
  add_record(admin, "product", `{"name":"jam","stock":1}`)
  expect put_script(admin, "stock", "after create line write:product", take_stock).status() == 201
}

pub fn holdings(client: TestClient) -> Text {
  stocks = [1, 2].map(id => client.get("/records/product/{id}").int_at("fields.stock"))
  counts = ["order", "line"].map(name => client.get("/records/{name}").int_at("records.size"))
  "stocks {stocks}, orders {counts[0]}, lines {counts[1]}"
}

// Writes for a batch, in the shop of `sell_by_line`

pub const cafe_order = `{"action":"create","type":"order","fields":{"customer":"cafe"}}`
pub const order_as_o = `{"action":"create","type":"order","as":"o","fields":{"customer":"cafe"}}`

pub fn line_for(product: Int, quantity: Int) -> Text {
  fields = json.object().put("product", product).put("quantity", quantity)
  json.object().put("action", "create").put("type", "line").object("fields", fields).finish()
}

pub fn line_of_o(product: Int, quantity: Int) -> Text {
  line_for(product, quantity).replace(`"fields":{`, `"fields":{"order":{"ref":"o"},`)
}

// An order for 2 of tea, and some jam.
pub fn order_with_lines(jam: Int = 1) -> Text {
  batch_of([order_as_o, line_of_o(1, 2), line_of_o(2, jam)])
}

pub fn set_stock(product: Int, stock: Int) -> Text {
  write = json.object().put("action", "update").put("type", "product").put("id", product)
  write.object("fields", json.object().put("stock", stock)).finish()
}
