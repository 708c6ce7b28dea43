// A shop whose scripts keep the stock in step with the orders, against a plain model.
import /src/fixtures { attach, create, delete, send, shop, stored, update }
import /src/state { State }
import ./drawn { Small }

type ShopStep = place(Small, Small) | change(Small, Small) | cancel(Small) | restock(Small, Small)

// What the operations team asked for, written without scripts.
data Model { stock: List<Int> = [5, 0, 2], orders: List<(Int, Int)?> = [], alerts: Int = 0 }

fn Model.set_stock(edit self, product: Int, stock: Int) -> Bool {
  if stock < 0 { return false }
  if stock == 0 and @stock[product - 1] != 0 { @alerts += 1 }
  @stock[product - 1] = stock
  true
}

fn Model.set_quantity(edit self, order: Int, quantity: Int?) -> Bool {
  some(some((product, had))) = @orders.get(order - 1) else return false
  if not @set_stock(product, @stock[product - 1] + had - (quantity else 0)) { return false }
  @orders[order - 1] = quantity.map(n => (product, n))
  true
}

fn Model.apply(edit self, step: ShopStep) -> Bool {
  match step {
    :place(product, quantity) => {
      if product > 3 or not @set_stock(product, @stock[product - 1] - quantity) { return false }
      @orders.push((product, quantity))
      true
    }
    :change(order, quantity) => @set_quantity(order, quantity)
    :cancel(order) => @set_quantity(order, none)
    :restock(product, stock) => product <= 3 and @set_stock(product, stock - 2)
  }
}

fn scripted_shop() -> State {
  var state = shop()
  for stock in [5, 0, 2] {
    _ = send(edit state, create("product", "\{\"name\":\"a\",\"stock\":{stock}}"))
  }

  attach(
    edit state,
    "stock",
    "after create,update,delete order write:product",
    `
      let order = old
      let taken = 0
      if old != null { taken = -old.quantity }
      if record != null { order = record  taken = taken + record.quantity }
      update(product, order.product, stock: get(product, order.product).stock - taken)
      `,
  )
  attach(
    edit state,
    "alert",
    "after update product write:audit",
    `if record.stock == 0 { create(audit) }`,
  )
  attach(edit state, "floor", "after update product", `if record.stock < 0 { refuse "sold out" }`)
  state
}

test "a scripted shop agrees with a plain model" (steps: List<ShopStep>) {
  var state = scripted_shop(), model = Model {}
  for step in steps {
    write = match step {
      :place(product, n) => create("order", "\{\"product\":{product},\"quantity\":{n}}")
      :change(order, n) => update("order", order, "\{\"quantity\":{n}}")
      :cancel(order) => delete("order", order)
      :restock(product, n) => update("product", product, "\{\"stock\":{n - 2}}")
    }

    expect (send(edit state, write) == "saved") == model.apply(step)

    var products = List<Text>(), orders = List<Text>()
    for i, stock in model.stock { products.push("{i + 1} \{\"name\":\"a\",\"stock\":{stock}}") }
    for i, order in model.orders {
      if order is some((product, n)) {
        orders.push("{i + 1} \{\"product\":{product},\"quantity\":{n}}")
      }
    }

    expect stored(state, "product") == products.join("; ")
    expect stored(state, "order") == orders.join("; ")
    expect state.records.count_under("audit") == model.alerts
  }
}
