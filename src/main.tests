// These tests run the real server on a simulated network, disk and clock.
import server/scenarios { TestClient, anonymous, as_user, kill, start }

fn with_server(scenario: fn()) {
  scenarios.run(main, settings: ["OWNER_NAME=olga", "OWNER_PASSWORD=olga password"], scenario)
}

fn log_in(name: Str) -> TestClient {
  as_user(name)
    .with_login(anonymous().post("/login", "name={name}&password={name}+password", :form))
}

const product_type =
  `{"fields":{"name":{"kind":"text","required":true},"stock":{"kind":"number","required":false}}}`

test "a type is defined, and survives a crash" with scenarios {
  with_server(() => {
    olga = log_in("olga")
    expect anonymous().put("/types/product", product_type).status() == 401
    expect olga.put("/types/product", product_type).status() == 201
    kill()
    start([])
    expect olga.put("/types/product", product_type).status() == 200
  })
}

test "a type's fields need a good name and a known kind" with scenarios {
  with_server(() => {
    olga = log_in("olga")
    for fields in [`"id":{"kind":"text"}`, `"A b":{"kind":"text"}`, `"a":{"kind":"date"}`] {
      expect olga.put("/types/product", "\{\"fields\":\{{fields}}}").status() == 400
    }
  })
}
