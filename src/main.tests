// These tests run the real server on a simulated network, disk and clock.
import json
import server/scenarios { TestClient, anonymous, as_user }

with scenarios

fn with_server(scene: fn()) {
  scenarios.run(main, settings: ["MANAGER_NAME=meera", "MANAGER_PASSWORD=meera password"], scene)
}

fn log_in(name: Str) -> TestClient {
  as_user(name)
    .with_login(anonymous().post("/login", "name={name}&password={name}+password", :form))
}

// Twelve units in a pack at Rs 120, and one free with every twelve.
const soap =
  `{"name":"Soap","pack_size":12,"pack_price":120,"offer":{"buy":12,"free":1,"gift":"soap"}}`

test "the manager saves a product, whose pack size is then fixed" {
  with_server(() => {
    meera = log_in("meera")
    expect anonymous().put("/products/soap", soap).status() == 401
    expect meera.put("/products/soap", soap).int_at("stock") == 0
    expect meera.put("/products/soap", soap.replace("120", "99.5")).json_at("pack_price") == "99.50"
    expect meera.put("/products/soap", soap.replace(`size":12`, `size":6`)).status() == 409
  })
}

test "a product needs a real price, pack and gift" {
  with_server(() => {
    (good, bad, field) = each(
      ("120", "0", "pack_price"),
      ("120", "1.005", "pack_price"),
      (`size":12`, `size":0`, "pack_size"),
      (`buy":12`, `buy":0`, "offer.buy"),
      (`"soap"`, `"comb"`, "offer.gift"),
    )

    reply = log_in("meera").put("/products/soap", soap.replace(good, bad))
    expect reply.status() == 400 and reply.text_at("field") == field
  })
}

// Adds a salesperson, and returns their id.
fn hire(manager: TestClient, name: Str) -> Text {
  form = json.object().put("name", name).put("password", "{name} password").finish()
  manager.post("/salespeople", form).text_at("id")
}

test "the manager adds a salesperson, shuts them out and lets them back in" {
  with_server(() => {
    meera = log_in("meera")
    id = hire(meera, "ravi")
    ravi = log_in("ravi")
    expect ravi.put("/products/soap", soap).status() == 403

    expect meera.post("/salespeople/{id}/disable", "").status() == 204
    expect ravi.post("/logout", "").status() == 401
    listed = meera.get("/salespeople")
    expect listed.int_at("salespeople.size") == 1
    expect listed.json_at("salespeople.0.disabled") == "true"

    expect meera.put("/salespeople/{id}/password", `{"password":"ravi password"}`).status() == 204
    change = `{"old_password":"ravi password","password":"only ravi knows"}`
    expect log_in("ravi").put("/me/password", change).status() == 200
    expect anonymous().post("/login", `{"name":"ravi","password":"ravi password"}`).status() == 401
  })
}

test "stock is received and written off, but never below nothing" {
  with_server(() => {
    meera = log_in("meera")
    expect meera.post("/products/soap/stock", `{"units":5}`).status() == 404
    _ = meera.put("/products/soap", soap)
    expect meera.post("/products/soap/stock", `{"units":50}`).int_at("stock") == 50
    expect meera.post("/products/soap/stock", `{"units":-8}`).int_at("stock") == 42
    expect meera.post("/products/soap/stock", `{"units":-43}`).status() == 409
    expect meera.post("/products/soap/stock", `{"units":9223372036854775807}`).status() == 409
    expect meera.put("/products/soap", soap).int_at("stock") == 42
  })
}

test "products are listed a page at a time" {
  with_server(() => {
    meera = log_in("meera")
    for code in ["soap", "bar"] { _ = meera.put("/products/{code}", soap) }
    first = meera.get("/products?limit=1")
    expect first.int_at("products.size") == 1 and first.text_at("products.0.code") == "bar"
    expect meera.get("/products?from={first.text_at("next")}").text_at("products.0.code") == "soap"
  })
}
