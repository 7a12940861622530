// These tests run the real server on a simulated network, disk and clock.
import server/scenarios { TestClient, anonymous, as_user }

with scenarios

fn with_server(scene: fn()) {
  scenarios.run(main, settings: ["MANAGER_NAME=meera", "MANAGER_PASSWORD=meera password"], scene)
}

fn log_in(name: Str) -> TestClient {
  as_user(name)
    .with_login(anonymous().post("/login", "name={name}&password={name}+password", :form))
}

// Twelve units in a pack at Rs 120, and one free with every twelve.
const soap =
  `{"name":"Soap","pack_size":12,"pack_price":120,"offer":{"buy":12,"free":1,"gift":"soap"}}`

test "the manager saves a product, whose pack size is then fixed" {
  with_server(() => {
    meera = log_in("meera")
    expect anonymous().put("/products/soap", soap).status() == 401
    expect meera.put("/products/soap", soap).int_at("stock") == 0
    expect meera.put("/products/soap", soap.replace("120", "99.5")).json_at("pack_price") == "99.50"
    expect meera.put("/products/soap", soap.replace(`size":12`, `size":6`)).status() == 409
  })
}

test "a product needs a real price, pack and gift" {
  with_server(() => {
    (good, bad, field) = each(
      ("120", "0", "pack_price"),
      ("120", "1.005", "pack_price"),
      (`size":12`, `size":0`, "pack_size"),
      (`buy":12`, `buy":0`, "offer.buy"),
      (`"soap"`, `"comb"`, "offer.gift"),
    )

    reply = log_in("meera").put("/products/soap", soap.replace(good, bad))
    expect reply.status() == 400 and reply.text_at("field") == field
  })
}
