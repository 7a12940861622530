// Products and their stock, and routes, shops and their debts.
import json
import server/scenarios { Reply, TestClient, anonymous, kill, start }
import /src/main { with_server }
import ./steps {
  Staffed, log_in, monday, review, save_route, save_shop, set_up_depot, soap, take_orders,
}

with scenarios

// Saves a product or a shop, under this code and name.
fn save_named(manager: TestClient, kind: Str, code: Str, name: Str) -> Reply {
  form = json.object().put("name", name)
  manager.put("/{kind}/{code}", match kind {
    "products" => form.put("pack_size", 12).put("pack_price", 10).finish()
    else => form.put("route", "north").put("stop", 1).put("credit_limit", 0).finish()
  })
}

const name_parts: List<Str> = [" ", "\t", "\r\n", "\u{a0}", "\u{3000}", "\u{200b}", "a", "च"]
type NamePart = Int where 0 <= it < 8

test "the manager saves a product, whose pack size is then fixed" {
  with_server(() => {
    meera = log_in("meera")
    expect anonymous().put("/products/soap", soap).status() == 401
    expect meera.put("/products/soap", soap).int_at("stock") == 0
    expect meera.put("/products/soap", soap.replace("120", "99.5")).json_at("pack_price") == "99.50"
    expect meera.put("/products/soap", soap.replace(`size":12`, `size":6`)).status() == 409
  })
}

test "a product needs a real price, pack and gift" {
  with_server(() => {
    (good, bad, field) = each(
      ("120", "0", "pack_price"),
      ("120", "1.005", "pack_price"),
      (`size":12`, `size":0`, "pack_size"),
      (`buy":12`, `buy":0`, "offer.buy"),
      (`"soap"`, `"comb"`, "offer.gift"),
    )

    reply = log_in("meera").put("/products/soap", soap.replace(good, bad))
    expect reply.status() == 400 and reply.text_at("field") == field
  })
}

test "stock is received and written off, but never below nothing" {
  with_server(() => {
    meera = log_in("meera")
    expect meera.post("/products/soap/stock", `{"units":5}`).status() == 404
    _ = meera.put("/products/soap", soap)
    expect meera.post("/products/soap/stock", `{"units":50}`).int_at("stock") == 50
    expect meera.post("/products/soap/stock", `{"units":-8}`).int_at("stock") == 42
    expect meera.post("/products/soap/stock", `{"units":-43}`).status() == 409
    expect meera.post("/products/soap/stock", `{"units":9223372036854775807}`).status() == 409
    expect meera.put("/products/soap", soap).int_at("stock") == 42
  })
}

test "products are listed a page at a time" {
  with_server(() => {
    meera = log_in("meera")
    for code in ["soap", "bar"] { _ = meera.put("/products/{code}", soap) }
    first = meera.get("/products?limit=1")
    expect first.int_at("products.size") == 1 and first.text_at("products.0.code") == "bar"
    expect meera.get("/products?from={first.text_at("next")}").text_at("products.0.code") == "soap"
  })
}

test "a salesperson sees only the shops on their routes" {
  with_server(() => {
    Staffed { meera, ravi, sita } = set_up_depot(0)
    expect [meera, ravi, sita].map(who => who.get("/shops").int_at("shops.size")) == [3, 2, 1]
    expect [meera, ravi, sita].map(who => who.get("/routes").int_at("routes.size")) == [2, 1, 1]
    expect save_shop(meera, "bala", "south", 2, 0).status() == 200
    expect [ravi, sita].map(who => who.get("/shops").int_at("shops.size")) == [1, 2]

    expect save_shop(meera, "dev", "west", 1, 0).text_at("field") == "route"
    expect save_route(meera, "west", "nobody", "van-1").text_at("field") == "salesperson"
  })
}

test "a blank name saves nothing, and the reply names the field" {
  with_server(() => {
    meera = take_orders(stock: 100).meera
    approval = review(meera, monday)
    (kind, known) = each(("products", "soap"), ("shops", "anand"))
    for code in [known, "new"] {
      for name in ["   ", "\t"] {
        reply = save_named(meera, kind, code, name)
        expect reply.status() == 400 and reply.text_at("field") == "name"
      }
    }

    expect review(meera, monday) == approval
    expect save_named(meera, kind, "new", " Oil ").text_at("name") == " Oil "
  })
}

test "a name is accepted just if there's something in it to read" (picks: [NamePart?; 3]) {
  with_server(() => {
    meera = set_up_depot(0).meera
    name = picks.filter_map(at => name_parts[try at]).join("")
    is_legible = name.contains("a") or name.contains("च")
    for kind in ["products", "shops"] {
      reply = save_named(meera, kind, "new", name)
      expect (reply.status(), reply.text_at(if is_legible { "name" } else { "field" }))
        == if is_legible { (200, name) } else { (400, "name") }
    }

    if not is_legible {
      form = json.object().put("name", name).put("password", "a long password").finish()
      reply = meera.post("/salespeople", form)
      expect reply.status() == 400 and reply.text_at("error") == "bad_name"
    }
  })
}

test "charges and payments move a shop's credit, and editing the shop keeps its debt" {
  with_server(() => {
    meera = set_up_depot(0).meera
    expect meera.post("/shops/anand/charges", `{"amount":900.5}`).json_at("credit_left")
      == "9099.50"
    lowered = save_shop(meera, "anand", "north", 2, 500)
    expect lowered.json_at("owes") == "900.50" and lowered.json_at("credit_left") == "0.00"
    expect meera.post("/shops/anand/payments", `{"amount":1000}`).json_at("credit_left") == "599.50"
    expect meera.post("/shops/anand/payments", `{"amount":-1}`).status() == 400
    expect meera.post("/shops/anand/payments", `{"amount":1000000000}`).status() == 409
  })
}

test "a payment that's repeated with its key is made once, even after a restart" {
  with_server(() => {
    meera = set_up_depot(0).meera
    (payments, payment) = ("/shops/anand/payments", `{"amount":200}`)
    expect meera.post("/shops/anand/charges", `{"amount":500}`).status() == 200
    retrying = meera.with_header("idempotency-key", "payment-1")
    first = retrying.post(payments, payment)
    expect first.status() == 200 and first.json_at("owes") == "300.00"

    repeated = retrying.post(payments, payment)
    kill()
    start([])
    for reply in [repeated, retrying.post(payments, payment)] {
      expect reply.status() == 200 and reply.body == first.body
    }

    reused = retrying.post(payments, `{"amount":50}`)
    expect reused.status() == 409 and reused.text_at("error") == "key_reused"
    expect meera.get("/shops").json_at("shops.0.owes") == "300.00"
    another = meera.with_header("idempotency-key", "payment-2").post(payments, payment)
    expect another.json_at("owes") == "100.00"
  })
}
