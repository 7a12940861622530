// The steps and the set-ups that the scenes in this folder share. A scene runs the real server on a
// simulated network, disk and clock.
import json
import server/scenarios { Reply, TestClient, anonymous, as_user, start }
import /src/catalog { Offer }
import /src/evening { OrderLine }

pub fn try_login(name: Str) -> Reply {
  anonymous().post("/login", "name={name}&password={name}+password", :form)
}

pub fn log_in(name: Str) -> TestClient { as_user(name).with_login(try_login(name)) }

// Adds a salesperson, and returns their id.
pub fn hire(manager: TestClient, name: Str) -> Text {
  form = json.object().put("name", name).put("password", "{name} password").finish()
  manager.post("/salespeople", form).text_at("id")
}

// Twelve units in a pack at Rs 120, and one free with every twelve.
pub const soap =
  `{"name":"Soap","pack_size":12,"pack_price":120,"offer":{"buy":12,"free":1,"gift":"soap"}}`

pub fn stock_up(
  manager: TestClient,
  code: Str,
  pack_size: Int,
  price: Int,
  offer: Offer?,
  stock: Int,
) {
  form = json.object().put("name", code).put("pack_size", pack_size).put("pack_price", price)
  expect manager.put("/products/{code}", form.put("offer", offer).finish()).status() == 200
  expect manager.post("/products/{code}/stock", "\{\"units\":{stock}}").status() == 200
}

pub fn save_route(manager: TestClient, code: Str, salesperson: Str, van: Str) -> Reply {
  manager.put(
    "/routes/{code}",
    json.object().put("salesperson", salesperson).put("van", van).finish(),
  )
}

// `extra_packs` is JSON, so that it can be wrong. It's left out if it's empty.
pub fn save_shop(
  manager: TestClient,
  code: Str,
  route: Str = "north",
  stop: Int = 2,
  credit_limit: Int = 10_000,
  extra_packs: Str = "",
) -> Reply {
  var form = json.object().put("name", "{code} stores").put("route", route).put("stop", stop)
  if not extra_packs.is_empty() { form = form.raw("extra_packs", extra_packs) }
  manager.put("/shops/{code}", form.put("credit_limit", credit_limit).finish())
}

pub data Staffed { meera: TestClient, ravi: TestClient, sita: TestClient }

// Ravi sells to Anand and Bala in the north, and Sita to Chand in the south. Each shop has Rs
// 10,000 of credit, and there are this many units of soap.
pub fn set_up_depot(stock: Int) -> Staffed {
  meera = log_in("meera")
  expect save_route(meera, "north", hire(meera, "ravi"), "van-1").status() == 200
  expect save_route(meera, "south", hire(meera, "sita"), "van-2").status() == 200
  for (code, route, stop) in [("anand", "north", 2), ("bala", "north", 1), ("chand", "south", 1)] {
    expect save_shop(meera, code, route, stop, 10_000).status() == 200
  }

  expect meera.put("/products/soap", soap).status() == 200
  expect meera.post("/products/soap/stock", "\{\"units\":{stock}}").status() == 200
  Staffed { meera, ravi: log_in("ravi"), sita: log_in("sita") }
}

pub const monday = "/evenings/2027-03-01"
pub const tuesday = "/evenings/2027-03-02"

// A shop, a product and how many packs of it.
pub type Line = (Str, Str, Int)

// The body of an upload. Lines in a row for the same shop make one order.
pub fn orders_json(lines: [Line]) -> Text {
  orders = lines.chunks_by(line => line.0).map(chunk => {
    ordered = chunk.map(((_, product, packs)) => OrderLine { product, packs })
    json.object().put("shop", chunk[0].0).put("lines", ordered).finish()
  })

  json.object().raw_list("orders", orders).finish()
}

pub fn order(client: TestClient, evening: Str, lines: [Line]) -> Reply {
  client.post("{evening}/orders", orders_json(lines))
}

// Fixes a line of a shop's order on Monday.
pub fn adjust(manager: TestClient, shop: Str, packs: Int, product: Str = "soap") -> Reply {
  form = json.object().put("packs", packs).put("note", "Kept for a wedding.").finish()
  manager.put("{monday}/adjustments/{shop}/{product}", form)
}

// The body of a commit of the plan that this page is from.
pub fn approval_of(page: Reply) -> Text {
  json.object().put("revision", page.text_at("revision")).finish()
}

// The same for the plan as it is now.
pub fn review(manager: TestClient, evening: Str) -> Text {
  approval_of(manager.get("{evening}/plan"))
}

pub fn close_and_review(manager: TestClient, evening: Str) -> Text {
  expect manager.post("{evening}/close", "").status() == 200
  review(manager, evening)
}

pub fn commit(manager: TestClient, evening: Str) {
  expect manager.post("{evening}/commit", close_and_review(manager, evening)).status() == 200
}

pub fn all_back(reason: Str) -> Text {
  json.object().put("note", "All.").put("all", reason).finish()
}

// The path of each item of one of the reply's lists.
pub fn rows_of(reply: Reply, list: Str) -> List<Text> {
  List.filled_by(reply.int_at("{list}.size"), at => "{list}.{at}")
}

// The stock of each of these products, and what Anand owes.
pub fn books(manager: TestClient, products: [Str]) -> (List<Int>, Text) {
  listed = manager.get("/products")
  stocks = Map.of(rows_of(listed, "products"), row => {
    (listed.text_at("{row}.code"), listed.int_at("{row}.stock"))
  })

  (products.map(code => stocks[code]), manager.get("/shops").json_at("shops.0.owes"))
}

// The packs of its first product that each shop gets.
pub fn packs_in(reply: Reply) -> List<Int> {
  rows_of(reply, "deliveries").map(row => reply.int_at("{row}.items.0.packs"))
}

// The cuts to the first product of one delivery.
pub fn cuts_in(reply: Reply, delivery: Int) -> List<Text> {
  rows_of(reply, "deliveries.{delivery}.items.0.cuts").map(cut => {
    "{reply.int_at("{cut}.packs")} {reply.text_at("{cut}.reason")}: {reply.text_at("{cut}.explanation")}"
  })
}

// What each shop gets of its first product in Monday's plan, and its cuts.
pub fn planned(manager: TestClient) -> List<Text> {
  plan = manager.get("{monday}/plan")
  List.filled_by(plan.int_at("deliveries.size"), at => {
    cuts = cuts_in(plan, at).map(cut => ", cut {cut.cut(':').0}")
    "{packs_in(plan)[at]}{cuts.join("")}"
  })
}

// Anand orders 9 packs of soap, Bala 9 with credit for only 2, and Chand 1.
pub fn take_orders(stock: Int) -> Staffed {
  staff = set_up_depot(stock)
  expect save_shop(staff.meera, "bala", "north", 1, 300).status() == 200
  expect staff.meera.post("{monday}/open", "").status() == 200
  expect order(staff.ravi, monday, [("anand", "soap", 9), ("bala", "soap", 9)]).status() == 200
  expect order(staff.sita, monday, [("chand", "soap", 1)]).status() == 200
  staff
}

// Oil and tea are sold singly at Rs 10. There's this much oil and plenty of tea, and Monday is
// open. Returns the manager.
pub fn open_with_oil(stock: Int) -> TestClient {
  meera = set_up_depot(0).meera
  stock_up(meera, "oil", 1, 10, none, stock)
  stock_up(meera, "tea", 1, 10, none, stock: 999)
  expect meera.post("{monday}/open", "").status() == 200
  meera
}

// Adds this much oil, and commits the next evening with each of these lines as an order. A shop's
// later order replaces its earlier one. Returns what each shop gets.
pub fn run_evening(meera: TestClient, oil: Int, wanted: [Line]) -> List<Int> {
  evening = "/evenings/2027-03-0{meera.get("/evenings").int_at("committed.size") + 1}"
  stock_up(meera, "oil", 1, 10, none, stock: oil)
  expect meera.post("{evening}/open", "").status() == 200
  for line in wanted { expect order(meera, evening, [line]).status() == 200 }
  commit(meera, evening)
  packs_in(meera.get("{evening}/deliveries"))
}

pub const six_each: List<Line> = [("anand", "oil", 6), ("bala", "oil", 6)]

// Restarts the server with Nina in Meera's place.
pub fn replace_meera() {
  start(["MANAGER_NAME=nina", "MANAGER_PASSWORD=nina password", "SHUT_OUT_MANAGER=meera"])
}
