// These tests run the real server on a simulated network, disk and clock.
import tasks
import server/scenarios {
  Reply, TestClient, anonymous, as_user, kill, power_loss, run_command, start, wait,
}
import ./catalog { Offer }
import ./evening { OrderLine }
import ./scenes/steps {
  Staffed, adjust, all_back, approval_of, books, close_and_review, commit, cuts_in, hire, log_in,
  monday, order, order_oil, packs_in, planned, replace_meera, review, run_evening, save_route,
  save_shop, set_up_depot, set_up_oil_and_tea, six_each, soap, soap_orders, stock_up, take_orders,
  try_login, tuesday, upload,
}

with scenarios

pub fn with_server(scene: fn()) {
  scenarios.run(main, settings: ["MANAGER_NAME=meera", "MANAGER_PASSWORD=meera password"], scene)
}

test "the rest is shared again around an adjustment, and free goods follow it" {
  with_server(() => {
    Staffed { meera, ravi, .. } = take_orders(stock: 65)
    expect adjust(ravi, "anand", 5).status() == 403
    expect packs_in(meera.get("{monday}/plan")) == [2, 2, 1]
    expect adjust(meera, "anand", 5).int_at("items.0.free.units") == 5
    expect packs_in(meera.get("{monday}/plan")) == [5, 0, 0]
    expect meera.delete("{monday}/adjustments/anand/soap").status() == 204
    expect adjust(meera, "bala", 0).status() == 200
    commit(meera, monday)

    committed = ravi.get("{monday}/deliveries")
    expect packs_in(committed) == [4, 0]
      and cuts_in(committed, 1) == ["9 manager: Kept for a wedding."]
    _ = meera.post("{tuesday}/open", "")
    expect meera.get("{tuesday}/adjustments").int_at("adjustments.size") == 0
  })
}

test "an adjustment can't exceed the order, the credit or the stock" {
  with_server(() => {
    meera = take_orders(stock: 64).meera
    expect adjust(meera, "chand", 2).text_at("error") == "more_than_ordered"
    expect adjust(meera, "bala", 3).text_at("error") == "does_not_fit"
    expect adjust(meera, "anand", 5).text_at("error") == "does_not_fit"  // for its last free unit
    expect adjust(meera, "anand", 4).status() == 200
    expect adjust(meera, "chand", 1).text_at("error") == "does_not_fit"
    expect adjust(meera, "nobody", 1).status() == 404
    expect meera.get("{monday}/adjustments").int_at("adjustments.size") == 1
  })
}

test "an adjustment gives way to a later write-off or a smaller order" {
  with_server(() => {
    Staffed { meera, ravi, .. } = take_orders(stock: 100)
    expect adjust(meera, "anand", 7).status() == 200
    _ = meera.post("/products/soap/stock", `{"units":-48}`)
    plan = meera.get("{monday}/plan")
    expect packs_in(plan) == [4, 0, 0]
    expect cuts_in(plan, 0).map(cut => Text(cut.cut(':').0)) == ["2 manager", "3 stock"]
    expect adjust(meera, "anand", 6).status() == 200

    _ = order(ravi, monday, [("anand", 1)])
    plan_now = meera.get("{monday}/plan")
    expect packs_in(plan_now) == [1, 2, 1] and cuts_in(plan_now, 0).is_empty()
    commit(meera, monday)
  })
}

// Bala was promised two packs of oil and the only pack of tea, but then its limit was lowered.
test "an adjustment can't take another's pack, even when some other one no longer fits" {
  with_server(() => {
    meera = set_up_depot(0).meera
    stock_up(meera, "oil", 1, 100, none, stock: 99)
    stock_up(meera, "tea", 1, 100, none, stock: 1)
    _ = meera.post("{monday}/open", "")
    (oil, tea) = (OrderLine { product: "oil", packs: 2 }, OrderLine { product: "tea", packs: 1 })
    upload(meera, [("anand", [tea]), ("bala", [oil, tea]), ("chand", [tea])])
    expect adjust(meera, "bala", 2, "oil").status() == 200
    expect adjust(meera, "bala", 1, "tea").status() == 200
    _ = save_shop(meera, "bala", "north", 1, 200)

    expect adjust(meera, each("anand", "chand"), 1, "tea").status() == 409
    expect meera.get("{monday}/plan").int_at("deliveries.1.items.1.packs") == 1
  })
}

// What's saved on tea pays for more oil, which leaves less for the cheaper salt.
test "an adjustment can be lowered, even when the others no longer fit" {
  with_server(() => {
    meera = set_up_depot(0).meera
    wanted = [("oil", 50, 4), ("salt", 10, 6), ("tea", 10, 3)]
    for (code, price, _) in wanted { stock_up(meera, code, 1, price, none, stock: 99) }
    _ = meera.post("{monday}/open", "")
    upload(meera, [("bala", wanted.map(((product, _, packs)) => OrderLine { product, packs }))])
    for (code, _, packs) in wanted { expect adjust(meera, "bala", packs, code).status() == 200 }
    _ = save_shop(meera, "bala", "north", 1, 240)

    lowered = adjust(meera, "bala", 1, "tea")
    expect lowered.status() == 200 and lowered.int_at("items.2.packs") == 1
  })
}

// Monday is open, and there's this much oil.
fn open_with_oil(stock: Int) -> TestClient {
  meera = set_up_depot(0).meera
  stock_up(meera, "oil", 1, 10, none, stock)
  expect meera.post("{monday}/open", "").status() == 200
  meera
}

fn withdraw(client: TestClient, shop: Str) {
  expect client.delete("{monday}/orders/{shop}").status() == 204
}

fn expect_not_to_fit(manager: TestClient, shop: Str, packs: Int, product: Str) {
  approval = review(manager, monday)
  reply = adjust(manager, shop, packs, product)
  expect reply.status() == 409 and reply.text_at("error") == "does_not_fit"
  expect reply.contains("until they're lowered or removed") and review(manager, monday) == approval
}

test "an adjustment's packs can't be promised again while its order is withdrawn" {
  with_server(() => {
    meera = open_with_oil(10)
    for shop in ["anand", "bala"] { order_oil(meera, shop, 10) }
    expect adjust(meera, "anand", 10, "oil").status() == 200
    withdraw(meera, "anand")
    expect planned(meera) == ["10"]
    for packs in [10, 1] { expect_not_to_fit(meera, "bala", packs, "oil") }
    order_oil(meera, "anand", 10)
    expect planned(meera) == ["10", "0, cut 10 stock"]

    withdraw(meera, "anand")
    expect meera.delete("{monday}/adjustments/anand/oil").status() == 204
    expect adjust(meera, "bala", 10, "oil").status() == 200
    order_oil(meera, "anand", 10)
    expect planned(meera) == ["0, cut 10 stock", "10"]
  })
}

test "an adjustment's packs can't be promised again while its order is lower" {
  with_server(() => {
    meera = open_with_oil(10)
    for shop in ["anand", "bala"] { order_oil(meera, shop, 10) }
    expect adjust(meera, "anand", 6, "oil").status() == 200
    order_oil(meera, "anand", 2)
    expect_not_to_fit(meera, "bala", 5, "oil")
    expect adjust(meera, "bala", 4, "oil").status() == 200
    expect packs_in(meera.get("{monday}/plan")) == [2, 4]

    order_oil(meera, "anand", 10)
    plan = meera.get("{monday}/plan")
    expect packs_in(plan) == [6, 4] and cuts_in(plan, 0) == ["4 manager: Kept for a wedding."]
  })
}

test "an adjustment's free goods can't be promised again while its line is gone" {
  with_server(() => {
    meera = open_with_oil(0)
    stock_up(meera, "mug", 1, 10, none, stock: 4)
    stock_up(meera, "salt", 1, 10, none, stock: 99)
    for code in ["tea", "wash"] {
      stock_up(meera, code, 1, 10, Offer { buy: 1, free: 1, gift: "mug" }, stock: 99)
    }

    (tea, wash) = (OrderLine { product: "tea", packs: 4 }, OrderLine { product: "wash", packs: 4 })
    upload(meera, [("anand", [tea]), ("bala", [wash])])
    expect adjust(meera, "anand", 3, "tea").status() == 200
    upload(meera, [("anand", [OrderLine { product: "salt", packs: 1 }])])
    expect_not_to_fit(meera, "bala", 2, "wash")
    expect adjust(meera, "bala", 1, "wash").status() == 200

    upload(meera, [("anand", [tea])])
    plan = meera.get("{monday}/plan")
    expect packs_in(plan) == [3, 1]
    expect [0, 1].map(at => plan.int_at("deliveries.{at}.items.0.free.units")) == [3, 1]
  })
}

const raised_order = "manager: The order was raised after the manager fixed this line."

test "a note doesn't explain the packs that were ordered after it was written" {
  with_server(() => {
    meera = open_with_oil(100)
    order_oil(meera, "bala", 5)
    form = `{"packs":5,"note":"Filled in full, as promised."}`
    expect meera.put("{monday}/adjustments/bala/oil", form).status() == 200
    order_oil(meera, "bala", 20)
    power_loss()
    start([])

    plan = meera.get("{monday}/plan")
    expect packs_in(plan) == [5] and cuts_in(plan, 0) == ["15 {raised_order}"]
    commit(meera, monday)
    expect meera.get("{monday}/deliveries").json_at("deliveries") == plan.json_at("deliveries")
  })
}

test "a note explains the order as it stood when the adjustment was last sent" {
  with_server(() => {
    meera = open_with_oil(100)
    order_oil(meera, "bala", 8)
    expect adjust(meera, "bala", 5, "oil").status() == 200
    order_oil(meera, "bala", 20)
    _ = meera.post("/products/oil/stock", `{"units":-97}`)
    note = "manager: Kept for a wedding."
    expect cuts_in(meera.get("{monday}/plan"), 0)[..2] == ["3 {note}", "12 {raised_order}"]
    expect planned(meera) == ["3, cut 3 manager, cut 12 manager, cut 2 stock"]

    order_oil(meera, "bala", 7)
    expect cuts_in(meera.get("{monday}/plan"), 0)[0] == "2 {note}"
    expect planned(meera) == ["3, cut 2 manager, cut 2 stock"]

    order_oil(meera, "bala", 20)
    approval = review(meera, monday)
    expect adjust(meera, "bala", 5, "oil").status() == 200 and review(meera, monday) != approval
    expect cuts_in(meera.get("{monday}/plan"), 0)[0] == "15 {note}"
    expect planned(meera) == ["3, cut 15 manager, cut 2 stock"]
  })
}

// On Monday Anand alone orders, and gets 5 packs of soap and 5 of tea, with 5 soap and 2 mugs free.
fn deliver_soap_and_tea() -> Staffed {
  staff = set_up_depot(100)
  stock_up(staff.meera, "mug", 1, 30, none, stock: 10)
  stock_up(staff.meera, "tea", 10, 100, Offer { buy: 25, free: 1, gift: "mug" }, stock: 100)
  _ = staff.meera.post("{monday}/open", "")
  upload(staff.ravi, [
    ("anand", [OrderLine { product: "soap", packs: 5 }, OrderLine { product: "tea", packs: 5 }]),
  ])
  commit(staff.meera, monday)
  expect all_books(staff.meera) == (35, 50, 8, "1100.00")
  staff
}

// The stock of soap, tea and mugs, and what Anand owes.
fn all_books(manager: TestClient) -> (Int, Int, Int, Text) {
  listed = manager.get("/products")
  [mugs, soaps, teas] =
    [0, 1, 2].map(at => listed.int_at("products.{at}.stock")) else panic("that's three")
  (soaps, teas, mugs, manager.get("/shops").json_at("shops.0.owes"))
}

const anands_return = "/evenings/2027-03-01/returns/anand"
const van_returns = "/evenings/2027-03-01/vans/van-1/returns"

const some_back = `{"note":"Wet.","lines":[{"product":"tea","refused":1},`
  + `{"product":"soap","refused":1,"damaged":1}]}`

test "a return is settled once, at its evening's prices and offers, and leaves the history alone" {
  with_server(() => {
    meera = deliver_soap_and_tea().meera
    history: List<Text> = [monday, "{monday}/deliveries", "{monday}/vans/van-1"]
    shown = history.map(path => meera.get(path).body)
    expect meera.put("/products/soap", soap.replace("120", "150")).status() == 200
    stock_up(meera, "tea", 10, 100, none, stock: 0)

    expected = `{"shop":"anand","note":"Wet.","credit":340.00,"items":[`
      + `{"product":"soap","refused":1,"missed":0,"damaged":1,"kept_packs":3,"credit":240.00,`
      + `"free_back":{"product":"soap","units":2}},`
      + `{"product":"tea","refused":1,"missed":0,"damaged":0,"kept_packs":4,"credit":100.00,`
      + `"free_back":{"product":"mug","units":1}}]}`
    for _ in 0..2 {
      expect meera.put(anands_return, some_back).body == expected
      power_loss()
      start([])
      expect all_books(meera) == (49, 60, 9, "760.00")
      expect meera.get(van_returns).body
        == `{"credit":340.00,"goods":[`
          + `{"product":"mug","name":"mug","to_stock":1,"damaged":0},`
          + `{"product":"soap","name":"Soap","to_stock":14,"damaged":12},`
          + `{"product":"tea","name":"tea","to_stock":10,"damaged":0}]}`
      expect history.map(path => meera.get(path).body) == shown
    }
  })
}

test "a whole delivery comes back with its free goods, and only damaged packs stay out of stock" {
  with_server(() => {
    meera = deliver_soap_and_tea().meera
    reason = each("refused", "missed", "damaged")
    reply = meera.put(anands_return, all_back(reason))
    expect [0, 1].all(at => reply.int_at("items.{at}.{reason}") == 5)
    expect all_books(meera)
      == if reason == "damaged" { (40, 50, 10, "0.00") } else { (100, 100, 10, "0.00") }
  })
}

test "a return with a mistake changes nothing, and says where the mistake is" {
  with_server(() => {
    Staffed { meera, ravi, .. } = deliver_soap_and_tea()
    _ = meera.put(anands_return, some_back)
    _ = meera.post("{tuesday}/open", "")
    _ = order(ravi, tuesday, [("anand", 1)])
    approval = review(meera, tuesday)
    for (body, field) in [
      (`{"note":"No.","lines":[{"product":"soap","refused":4,"damaged":2}]}`, "lines[0]"),
      (`{"note":"No.","lines":[{"product":"mug","refused":1}]}`, "lines[0].product"),
      (
        `{"note":"No.","lines":[{"product":"soap","missed":1},{"product":"soap","damaged":1}]}`,
        "lines[1].product",
      ),
      (
        `{"note":"No.","lines":[{"product":"soap","refused":0,"missed":0,"damaged":0}]}`,
        "lines[0]",
      ),
      (`{"note":"No.","lines":[{"product":"soap","refused":2,"missed":-1}]}`, "lines[0].missed"),
      (`{"note":"No.","all":"missed","lines":[{"product":"soap","missed":1}]}`, "all"),
      (`{"note":"No.","all":"stolen"}`, "all"),
      (`{"note":"No.","lines":[]}`, "lines"),
      (`{"note":"No."}`, "lines"),
      (`{"note":" ","all":"missed"}`, "note"),
    ] {
      reply = meera.put(anands_return, body)
      expect reply.status() == 400 and reply.text_at("field") == field
    }

    expect meera.put("{monday}/returns/bala", some_back).status() == 404
    expect meera.put("{tuesday}/returns/anand", some_back).status() == 404
    expect ravi.put(anands_return, all_back("missed")).status() == 403
    expect ravi.delete(anands_return).status() == 403 and ravi.get(van_returns).status() == 403
    expect meera.get("{monday}/returns").text_at("returns.0.note") == "Wet."
    expect all_books(meera) == (49, 60, 9, "760.00") and review(meera, tuesday) == approval
  })
}

test "only what was supplied can come back" {
  with_server(() => {
    meera = set_up_oil_and_tea()
    _ = meera.post("{monday}/open", "")
    (oil, tea) = (OrderLine { product: "oil", packs: 2 }, OrderLine { product: "tea", packs: 2 })
    upload(meera, [("anand", [oil, tea]), ("bala", [oil])])
    commit(meera, monday)

    expect meera.put("{monday}/returns/bala", all_back("missed")).status() == 404
    expect meera.put(anands_return, some_back.replace("soap", "oil")).text_at("field")
      == "lines[1].product"
    expect meera.put(anands_return, all_back("missed")).json_at("items")
      == `[{"product":"tea","refused":0,"missed":2,"damaged":0,"kept_packs":0,"credit":20.00,`
        + `"free_back":null}]`
  })
}

test "any change to a return makes a new revision, even of its note alone" {
  with_server(() => {
    meera = deliver_soap_and_tea().meera
    _ = meera.put(anands_return, some_back)
    _ = meera.post("{tuesday}/open", "")
    approval = close_and_review(meera, tuesday)
    expect meera.put(anands_return, some_back).status() == 200
      and review(meera, tuesday) == approval
    expect meera.put(anands_return, some_back.replace("Wet", "Torn")).status() == 200
    expect meera.post("{tuesday}/commit", approval).text_at("error") == "stale"
  })
}

test "a return is replaced and then removed, and the books follow" {
  with_server(() => {
    meera = deliver_soap_and_tea().meera
    _ = meera.put(anands_return, some_back)
    _ = meera.post("/shops/anand/payments", `{"amount":760}`)
    expect meera.put(anands_return, all_back("refused")).status() == 200
    expect all_books(meera) == (100, 100, 10, "-760.00")

    _ = save_shop(meera, "anand", "north", 2, 0)  // A correction may go past the limit.
    expect meera.delete(anands_return).status() == 204
    expect all_books(meera) == (35, 50, 8, "340.00")
    expect meera.get("{monday}/returns").body == `{"returns":[]}`
    expect meera.get(van_returns).body == `{"credit":0.00,"goods":[]}`
    expect meera.delete(anands_return).status() == 404
  })
}

test "a return stays once its goods have been sold again, but can be corrected by what's left" {
  with_server(() => {
    meera = deliver_soap_and_tea().meera
    saved = meera.put(anands_return, all_back("refused"))
    _ = meera.post("{tuesday}/open", "")
    _ = order(meera, tuesday, [("bala", 7)])
    commit(meera, tuesday)

    for reply in [meera.delete(anands_return), meera.put(anands_return, all_back("damaged"))] {
      expect reply.status() == 409 and reply.text_at("error") == "out_of_range"
    }

    expect meera.get("{monday}/returns").json_at("returns.0") == saved.body
    expect all_books(meera) == (9, 100, 10, "0.00")

    only_soap = `{"note":"He kept the tea.","lines":[{"product":"soap","missed":5}]}`
    expect meera.put(anands_return, only_soap).status() == 200
    expect all_books(meera) == (9, 50, 8, "500.00")
  })
}

test "a return may take a stock or a balance to its limit, and no further" {
  with_server(() => {
    meera = deliver_soap_and_tea().meera
    excess = each(0, 1)
    if each(false, true) {
      _ = meera.post("/products/mug/stock", "\{\"units\":{999_999_990 + excess}}")
    } else {
      _ = meera.post("/shops/anand/payments", `{"amount":1000000000}`)
      if excess > 0 { _ = meera.post("/shops/anand/payments", `{"amount":0.01}`) }
    }

    was = all_books(meera)
    reply = meera.put(anands_return, all_back("missed"))
    if excess == 0 {
      expect reply.status() == 200
    } else {
      expect reply.status() == 409 and reply.text_at("error") == "out_of_range"
      expect all_books(meera) == was and meera.get("{monday}/returns").int_at("returns.size") == 0
    }
  })
}

fn shops_in(returns: Reply) -> List<Text> {
  List.filled_by(returns.int_at("returns.size"), at => returns.text_at("returns.{at}.shop"))
}

test "returns are listed by shop, a page at a time, to whoever has the shop's route now" {
  with_server(() => {
    Staffed { meera, ravi, sita } = take_orders(stock: 100)
    listed = "{monday}/returns"
    expect meera.get(listed).status() == 404
    commit(meera, monday)
    for shop in ["bala", "anand"] { _ = meera.put("{listed}/{shop}", all_back("refused")) }

    first = meera.get("{listed}?limit=1")
    expect shops_in(first) == ["anand"]
    expect shops_in(meera.get("{listed}?from={first.text_at("next")}")) == ["bala"]
    expect shops_in(ravi.get(listed)) == ["anand", "bala"]
    expect sita.get(listed).body == `{"returns":[]}`
    _ = save_shop(meera, "bala", "south", 2, 300)
    expect shops_in(ravi.get(listed)) == ["anand"] and shops_in(sita.get(listed)) == ["bala"]
  })
}

test "a van's returns are those of the deliveries that it carried, wherever the shops are now" {
  with_server(() => {
    meera = take_orders(stock: 100).meera
    expect meera.get(van_returns).status() == 404
    commit(meera, monday)
    _ = save_shop(meera, "bala", "south", 2, 300)
    for (shop, reason) in [("anand", "missed"), ("bala", "damaged"), ("chand", "refused")] {
      expect meera.put("{monday}/returns/{shop}", all_back(reason)).status() == 200
    }

    expect meera.get(van_returns).body
      == `{"credit":720.00,"goods":[{"product":"soap","name":"Soap","to_stock":54,"damaged":24}]}`
    expect meera.get("{monday}/vans/van-2/returns").int_at("goods.0.to_stock") == 13
  })
}

test "a van's returns have goods that were all damaged, and a van that carried nothing has none" {
  with_server(() => {
    meera = set_up_oil_and_tea()
    expect run_evening(meera, oil: 0, [("anand", "tea", 2), ("chand", "oil", 1)]) == [2, 0]
    _ = meera.put(anands_return, all_back("damaged"))
    expect meera.get(van_returns).json_at("goods")
      == `[{"product":"tea","name":"tea","to_stock":0,"damaged":2}]`
    expect meera.get("{monday}/vans/{each("van-2", "van-9")}/returns").status() == 404
  })
}

test "an order whose packs were all damaged continues the shop's run of orders that got none" {
  with_server(() => {
    meera = set_up_oil_and_tea()
    expect run_evening(meera, oil: 0, [("anand", "oil", 1)]) == [0]
    expect run_evening(meera, oil: 1, [("anand", "oil", 1), ("bala", "oil", 5)]) == [1, 0]
    expect meera.put("{tuesday}/returns/anand", all_back("damaged")).status() == 200
    expect books(meera) == (0, "0.00")
    if each(false, true) {
      expect run_evening(meera, oil: 0, [("anand", "tea", 1)]) == [1]
    }

    expect run_evening(meera, oil: 1, [("anand", "oil", 1), ("bala", "oil", 1)]) == [1, 0]
  })
}

test "missed packs earn favor on a line that credit stopped, but its cut and refused packs don't" {
  with_server(() => {
    meera = set_up_oil_and_tea()
    _ = save_shop(meera, "anand", "north", 2, 30)
    expect run_evening(meera, oil: 3, [("anand", "oil", 9)]) == [3]
    _ = meera.put(
      anands_return,
      `{"note":"Late.","lines":[{"product":"oil","refused":1,"missed":2}]}`,
    )
    _ = save_shop(meera, "anand", "north", 2, 10_000)
    expect run_evening(meera, oil: 9, [("anand", "oil", 9), ("bala", "oil", 9)]) == [7, 5]
  })
}

test "the evening under way has the credit that a return frees" {
  with_server(() => {
    meera = deliver_soap_and_tea().meera
    _ = save_shop(meera, "anand", "north", 2, 1_100)
    _ = meera.post("{tuesday}/open", "")
    _ = order(meera, tuesday, [("anand", 3)])
    expect packs_in(meera.get("{tuesday}/plan")) == [0]
    _ = meera.put(anands_return, some_back)
    expect packs_in(meera.get("{tuesday}/plan")) == [2]
  })
}

test "favor follows each correction of a return, past an order without the product" {
  with_server(() => {
    meera = set_up_oil_and_tea()
    expect run_evening(meera, oil: 4, [("anand", "oil", 4)]) == [4]
    expect run_evening(meera, oil: 0, [("anand", "tea", 1)]) == [1]
    _ = meera.post("/products/oil/stock", `{"units":2}`)
    evening = "/evenings/2027-03-03"
    _ = meera.post("{evening}/open", "")
    _ = meera.post(
      "{evening}/orders",
      soap_orders([("anand", 6), ("bala", 6)]).replace("soap", "oil"),
    )
    _ = meera.post("{evening}/close", "")

    for (reason, shares) in [("refused", [3, 3]), ("missed", [4, 2]), ("refused", [3, 3])] {
      approval = review(meera, evening)
      expect meera.put(anands_return, all_back(reason)).status() == 200
      expect packs_in(meera.get("{evening}/plan")) == shares
      expect meera.post("{evening}/commit", approval).text_at("error") == "stale"
    }
  })
}

test "a return earns no favor once the product has been ordered again" {
  with_server(() => {
    meera = set_up_oil_and_tea()
    expect run_evening(meera, oil: 4, [("anand", "oil", 4)]) == [4]
    expect run_evening(meera, oil: 1, [("anand", "oil", 1)]) == [1]
    if each(false, true) {
      expect run_evening(meera, oil: 0, [("anand", "tea", 1)]) == [1]
    }

    expect meera.put(anands_return, all_back("missed")).status() == 200
    expect run_evening(meera, oil: 2, six_each) == [3, 3]
  })
}

test "when returns and a removal race, the books match whichever is left" {
  with_server(() => {
    meera = deliver_soap_and_tea().meera
    bodies: List<Text?> = [some_back, some_back, all_back("refused"), none]
    statuses = simulate(only: [], () => tasks.map(bodies, body => {
      sent = body else return meera.delete(anands_return).status()
      meera.put(anands_return, sent).status()
    }))

    expect statuses[..3] == [200, 200, 200] and statuses[3] is 204 | 404
    expect all_books(meera) == match meera.get(van_returns).json_at("credit") {
      "340.00" => (49, 60, 9, "760.00")
      "1100.00" => (100, 100, 10, "0.00")
      else => (35, 50, 8, "1100.00")
    }
  })
}

test "of a commit that sells returned goods and the return's removal, only one succeeds" {
  with_server(() => {
    meera = deliver_soap_and_tea().meera
    _ = meera.put(anands_return, all_back("refused"))
    _ = meera.post("{tuesday}/open", "")
    _ = order(meera, tuesday, [("bala", 7)])
    approval = close_and_review(meera, tuesday)
    statuses = simulate(only: [], () => tasks.map([true, false], commits => {
      if commits { return meera.post("{tuesday}/commit", approval).status() }
      meera.delete(anands_return).status()
    }))

    expect statuses == [200, 409] or statuses == [409, 204]
    expect all_books(meera)
      == if statuses[0] == 200 { (9, 100, 10, "0.00") } else { (35, 50, 8, "1100.00") }
  })
}

test "whatever fails, a return is saved whole or not at all, and a retry doesn't repeat it" {
  set_time_limit(120s)
  with_server(() => {
    meera = deliver_soap_and_tea().meera
    reply = simulate(() => meera.put(anands_return, some_back))
    is_saved = meera.get("{monday}/returns").int_at("returns.size") == 1
    expect is_saved or reply.end is not :status(200)
    expect all_books(meera) == if is_saved { (49, 60, 9, "760.00") } else { (35, 50, 8, "1100.00") }
    expect meera.put(anands_return, some_back).status() == 200
    expect all_books(meera) == (49, 60, 9, "760.00")
  })
}

// Saves a shop on the north route. `number` is JSON.
fn set_extra_packs(
  manager: TestClient,
  shop: Str,
  number: Str,
  credit_limit: Int = 10_000,
) -> Reply {
  form = "\{\"name\":\"{shop} stores\",\"route\":\"north\",\"stop\":2,"
    + "\"credit_limit\":{credit_limit},\"extra_packs\":{number}}"
  manager.put("/shops/{shop}", form)
}

fn extra_packs_seen_by(client: TestClient) -> List<Int> {
  listed = client.get("/shops")
  List.filled_by(listed.int_at("shops.size"), at => listed.int_at("shops.{at}.extra_packs"))
}

test "a shop's extra packs are shown with its limit, and are 0 whenever they're left out" {
  with_server(() => {
    Staffed { meera, ravi, .. } = set_up_depot(0)
    expect set_extra_packs(meera, "anand", "2").int_at("extra_packs") == 2
    expect set_extra_packs(meera, "dev", "9").int_at("extra_packs") == 9
    for entry in ["payments", "charges"] {
      expect meera.post("/shops/anand/{entry}", `{"amount":5}`).int_at("extra_packs") == 2
    }

    expect extra_packs_seen_by(ravi) == [2, 0, 9]
    expect save_shop(meera, "anand", "north", 2, 10_000).int_at("extra_packs") == 0
    expect set_extra_packs(meera, "dev", "0").int_at("extra_packs") == 0
    expect extra_packs_seen_by(meera) == [0, 0, 0, 0]
  })
}

test "a wrong number of extra packs saves nothing, and the reply names the field" {
  with_server(() => {
    meera = take_orders(stock: 100).meera
    (approval, shops) = (close_and_review(meera, monday), meera.get("/shops").body)
    for shop in ["anand", "dev"] {
      for number in ["-1", "10", "1.5", "true", "null", `"2"`, "99999999999999999999"] {
        reply = set_extra_packs(meera, shop, number, credit_limit: 7)
        expect reply.status() == 400 and reply.text_at("field") == "extra_packs"
      }
    }

    expect review(meera, monday) == approval and meera.get("/shops").body == shops
  })
}

// There's this much oil, and Anand has 2 extra packs. On Monday he and Bala each order 10.
fn order_scarce_oil(stock: Int) -> TestClient {
  meera = set_up_depot(0).meera
  stock_up(meera, "oil", 1, 10, none, stock)
  expect set_extra_packs(meera, "anand", "2").status() == 200
  expect meera.post("{monday}/open", "").status() == 200
  for shop in ["anand", "bala"] { order_oil(meera, shop, 10) }
  meera
}

test "a shop with 2 extra packs gets three for another's one" {
  with_server(() => {
    (stock, anand, bala) = each((12, 9, 3), (7, 5, 2), (2, 1, 1))
    expect planned(order_scarce_oil(stock))
      == [anand, bala].map(packs => "{packs}, cut {10 - packs} stock")
  })
}

test "every shop's first extra pack is dealt before any second one" {
  with_server(() => {
    (stock, shares) = each((7, [4, 1, 2]), (5, [2, 1, 2]))
    meera = order_scarce_oil(stock)
    expect set_extra_packs(meera, "anand", "3").status() == 200
    expect set_extra_packs(meera, "chand", "1").status() == 200
    order_oil(meera, "chand", 10)
    expect packs_in(meera.get("{monday}/plan")) == shares
  })
}

test "extra packs stop at the order" {
  with_server(() => {
    meera = order_scarce_oil(12)
    order_oil(meera, "anand", 4)
    expect planned(meera) == ["4", "8, cut 2 stock"]
  })
}

test "extra packs stop at the credit limit" {
  with_server(() => {
    meera = order_scarce_oil(9)
    expect set_extra_packs(meera, "anand", "2", credit_limit: 20).status() == 200
    expect planned(meera) == ["2, cut 8 credit", "7, cut 3 stock"]
  })
}

test "an extra pack brings its free goods, and is cut without them" {
  with_server(() => {
    (stock, anand, left, reason) = each((106, 6, 2, "stock"), (103, 5, 12, "free_goods"))
    meera = set_up_depot(stock).meera
    expect set_extra_packs(meera, "anand", "2").status() == 200
    _ = meera.post("{monday}/open", "")
    expect order(meera, monday, [("anand", 10), ("bala", 10)]).status() == 200

    expect planned(meera) == ["{anand}, cut {10 - anand} {reason}", "2, cut 8 {reason}"]
    plan = meera.get("{monday}/plan")
    expect [0, 1].map(at => plan.int_at("deliveries.{at}.items.0.free.units")) == [anand, 2]
    expect plan.int_at("shelves.0.left") == left
  })
}

test "extra packs come out of what an adjusted line leaves" {
  with_server(() => {
    meera = order_scarce_oil(11)
    order_oil(meera, "chand", 10)
    expect adjust(meera, "chand", 3, "oil").status() == 200
    expect packs_in(meera.get("{monday}/plan")) == [6, 2, 3]
  })
}

test "an adjusted line gets no extra packs" {
  with_server(() => {
    meera = order_scarce_oil(12)
    for shop in ["anand", "bala"] { expect adjust(meera, shop, 6, "oil").status() == 200 }
    expect meera.post("/products/oil/stock", `{"units":-6}`).status() == 200
    expect packs_in(meera.get("{monday}/plan")) == [3, 3]
  })
}

test "the extra packs that apply are those at the commit, and a later change leaves it alone" {
  with_server(() => {
    meera = order_scarce_oil(8)
    expect set_extra_packs(meera, "anand", "0").status() == 200
    earlier = close_and_review(meera, monday)
    expect packs_in(meera.get("{monday}/plan")) == [4, 4]

    expect set_extra_packs(meera, "anand", "2").status() == 200
    expect meera.post("{monday}/commit", earlier).text_at("error") == "stale"
    expect packs_in(meera.get("{monday}/plan")) == [6, 2]
    commit(meera, monday)
    parts = ["", "/deliveries", "/vans/van-1"]
    committed = parts.map(part => meera.get("{monday}{part}").body)

    expect meera.post("/shops/anand/payments", `{"amount":10}`).status() == 200
    expect meera.put("{monday}/returns/anand", all_back("refused")).status() == 200
    power_loss()
    start([])
    expect extra_packs_seen_by(meera) == [2, 0, 0]

    expect save_shop(meera, "anand", "north", 2, 10_000).int_at("extra_packs") == 0
    expect packs_in(meera.get("{monday}/deliveries")) == [6, 2]
    expect parts.map(part => meera.get("{monday}{part}").body) == committed
  })
}

test "a commit that races a change of extra packs is of the plan that was shown, or is refused" {
  with_server(() => {
    meera = order_scarce_oil(8)
    approval = close_and_review(meera, monday)
    statuses = simulate(only: [], () => tasks.map([true, false], commits => {
      if commits { return meera.post("{monday}/commit", approval).status() }
      set_extra_packs(meera, "anand", "0").status()
    }))

    expect statuses == [200, 200] or statuses == [409, 200]
    (part, shares) = if statuses[0] == 200 { ("deliveries", [6, 2]) } else { ("plan", [4, 4]) }
    expect packs_in(meera.get("{monday}/{part}")) == shares
    expect extra_packs_seen_by(meera) == [0, 0, 0]
  })
}

// This is rule 5 of NOTES.md. Without it, Anand would get 8 on the second evening, and Bala 4.
test "extra packs don't take a shop past one that was shorted, unless it was shorted too" {
  with_server(() => {
    meera = set_up_oil_and_tea()
    expect set_extra_packs(meera, "anand", "2").status() == 200
    expect run_evening(meera, oil: 0, [("bala", "oil", 1)]) == [0]
    ten_each = [("anand", "oil", 10), ("bala", "oil", 10)]
    expect run_evening(meera, oil: 12, ten_each) == [6, 6]
    expect run_evening(meera, oil: 12, ten_each) == [8, 4]
  })
}
