// The quantities that the manager fixes: which are accepted, and what their notes explain.
import server/scenarios { TestClient, power_loss, start }
import /src/catalog { Offer }
import /src/main { with_server }
import ./steps {
  Staffed, adjust, commit, cuts_in, monday, open_with_oil, order, packs_in, planned, review,
  rows_of, save_shop, set_up_depot, stock_up, take_orders, tuesday,
}

with scenarios

fn withdraw(client: TestClient, shop: Str) {
  expect client.delete("{monday}/orders/{shop}").status() == 204
}

fn fixed_quantities(manager: TestClient) -> List<Int> {
  listed = manager.get("{monday}/adjustments")
  rows_of(listed, "adjustments").map(row => listed.int_at("{row}.packs"))
}

fn expect_not_to_fit(manager: TestClient, shop: Str, packs: Int, product: Str) {
  approval = review(manager, monday)
  reply = adjust(manager, shop, packs, product)
  expect reply.status() == 409 and reply.text_at("error") == "does_not_fit"
  expect reply.contains("until they're lowered or removed") and review(manager, monday) == approval
}

const raised_order = "manager: The order was raised after the manager fixed this line."

test "the rest is shared again around an adjustment, and free goods follow it" {
  with_server(() => {
    Staffed { meera, ravi, .. } = take_orders(stock: 65)
    expect adjust(ravi, "anand", 5).status() == 403
    expect packs_in(meera.get("{monday}/plan")) == [2, 2, 1]
    expect adjust(meera, "anand", 5).int_at("items.0.free.units") == 5
    expect packs_in(meera.get("{monday}/plan")) == [5, 0, 0]
    expect meera.delete("{monday}/adjustments/anand/soap").status() == 204
    expect adjust(meera, "bala", 0).status() == 200
    commit(meera, monday)

    committed = ravi.get("{monday}/deliveries")
    expect packs_in(committed) == [4, 0]
      and cuts_in(committed, 1) == ["9 manager: Kept for a wedding."]
    _ = meera.post("{tuesday}/open", "")
    expect meera.get("{tuesday}/adjustments").int_at("adjustments.size") == 0
  })
}

test "an adjustment can't exceed the order, the credit or the stock" {
  with_server(() => {
    meera = take_orders(stock: 64).meera
    expect adjust(meera, "chand", 2).text_at("error") == "more_than_ordered"
    expect adjust(meera, "bala", 3).text_at("error") == "does_not_fit"
    expect adjust(meera, "anand", 5).text_at("error") == "does_not_fit"  // for its last free unit
    expect adjust(meera, "anand", 4).status() == 200
    expect adjust(meera, "chand", 1).text_at("error") == "does_not_fit"
    expect adjust(meera, "nobody", 1).status() == 404
    expect meera.get("{monday}/adjustments").int_at("adjustments.size") == 1
  })
}

test "an adjustment gives way to a later write-off or a smaller order" {
  with_server(() => {
    Staffed { meera, ravi, .. } = take_orders(stock: 100)
    expect adjust(meera, "anand", 7).status() == 200
    _ = meera.post("/products/soap/stock", `{"units":-48}`)
    plan = meera.get("{monday}/plan")
    expect packs_in(plan) == [4, 0, 0]
    expect cuts_in(plan, 0).map(cut => Text(cut.cut(':').0)) == ["2 manager", "3 stock"]
    expect adjust(meera, "anand", 6).status() == 200

    _ = order(ravi, monday, [("anand", "soap", 1)])
    plan_now = meera.get("{monday}/plan")
    expect packs_in(plan_now) == [1, 2, 1] and cuts_in(plan_now, 0).is_empty()
    commit(meera, monday)
  })
}

// Bala was promised two packs of oil and the only pack of tea, but then its limit was lowered.
test "an adjustment can't take another's pack, even when some other one no longer fits" {
  with_server(() => {
    meera = set_up_depot(0).meera
    stock_up(meera, "oil", 1, 100, none, stock: 99)
    stock_up(meera, "tea", 1, 100, none, stock: 1)
    _ = meera.post("{monday}/open", "")
    lines = [("anand", "tea", 1), ("bala", "oil", 2), ("bala", "tea", 1), ("chand", "tea", 1)]
    expect order(meera, monday, lines).status() == 200
    expect adjust(meera, "bala", 2, "oil").status() == 200
    expect adjust(meera, "bala", 1, "tea").status() == 200
    _ = save_shop(meera, "bala", "north", 1, 200)

    expect adjust(meera, each("anand", "chand"), 1, "tea").status() == 409
    expect meera.get("{monday}/plan").int_at("deliveries.1.items.1.packs") == 1
  })
}

// What's saved on tea pays for more oil, which leaves less for the cheaper salt.
test "an adjustment can be lowered, even when the others no longer fit" {
  with_server(() => {
    meera = set_up_depot(0).meera
    wanted = [("oil", 50, 4), ("salt", 10, 6), ("tea", 10, 3)]
    for (code, price, _) in wanted { stock_up(meera, code, 1, price, none, stock: 99) }
    _ = meera.post("{monday}/open", "")
    lines = wanted.map(((code, _, packs)) => ("bala", code, packs))
    expect order(meera, monday, lines).status() == 200
    for (code, _, packs) in wanted { expect adjust(meera, "bala", packs, code).status() == 200 }
    _ = save_shop(meera, "bala", "north", 1, 240)

    lowered = adjust(meera, "bala", 1, "tea")
    expect lowered.status() == 200 and lowered.int_at("items.2.packs") == 1
  })
}

test "an adjustment can be lowered only to within the order as it stands, or else removed" {
  with_server(() => {
    meera = set_up_depot(0).meera
    for code in ["rice", "salt"] { stock_up(meera, code, 1, 10, none, stock: 10) }
    _ = meera.post("{monday}/open", "")
    expect order(meera, monday, [("anand", "rice", 10)]).status() == 200
    expect adjust(meera, "anand", 6, "rice").status() == 200

    expect order(meera, monday, [("anand", "rice", 2)]).status() == 200
    refused = adjust(meera, "anand", 4, "rice")
    expect refused.status() == 409 and refused.text_at("error") == "more_than_ordered"
    expect fixed_quantities(meera) == [6]
    expect adjust(meera, "anand", 2, "rice").status() == 200

    expect order(meera, monday, [("anand", "salt", 1)]).status() == 200
    for packs in [1, 0] { expect adjust(meera, "anand", packs, "rice").status() == 404 }
    expect fixed_quantities(meera) == [2]
    expect meera.delete("{monday}/adjustments/anand/rice").status() == 204
    expect fixed_quantities(meera).is_empty()
  })
}

test "an adjustment ends with an evening that's canceled" {
  with_server(() => {
    meera = set_up_depot(0).meera
    stock_up(meera, "rice", 1, 10, none, stock: 10)
    _ = meera.post("{monday}/open", "")
    expect order(meera, monday, [("anand", "rice", 10)]).status() == 200
    expect adjust(meera, "anand", 3, "rice").status() == 200
    withdraw(meera, "anand")
    expect meera.delete(monday).status() == 204

    expect meera.post("{monday}/open", "").status() == 200
    expect fixed_quantities(meera).is_empty()
    expect order(meera, monday, [("anand", "rice", 10)]).status() == 200
    expect planned(meera) == ["10"]
  })
}

test "an adjustment's packs can't be promised again while its order is withdrawn" {
  with_server(() => {
    meera = open_with_oil(10)
    expect order(meera, monday, [("anand", "oil", 10), ("bala", "oil", 10)]).status() == 200
    expect adjust(meera, "anand", 10, "oil").status() == 200
    withdraw(meera, "anand")
    expect planned(meera) == ["10"]
    for packs in [10, 1] { expect_not_to_fit(meera, "bala", packs, "oil") }
    expect order(meera, monday, [("anand", "oil", 10)]).status() == 200
    expect planned(meera) == ["10", "0, cut 10 stock"]

    withdraw(meera, "anand")
    expect meera.delete("{monday}/adjustments/anand/oil").status() == 204
    expect adjust(meera, "bala", 10, "oil").status() == 200
    expect order(meera, monday, [("anand", "oil", 10)]).status() == 200
    expect planned(meera) == ["0, cut 10 stock", "10"]
  })
}

test "an adjustment's packs can't be promised again while its order is lower" {
  with_server(() => {
    meera = open_with_oil(10)
    expect order(meera, monday, [("anand", "oil", 10), ("bala", "oil", 10)]).status() == 200
    expect adjust(meera, "anand", 6, "oil").status() == 200
    expect order(meera, monday, [("anand", "oil", 2)]).status() == 200
    expect_not_to_fit(meera, "bala", 5, "oil")
    expect adjust(meera, "bala", 4, "oil").status() == 200
    expect packs_in(meera.get("{monday}/plan")) == [2, 4]

    expect order(meera, monday, [("anand", "oil", 10)]).status() == 200
    plan = meera.get("{monday}/plan")
    expect packs_in(plan) == [6, 4] and cuts_in(plan, 0) == ["4 manager: Kept for a wedding."]
  })
}

test "an adjustment's free goods can't be promised again while its line is gone" {
  with_server(() => {
    meera = open_with_oil(0)
    stock_up(meera, "mug", 1, 10, none, stock: 4)
    stock_up(meera, "salt", 1, 10, none, stock: 99)
    for code in ["tea", "wash"] {
      stock_up(meera, code, 1, 10, Offer { buy: 1, free: 1, gift: "mug" }, stock: 99)
    }

    expect order(meera, monday, [("anand", "tea", 4), ("bala", "wash", 4)]).status() == 200
    expect adjust(meera, "anand", 3, "tea").status() == 200
    expect order(meera, monday, [("anand", "salt", 1)]).status() == 200
    expect_not_to_fit(meera, "bala", 2, "wash")
    expect adjust(meera, "bala", 1, "wash").status() == 200

    expect order(meera, monday, [("anand", "tea", 4)]).status() == 200
    plan = meera.get("{monday}/plan")
    expect packs_in(plan) == [3, 1]
    expect [0, 1].map(at => plan.int_at("deliveries.{at}.items.0.free.units")) == [3, 1]
  })
}

test "a note doesn't explain the packs that were ordered after it was written" {
  with_server(() => {
    meera = open_with_oil(100)
    expect order(meera, monday, [("bala", "oil", 5)]).status() == 200
    form = `{"packs":5,"note":"Filled in full, as promised."}`
    expect meera.put("{monday}/adjustments/bala/oil", form).status() == 200
    expect order(meera, monday, [("bala", "oil", 20)]).status() == 200
    power_loss()
    start([])

    plan = meera.get("{monday}/plan")
    expect packs_in(plan) == [5] and cuts_in(plan, 0) == ["15 {raised_order}"]
    commit(meera, monday)
    expect meera.get("{monday}/deliveries").json_at("deliveries") == plan.json_at("deliveries")
  })
}

test "a note explains the order as it stood when the adjustment was last sent" {
  with_server(() => {
    meera = open_with_oil(100)
    expect order(meera, monday, [("bala", "oil", 8)]).status() == 200
    expect adjust(meera, "bala", 5, "oil").status() == 200
    expect order(meera, monday, [("bala", "oil", 20)]).status() == 200
    _ = meera.post("/products/oil/stock", `{"units":-97}`)
    note = "manager: Kept for a wedding."
    expect cuts_in(meera.get("{monday}/plan"), 0)[..2] == ["3 {note}", "12 {raised_order}"]
    expect planned(meera) == ["3, cut 3 manager, cut 12 manager, cut 2 stock"]

    expect order(meera, monday, [("bala", "oil", 7)]).status() == 200
    expect cuts_in(meera.get("{monday}/plan"), 0)[0] == "2 {note}"
    expect planned(meera) == ["3, cut 2 manager, cut 2 stock"]

    expect order(meera, monday, [("bala", "oil", 20)]).status() == 200
    approval = review(meera, monday)
    expect adjust(meera, "bala", 5, "oil").status() == 200 and review(meera, monday) != approval
    expect cuts_in(meera.get("{monday}/plan"), 0)[0] == "15 {note}"
    expect planned(meera) == ["3, cut 15 manager, cut 2 stock"]
  })
}
