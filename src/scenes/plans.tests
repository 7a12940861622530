// What a plan shows, and that it doesn't depend on when the orders were sent.
import random
import server/scenarios { wait }
import /src/catalog { Offer }
import /src/drawn { Few, Goods, Some, product_codes }
import /src/main { with_server }
import ./steps {
  Line, Staffed, books, commit, cuts_in, monday, order, packs_in, planned, save_shop, set_up_depot,
  stock_up, take_orders,
}

with scenarios

// What a shop orders of each drawn product. Its salesperson first sends the `draft`, and then
// replaces or withdraws it.
data Uploads { packs: [Few?; 3], draft: [Few?; 3] }

fn lines_of(shop: Str, packs: [Few?]) -> List<Line> {
  var lines = List<Line>()
  for at, wanted in packs { lines.push((shop, product_codes[at], wanted else continue)) }
  lines
}

test "the plan shares the stock, recounts the free goods and explains each cut" {
  with_server(() => {
    Staffed { meera, ravi, .. } = take_orders(stock: 100)
    expect ravi.get("{monday}/plan").status() == 403
    plan = meera.get("{monday}/plan")
    expect packs_in(plan) == [4, 2, 1]
    expect plan.json_at("shelves.0")
      == `{"product":"soap","name":"Soap","stock":100,"ordered":228,"paid":84,"free":7,"left":9}`

    expect plan.json_at("deliveries.0.items.0.free")
      == `{"product":"soap","units":4,"units_lost_to_cuts":5}`
    expect cuts_in(plan, 0) == [
      "5 stock: No whole pack was left. Soap had 100 in stock and 228 on order, in units: 84 went"
        + " to paid packs and 7 to offers.",
    ]
    expect cuts_in(plan, 1) == [
      "7 credit: Another pack at Rs 120.00 would pass the credit limit of Rs 300.00. The shop owed"
        + " Rs 0.00, and this delivery comes to Rs 240.00.",
    ]
    expect cuts_in(plan, 2).is_empty()

    // There's now one more pack, but not its free unit.
    _ = meera.post("/products/soap/stock", `{"units":3}`)
    expect cuts_in(meera.get("{monday}/plan"), 0) == [
      "5 free_goods: Too little was left for another pack and the free goods that it earns. Soap had"
        + " 103 in stock and 228 on order, in units: 84 went to paid packs and 7 to offers.",
    ]
  })
}

test "packs that lack their free goods are sold once the offer is withdrawn" {
  with_server(() => {
    meera = set_up_depot(0).meera
    stock_up(meera, "mug", 1, 10, none, stock: 2)
    stock_up(meera, "tea", 1, 10, Offer { buy: 2, free: 1, gift: "mug" }, stock: 10)
    _ = meera.post("{monday}/open", "")
    expect order(meera, monday, [("anand", "tea", 8)]).status() == 200
    expect planned(meera) == ["5, cut 3 free_goods"]
    expect meera.get("{monday}/plan").json_at("deliveries.0.items.0.free")
      == `{"product":"mug","units":2,"units_lost_to_cuts":2}`

    stock_up(meera, "tea", 1, 10, none, stock: 0)
    expect planned(meera) == ["8"]
    commit(meera, monday)
    expect books(meera, ["tea", "mug"]) == ([2, 2], "80.00")
  })
}

test "the plan is shown a page at a time" {
  with_server(() => {
    meera = take_orders(stock: 100).meera
    first = meera.get("{monday}/plan?limit=2")
    second = meera.get("{monday}/plan?limit=2&from={first.text_at("next")}")
    expect packs_in(first) == [4, 2] and packs_in(second) == [1] and not second.contains("next")
  })
}

// The proofs stop at the plan, so this looks at every field that's made from it.
test "a delivery is shown in full, the same before and after the commit" {
  with_server(() => {
    Staffed { meera, ravi, .. } = set_up_depot(7)
    stock_up(meera, "tea", 10, 50, Offer { buy: 20, free: 3, gift: "soap" }, stock: 500)
    _ = meera.post("{monday}/open", "")
    expect order(ravi, monday, [("bala", "tea", 11)]).status() == 200
    adjusted = meera.put("{monday}/adjustments/bala/tea", `{"packs":5,"note":"Half now."}`)
    _ = meera.post("/products/soap/stock", `{"units":-2}`)
    plan = meera.get("{monday}/plan")
    commit(meera, monday)

    expected = `{"shop":"bala","name":"bala stores","route":"north","van":"van-1","value":150.00,`
      + `"items":[{"product":"tea","name":"tea","ordered_packs":11,"adjusted_packs":5,"packs":3,`
      + `"paid_units":30,"value":150.00,"free":{"product":"soap","units":3,"units_lost_to_cuts":12},`
      + `"cuts":[{"packs":6,"reason":"manager","explanation":"Half now."},`
      + `{"packs":2,"reason":"free_goods","explanation":"Too little was left for another pack and`
      + ` the free goods that it earns. Soap had 5 in stock and 0 on order, in units: 0 went to`
      + ` paid packs and 3 to offers."}]}]}`
    expect adjusted.int_at("items.0.paid_units") == 50
    expect plan.json_at("deliveries.0") == expected
    expect ravi.get("{monday}/deliveries").json_at("deliveries.0") == expected
    expect meera.get("{monday}/vans/van-1").json_at("drops.0.value") == "150.00"
  })
}

test "the plan is the same whoever uploads first" {
  with_server(() => {
    Staffed { meera, ravi, sita } = set_up_depot(13 * each(1, 2, 4))
    _ = meera.post("{monday}/open", "")
    uploads = [(ravi, "anand"), (ravi, "bala"), (sita, "chand")]
    var plans = Set<Text>()
    for turns in [[0, 1, 2], [0, 2, 1], [1, 0, 2], [1, 2, 0], [2, 0, 1], [2, 1, 0]] {
      for at in turns {
        (client, shop) = uploads[at]
        expect order(client, monday, [(shop, "soap", 3)]).status() == 200
        wait(10m)
      }

      plans.add(meera.get("{monday}/plan").json_at("deliveries"))
      for (client, shop) in uploads {
        expect client.delete("{monday}/orders/{shop}").status() == 204
      }
    }

    expect plans.size == 1
  })
}

// Every run is on a new server. Monday's lots give the comb to Chand, and Bala's credit to its oil.
test "neither the last gift nor the last of a shop's credit goes to what was sent first" {
  with_server(() => {
    Staffed { meera, ravi, sita } = set_up_depot(0)
    stock_up(meera, "comb", 1, 5, none, stock: 1)
    for code in ["oil", "tea"] {
      stock_up(meera, code, 1, 100, Offer { buy: 2, free: 1, gift: "comb" }, stock: 99)
    }

    _ = save_shop(meera, "bala", "north", 1, 100)
    _ = meera.post("{monday}/open", "")
    (first, second) = each(("oil", "tea"), ("tea", "oil"))
    if each(false, true) {
      // These are replaced below.
      expect order(ravi, monday, [("bala", "tea", 2), ("anand", "tea", 2)]).status() == 200
    }

    for at in each([0, 1, 2], [0, 2, 1], [1, 0, 2], [1, 2, 0], [2, 0, 1], [2, 1, 0]) {
      reply = match at {
        0 => order(ravi, monday, [("anand", "oil", 2)])
        1 => order(ravi, monday, [("bala", first, 2), ("bala", second, 2)])
        else => order(sita, monday, [("chand", "tea", 2)])
      }

      expect reply.status() == 200
      wait(10m)
    }

    plan = meera.get("{monday}/plan")
    expect packs_in(plan) == [1, 1, 2] and plan.int_at("deliveries.1.items.1.packs") == 0
    expect plan.text_at("deliveries.1.items.1.cuts.0.reason") == "credit"
    expect plan.text_at("deliveries.0.items.0.cuts.0.reason") == "free_goods"
  })
}

test "any orders get the same plan, however and whenever they're sent" (
  goods: [Goods; 3],
  limits: [Some; 3],
  uploads: [Uploads; 3],
  seed: u64,
) {
  set_time_limit(120s)
  with_server(() => {
    Staffed { meera, ravi, sita } = set_up_depot(0)
    for at, it in goods {
      stock_up(meera, product_codes[at], it.pack_size, it.price, none, it.stock)
    }

    for at, it in goods {
      stock_up(meera, product_codes[at], it.pack_size, it.price, it.product().offer, stock: 0)
    }

    shops = [("anand", "north", ravi), ("bala", "north", ravi), ("chand", "south", sita)]
    for at, (shop, route, _) in shops { _ = save_shop(meera, shop, route, 1, limits[at]) }

    // First each is sent by itself, in any order, with its lines in any order.
    _ = meera.post("{monday}/open", "")
    var rng = random.new(seed), sequence = [0, 0, 1, 1, 2, 2], has_sent = [false; 3]
    rng.shuffle(edit sequence)
    for at in sequence {
      (shop, _, seller) = shops[at]
      var lines = lines_of(shop, if has_sent[at] { uploads[at].packs } else { uploads[at].draft })
      has_sent[at] = true
      rng.shuffle(edit lines)
      if lines.is_empty() {
        _ = seller.delete("{monday}/orders/{shop}")
      } else {
        expect order(seller, monday, lines).status() == 200
      }

      wait(10m)
    }

    piecemeal = meera.get("{monday}/plan")

    // Then the evening starts again, and the manager sends them all at once.
    for (shop, _, _) in shops { _ = meera.delete("{monday}/orders/{shop}") }
    expect meera.delete(monday).status() == 204
    _ = meera.post("{monday}/open", "")
    together = [0, 1, 2].flat_map(at => lines_of(shops[at].0, uploads[at].packs))
    expect order(meera, monday, together).status() == 200

    plan = meera.get("{monday}/plan")
    expect plan.json_at("deliveries") == piecemeal.json_at("deliveries")
    expect plan.json_at("shelves") == piecemeal.json_at("shelves")
  })
}
