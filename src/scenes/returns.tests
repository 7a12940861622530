// What comes back on the vans, and how the stock, the debts and the favor follow it.
import tasks
import server/scenarios { Reply, power_loss, start }
import /src/catalog { Offer }
import /src/main { with_server }
import ./steps {
  Staffed, all_back, books, close_and_review, commit, monday, open_with_oil, order, packs_in,
  review, rows_of, run_evening, save_shop, set_up_depot, six_each, soap, stock_up, take_orders,
  tuesday,
}

with scenarios

const goods: List<Str> = ["soap", "tea", "mug"]

// On Monday Anand alone orders, and gets 5 packs of soap and 5 of tea, with 5 soap and 2 mugs free.
fn deliver_soap_and_tea() -> Staffed {
  staff = set_up_depot(100)
  stock_up(staff.meera, "mug", 1, 30, none, stock: 10)
  stock_up(staff.meera, "tea", 10, 100, Offer { buy: 25, free: 1, gift: "mug" }, stock: 100)
  _ = staff.meera.post("{monday}/open", "")
  expect order(staff.ravi, monday, [("anand", "soap", 5), ("anand", "tea", 5)]).status() == 200
  commit(staff.meera, monday)
  expect books(staff.meera, goods) == ([35, 50, 8], "1100.00")
  staff
}

const anands_return = "/evenings/2027-03-01/returns/anand"
const van_returns = "/evenings/2027-03-01/vans/van-1/returns"

const some_back = `{"note":"Wet.","lines":[{"product":"tea","refused":1},`
  + `{"product":"soap","refused":1,"damaged":1}]}`

fn shops_in(returns: Reply) -> List<Text> {
  rows_of(returns, "returns").map(row => returns.text_at("{row}.shop"))
}

test "a return is settled once, at its evening's prices and offers, and leaves the history alone" {
  with_server(() => {
    meera = deliver_soap_and_tea().meera
    history: List<Text> = [monday, "{monday}/deliveries", "{monday}/vans/van-1"]
    shown = history.map(path => meera.get(path).body)
    expect meera.put("/products/soap", soap.replace("120", "150")).status() == 200
    stock_up(meera, "tea", 10, 100, none, stock: 0)

    expected = `{"shop":"anand","note":"Wet.","credit":340.00,"items":[`
      + `{"product":"soap","refused":1,"missed":0,"damaged":1,"kept_packs":3,"credit":240.00,`
      + `"free_back":{"product":"soap","units":2}},`
      + `{"product":"tea","refused":1,"missed":0,"damaged":0,"kept_packs":4,"credit":100.00,`
      + `"free_back":{"product":"mug","units":1}}]}`
    for _ in 0..2 {
      expect meera.put(anands_return, some_back).body == expected
      power_loss()
      start([])
      expect books(meera, goods) == ([49, 60, 9], "760.00")
      expect meera.get(van_returns).body
        == `{"credit":340.00,"goods":[`
          + `{"product":"mug","name":"mug","to_stock":1,"damaged":0},`
          + `{"product":"soap","name":"Soap","to_stock":14,"damaged":12},`
          + `{"product":"tea","name":"tea","to_stock":10,"damaged":0}]}`
      expect history.map(path => meera.get(path).body) == shown
    }
  })
}

test "a whole delivery comes back with its free goods, and only damaged packs stay out of stock" {
  with_server(() => {
    meera = deliver_soap_and_tea().meera
    reason = each("refused", "missed", "damaged")
    reply = meera.put(anands_return, all_back(reason))
    expect [0, 1].all(at => reply.int_at("items.{at}.{reason}") == 5)
    expect books(meera, goods)
      == if reason == "damaged" { ([40, 50, 10], "0.00") } else { ([100, 100, 10], "0.00") }
  })
}

test "a return with a mistake changes nothing, and says where the mistake is" {
  with_server(() => {
    Staffed { meera, ravi, .. } = deliver_soap_and_tea()
    _ = meera.put(anands_return, some_back)
    _ = meera.post("{tuesday}/open", "")
    _ = order(ravi, tuesday, [("anand", "soap", 1)])
    approval = review(meera, tuesday)
    for (body, field) in [
      (`{"note":"No.","lines":[{"product":"soap","refused":4,"damaged":2}]}`, "lines[0]"),
      (`{"note":"No.","lines":[{"product":"mug","refused":1}]}`, "lines[0].product"),
      (
        `{"note":"No.","lines":[{"product":"soap","missed":1},{"product":"soap","damaged":1}]}`,
        "lines[1].product",
      ),
      (
        `{"note":"No.","lines":[{"product":"soap","refused":0,"missed":0,"damaged":0}]}`,
        "lines[0]",
      ),
      (`{"note":"No.","lines":[{"product":"soap","refused":2,"missed":-1}]}`, "lines[0].missed"),
      (`{"note":"No.","all":"missed","lines":[{"product":"soap","missed":1}]}`, "all"),
      (`{"note":"No.","all":"stolen"}`, "all"),
      (`{"note":"No.","lines":[]}`, "lines"),
      (`{"note":"No."}`, "lines"),
      (`{"note":" ","all":"missed"}`, "note"),
    ] {
      reply = meera.put(anands_return, body)
      expect reply.status() == 400 and reply.text_at("field") == field
    }

    expect meera.put("{monday}/returns/bala", some_back).status() == 404
    expect meera.put("{tuesday}/returns/anand", some_back).status() == 404
    expect ravi.put(anands_return, all_back("missed")).status() == 403
    expect ravi.delete(anands_return).status() == 403 and ravi.get(van_returns).status() == 403
    expect meera.get("{monday}/returns").text_at("returns.0.note") == "Wet."
    expect books(meera, goods) == ([49, 60, 9], "760.00") and review(meera, tuesday) == approval
  })
}

test "only what was supplied can come back" {
  with_server(() => {
    meera = open_with_oil(0)
    lines = [("anand", "oil", 2), ("anand", "tea", 2), ("bala", "oil", 2)]
    expect order(meera, monday, lines).status() == 200
    commit(meera, monday)

    expect meera.put("{monday}/returns/bala", all_back("missed")).status() == 404
    expect meera.put(anands_return, some_back.replace("soap", "oil")).text_at("field")
      == "lines[1].product"
    expect meera.put(anands_return, all_back("missed")).json_at("items")
      == `[{"product":"tea","refused":0,"missed":2,"damaged":0,"kept_packs":0,"credit":20.00,`
        + `"free_back":null}]`
  })
}

test "any change to a return makes a new revision, even of its note alone" {
  with_server(() => {
    meera = deliver_soap_and_tea().meera
    _ = meera.put(anands_return, some_back)
    _ = meera.post("{tuesday}/open", "")
    approval = close_and_review(meera, tuesday)
    expect meera.put(anands_return, some_back).status() == 200
      and review(meera, tuesday) == approval
    expect meera.put(anands_return, some_back.replace("Wet", "Torn")).status() == 200
    expect meera.post("{tuesday}/commit", approval).text_at("error") == "stale"
  })
}

test "a return is replaced and then removed, and the books follow" {
  with_server(() => {
    meera = deliver_soap_and_tea().meera
    _ = meera.put(anands_return, some_back)
    _ = meera.post("/shops/anand/payments", `{"amount":760}`)
    expect meera.put(anands_return, all_back("refused")).status() == 200
    expect books(meera, goods) == ([100, 100, 10], "-760.00")

    _ = save_shop(meera, "anand", "north", 2, 0)  // A correction may go past the limit.
    expect meera.delete(anands_return).status() == 204
    expect books(meera, goods) == ([35, 50, 8], "340.00")
    expect meera.get("{monday}/returns").body == `{"returns":[]}`
    expect meera.get(van_returns).body == `{"credit":0.00,"goods":[]}`
    expect meera.delete(anands_return).status() == 404
  })
}

test "a return stays once its goods have been sold again, but can be corrected by what's left" {
  with_server(() => {
    meera = deliver_soap_and_tea().meera
    saved = meera.put(anands_return, all_back("refused"))
    _ = meera.post("{tuesday}/open", "")
    _ = order(meera, tuesday, [("bala", "soap", 7)])
    commit(meera, tuesday)

    for reply in [meera.delete(anands_return), meera.put(anands_return, all_back("damaged"))] {
      expect reply.status() == 409 and reply.text_at("error") == "out_of_range"
    }

    expect meera.get("{monday}/returns").json_at("returns.0") == saved.body
    expect books(meera, goods) == ([9, 100, 10], "0.00")

    only_soap = `{"note":"He kept the tea.","lines":[{"product":"soap","missed":5}]}`
    expect meera.put(anands_return, only_soap).status() == 200
    expect books(meera, goods) == ([9, 50, 8], "500.00")
  })
}

test "a return may take a stock or a balance to its limit, and no further" {
  with_server(() => {
    meera = deliver_soap_and_tea().meera
    excess = each(0, 1)
    if each(false, true) {
      _ = meera.post("/products/mug/stock", "\{\"units\":{999_999_990 + excess}}")
    } else {
      _ = meera.post("/shops/anand/payments", `{"amount":1000000000}`)
      if excess > 0 { _ = meera.post("/shops/anand/payments", `{"amount":0.01}`) }
    }

    was = books(meera, goods)
    reply = meera.put(anands_return, all_back("missed"))
    if excess == 0 {
      expect reply.status() == 200
    } else {
      expect reply.status() == 409 and reply.text_at("error") == "out_of_range"
      expect books(meera, goods) == was
        and meera.get("{monday}/returns").int_at("returns.size") == 0
    }
  })
}

test "returns are listed by shop, a page at a time, to whoever has the shop's route now" {
  with_server(() => {
    Staffed { meera, ravi, sita } = take_orders(stock: 100)
    listed = "{monday}/returns"
    expect meera.get(listed).status() == 404
    commit(meera, monday)
    for shop in ["bala", "anand"] { _ = meera.put("{listed}/{shop}", all_back("refused")) }

    first = meera.get("{listed}?limit=1")
    expect shops_in(first) == ["anand"]
    expect shops_in(meera.get("{listed}?from={first.text_at("next")}")) == ["bala"]
    expect shops_in(ravi.get(listed)) == ["anand", "bala"]
    expect sita.get(listed).body == `{"returns":[]}`
    _ = save_shop(meera, "bala", "south", 2, 300)
    expect shops_in(ravi.get(listed)) == ["anand"] and shops_in(sita.get(listed)) == ["bala"]
  })
}

test "a van's returns are those of the deliveries that it carried, wherever the shops are now" {
  with_server(() => {
    meera = take_orders(stock: 100).meera
    expect meera.get(van_returns).status() == 404
    commit(meera, monday)
    _ = save_shop(meera, "bala", "south", 2, 300)
    for (shop, reason) in [("anand", "missed"), ("bala", "damaged"), ("chand", "refused")] {
      expect meera.put("{monday}/returns/{shop}", all_back(reason)).status() == 200
    }

    expect meera.get(van_returns).body
      == `{"credit":720.00,"goods":[{"product":"soap","name":"Soap","to_stock":54,"damaged":24}]}`
    expect meera.get("{monday}/vans/van-2/returns").int_at("goods.0.to_stock") == 13
  })
}

test "a van's returns have goods that were all damaged, and a van that carried nothing has none" {
  with_server(() => {
    meera = open_with_oil(0)
    expect run_evening(meera, oil: 0, [("anand", "tea", 2), ("chand", "oil", 1)]) == [2, 0]
    _ = meera.put(anands_return, all_back("damaged"))
    expect meera.get(van_returns).json_at("goods")
      == `[{"product":"tea","name":"tea","to_stock":0,"damaged":2}]`
    expect meera.get("{monday}/vans/{each("van-2", "van-9")}/returns").status() == 404
  })
}

test "a van's returns have the names and the prices of their evening" {
  with_server(() => {
    meera = open_with_oil(10)
    oil = `{"name":"Oil","pack_size":1,"pack_price":10}`
    expect meera.put("/products/oil", oil).status() == 200
    expect order(meera, monday, [("anand", "oil", 4)]).status() == 200
    commit(meera, monday)

    gold_oil = `{"name":"Gold oil","pack_size":1,"pack_price":15}`
    expect meera.put("/products/oil", gold_oil).status() == 200
    back = `{"note":"Wet.","lines":[{"product":"oil","refused":2,"damaged":1}]}`
    expect meera.put(anands_return, back).status() == 200
    expect meera.get(van_returns).body
      == `{"credit":30.00,"goods":[{"product":"oil","name":"Oil","to_stock":2,"damaged":1}]}`
    expect books(meera, ["oil"]) == ([8], "10.00")
  })
}

test "an order whose packs were all damaged continues the shop's run of orders that got none" {
  with_server(() => {
    meera = open_with_oil(0)
    expect run_evening(meera, oil: 0, [("anand", "oil", 1)]) == [0]
    expect run_evening(meera, oil: 1, [("anand", "oil", 1), ("bala", "oil", 5)]) == [1, 0]
    expect meera.put("{tuesday}/returns/anand", all_back("damaged")).status() == 200
    expect books(meera, ["oil"]) == ([0], "0.00")
    if each(false, true) {
      expect run_evening(meera, oil: 0, [("anand", "tea", 1)]) == [1]
    }

    expect run_evening(meera, oil: 1, [("anand", "oil", 1), ("bala", "oil", 1)]) == [1, 0]
  })
}

test "missed packs earn favor on a line that credit stopped, but its cut and refused packs don't" {
  with_server(() => {
    meera = open_with_oil(0)
    _ = save_shop(meera, "anand", "north", 2, 30)
    expect run_evening(meera, oil: 3, [("anand", "oil", 9)]) == [3]
    _ = meera.put(
      anands_return,
      `{"note":"Late.","lines":[{"product":"oil","refused":1,"missed":2}]}`,
    )
    _ = save_shop(meera, "anand", "north", 2, 10_000)
    expect run_evening(meera, oil: 9, [("anand", "oil", 9), ("bala", "oil", 9)]) == [7, 5]
  })
}

test "the evening under way has the credit that a return frees" {
  with_server(() => {
    meera = deliver_soap_and_tea().meera
    _ = save_shop(meera, "anand", "north", 2, 1_100)
    _ = meera.post("{tuesday}/open", "")
    _ = order(meera, tuesday, [("anand", "soap", 3)])
    expect packs_in(meera.get("{tuesday}/plan")) == [0]
    _ = meera.put(anands_return, some_back)
    expect packs_in(meera.get("{tuesday}/plan")) == [2]
  })
}

test "favor follows each correction of a return, past an order without the product" {
  with_server(() => {
    meera = open_with_oil(0)
    expect run_evening(meera, oil: 4, [("anand", "oil", 4)]) == [4]
    expect run_evening(meera, oil: 0, [("anand", "tea", 1)]) == [1]
    _ = meera.post("/products/oil/stock", `{"units":2}`)
    evening = "/evenings/2027-03-03"
    _ = meera.post("{evening}/open", "")
    _ = order(meera, evening, [("anand", "oil", 6), ("bala", "oil", 6)])
    _ = meera.post("{evening}/close", "")

    for (reason, shares) in [("refused", [3, 3]), ("missed", [4, 2]), ("refused", [3, 3])] {
      approval = review(meera, evening)
      expect meera.put(anands_return, all_back(reason)).status() == 200
      expect packs_in(meera.get("{evening}/plan")) == shares
      expect meera.post("{evening}/commit", approval).text_at("error") == "stale"
    }
  })
}

test "a return earns no favor once the product has been ordered again" {
  with_server(() => {
    meera = open_with_oil(0)
    expect run_evening(meera, oil: 4, [("anand", "oil", 4)]) == [4]
    expect run_evening(meera, oil: 1, [("anand", "oil", 1)]) == [1]
    if each(false, true) {
      expect run_evening(meera, oil: 0, [("anand", "tea", 1)]) == [1]
    }

    expect meera.put(anands_return, all_back("missed")).status() == 200
    expect run_evening(meera, oil: 2, six_each) == [3, 3]
  })
}

test "when returns and a removal race, the books match whichever is left" {
  with_server(() => {
    meera = deliver_soap_and_tea().meera
    bodies: List<Text?> = [some_back, some_back, all_back("refused"), none]
    statuses = simulate(only: [], () => tasks.map(bodies, body => {
      sent = body else return meera.delete(anands_return).status()
      meera.put(anands_return, sent).status()
    }))

    expect statuses[..3] == [200, 200, 200] and statuses[3] is 204 | 404
    expect books(meera, goods) == match meera.get(van_returns).json_at("credit") {
      "340.00" => ([49, 60, 9], "760.00")
      "1100.00" => ([100, 100, 10], "0.00")
      else => ([35, 50, 8], "1100.00")
    }
  })
}

test "of a commit that sells returned goods and the return's removal, only one succeeds" {
  with_server(() => {
    meera = deliver_soap_and_tea().meera
    _ = meera.put(anands_return, all_back("refused"))
    _ = meera.post("{tuesday}/open", "")
    _ = order(meera, tuesday, [("bala", "soap", 7)])
    approval = close_and_review(meera, tuesday)
    statuses = simulate(only: [], () => tasks.map([true, false], commits => {
      if commits { return meera.post("{tuesday}/commit", approval).status() }
      meera.delete(anands_return).status()
    }))

    expect statuses == [200, 409] or statuses == [409, 204]
    expect books(meera, goods)
      == if statuses[0] == 200 { ([9, 100, 10], "0.00") } else { ([35, 50, 8], "1100.00") }
  })
}

test "whatever fails, a return is saved whole or not at all, and a retry doesn't repeat it" {
  set_time_limit(120s)
  with_server(() => {
    meera = deliver_soap_and_tea().meera
    reply = simulate(() => meera.put(anands_return, some_back))
    is_saved = meera.get("{monday}/returns").int_at("returns.size") == 1
    expect is_saved or reply.end is not :status(200)
    expect books(meera, goods)
      == if is_saved { ([49, 60, 9], "760.00") } else { ([35, 50, 8], "1100.00") }
    expect meera.put(anands_return, some_back).status() == 200
    expect books(meera, goods) == ([49, 60, 9], "760.00")
  })
}
