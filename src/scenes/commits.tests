// Committing the plan that the manager looked at, and the lists that it leaves.
import tasks
import server/scenarios { Reply, power_loss, start }
import /src/main { with_server }
import ./steps {
  Staffed, adjust, approval_of, books, close_and_review, commit, hire, log_in, monday, order,
  packs_in, replace_meera, review, rows_of, save_route, save_shop, soap, stock_up, take_orders,
  try_login, tuesday,
}

with scenarios

fn dates_in(page: Reply) -> List<Text> {
  rows_of(page, "committed").map(row => page.text_at("{row}.date"))
}

type Change = write_off | new_price | payment | new_van | adjustment | late_order

// Changes something that Monday's plan depends on, after the evening has closed.
fn make_change(staff: Staffed, change: Change) {
  Staffed { meera, ravi, .. } = staff
  reply = match change {
    :write_off => meera.post("/products/soap/stock", `{"units":-1}`)
    :new_price => meera.put("/products/soap", soap.replace("120", "121"))
    :payment => meera.post("/shops/bala/payments", `{"amount":100}`)
    :new_van => save_route(meera, "north", hire(meera, "uma"), "van-3")
    :adjustment => adjust(meera, "anand", 1)
    :late_order => {
      _ = meera.post("{monday}/open", "")
      _ = order(ravi, monday, [("anand", "soap", 1)])
      meera.post("{monday}/close", "")
    }
  }

  expect reply.status() == 200
}

test "a commit takes the stock, charges the shops and ends the evening for good" {
  with_server(() => {
    Staffed { meera, ravi, .. } = take_orders(stock: 100)
    expect meera.post("{monday}/commit", review(meera, monday)).text_at("error") == "open"
    approval = close_and_review(meera, monday)
    expect meera.post("{monday}/commit", approval).body
      == `{"date":"2027-03-01","shops":3,"value":840.00}`
    expect books(meera, ["soap"]) == ([9], "480.00")

    expect meera.post("{monday}/commit", approval).text_at("error") == "committed"
    expect meera.post("{monday}/open", "").text_at("error") == "committed"
    expect order(ravi, monday, [("anand", "soap", 1)]).text_at("error") == "committed"
    expect ravi.get("/evenings").text_at("committed.0.date") == "2027-03-01"
    expect meera.post("{tuesday}/open", "").status() == 200
    expect meera.get("{tuesday}/orders").int_at("orders.size") == 0
  })
}

test "a commit is refused if anything has changed since the manager looked" {
  with_server(() => {
    staff = take_orders(stock: 100)
    meera = staff.meera
    approval = close_and_review(meera, monday)
    make_change(staff, each(Change.all))
    expect meera.post("{monday}/commit", approval).text_at("error") == "stale"
    approved_again = review(meera, monday)
    _ = log_in("sita")  // That isn't a change to the plan.
    expect meera.post("{monday}/commit", approved_again).status() == 200
  })
}

test "a commit is refused if something changed between two pages of the plan" {
  with_server(() => {
    meera = take_orders(stock: 100).meera
    _ = meera.post("{monday}/close", "")
    first = meera.get("{monday}/plan?limit=2")
    _ = meera.post("/products/soap/stock", `{"units":-61}`)
    last = meera.get("{monday}/plan?limit=2&from={first.text_at("next")}")

    // That's seven packs, and there's now stock for three.
    expect packs_in(first) + packs_in(last) == [4, 2, 1]
    expect meera.post("{monday}/commit", approval_of(last)).status() == 409
  })
}

// The three shops are on pages 0 to 2, so nothing changes if `changed_after` is 3.
test "any page's revision commits the pages that were read, unless something has changed" {
  with_server(() => {
    staff = take_orders(stock: 100)
    meera = staff.meera
    _ = meera.post("{monday}/close", "")
    changed_after = each(0..=3)
    var pages = List<Reply>()
    for number in 0..3 {
      from = pages.last()?.text_at("next") else ""
      pages.push(meera.get("{monday}/plan?limit=1&from={from}"))
      if number == changed_after { make_change(staff, each(Change.all)) }
    }

    reply = meera.post("{monday}/commit", approval_of(pages[each(0..3)]))
    if changed_after < 3 {
      expect reply.status() == 409 and reply.text_at("error") == "stale"
    } else {
      saved = meera.get("{monday}/deliveries")
      for at, page in pages {
        expect saved.json_at("deliveries.{at}") == page.json_at("deliveries.0")
      }
    }
  })
}

test "of two commits and a write-off at the same time, only one succeeds" {
  with_server(() => {
    meera = take_orders(stock: 100).meera
    approval = close_and_review(meera, monday)
    calls = [
      ("{monday}/commit", approval),
      ("{monday}/commit", approval),
      ("/products/soap/stock", `{"units":-50}`),
    ]
    statuses =
      simulate(only: [], () => tasks.map(calls, ((path, body)) => meera.post(path, body).status()))
    expect statuses.sorted() == [200, 409, 409]
    expect books(meera, ["soap"])
      == if statuses[2] == 200 { ([50], "0.00") } else { ([9], "480.00") }
  })
}

test "whatever fails, a commit is saved whole or not at all, and a retry doesn't repeat it" {
  set_time_limit(120s)
  with_server(() => {
    meera = take_orders(stock: 100).meera
    approval = close_and_review(meera, monday)
    retrying = meera.with_header("idempotency-key", "commit-1")
    reply = simulate(() => retrying.post("{monday}/commit", approval))
    saved = books(meera, ["soap"])
    expect saved == ([9], "480.00") or (saved == ([100], "0.00") and reply.end is not :status(200))
    expect retrying.post("{monday}/commit", approval).status() == 200
    expect books(meera, ["soap"]) == ([9], "480.00")
  })
}

test "what's committed is what was shown, even after a power cut and new prices" {
  with_server(() => {
    Staffed { meera, ravi, sita } = take_orders(stock: 100)
    plan = meera.get("{monday}/plan")
    expect ravi.get("{monday}/deliveries").status() == 404
    commit(meera, monday)
    _ = meera.put("/products/soap", `{"name":"New soap","pack_size":12,"pack_price":150}`)
    _ = save_shop(meera, "bala", "north", 5, 9_000)
    power_loss()
    start([])

    expect meera.get("{monday}/deliveries").json_at("deliveries") == plan.json_at("deliveries")
    expect meera.get(monday).json_at("shelves") == plan.json_at("shelves")
    expect packs_in(ravi.get("{monday}/deliveries")) == [4, 2]
    expect packs_in(sita.get("{monday}/deliveries")) == [1]
  })
}

test "logins, uploads and withdrawals that race a commit are refused, and the commit passes" {
  with_server(() => {
    ravi = take_orders(stock: 100).ravi
    replace_meera()
    nina = log_in("nina")
    approval = close_and_review(nina, monday)
    statuses = simulate(only: [], () => tasks.map_index(4, at => match at {
      0 => try_login("meera").status()
      1 => order(ravi, monday, [("anand", "soap", 1)]).status()
      2 => nina.post("{monday}/commit", approval).status()
      else => ravi.delete("{monday}/orders/bala").status()
    }))

    expect statuses == [403, 409, 200, 409]
    expect packs_in(ravi.get("{monday}/deliveries")) == [4, 2]
  })
}

test "a van's list has its paid and free goods, and its drops in order" {
  with_server(() => {
    Staffed { meera, ravi, .. } = take_orders(stock: 100)
    tea = `{"name":"Tea","pack_size":10,"pack_price":50,"offer":{"buy":20,"free":3,"gift":"soap"}}`
    _ = meera.put("/products/tea", tea)
    _ = meera.post("/products/tea/stock", `{"units":500}`)
    _ = order(ravi, monday, [("bala", "tea", 5)])
    _ = save_shop(meera, "chand", "south", 1, 0)
    commit(meera, monday)

    expect meera.get(monday).json_at("vans") == `["van-1"]`
    expect meera.get("{monday}/vans/van-2").status() == 404
    van = meera.get("{monday}/vans/van-1")
    expect van.json_at("load.0")
      == `{"product":"soap","name":"Soap","packs":7,"free_units":13,"units":97}`
    expect van.json_at("load.1")
      == `{"product":"tea","name":"Tea","packs":5,"free_units":0,"units":50}`
    expect van.text_at("drops.0.shop") == "bala" and van.text_at("drops.1.shop") == "anand"
    expect van.json_at("drops.0.goods.0")
      == `{"product":"soap","name":"Soap","packs":0,"free_units":6,"units":6}`
    expect books(meera, ["soap"]) == ([3], "840.00")
  })
}

test "a van takes its routes by their codes, and leaves out a shop that gets nothing" {
  with_server(() => {
    meera = log_in("meera")
    ravi = hire(meera, "ravi")
    for route in ["north", "east"] {
      expect save_route(meera, route, ravi, "van-1").status() == 200
    }

    stock_up(meera, "rice", 1, 10, none, stock: 10)
    _ = meera.post("{monday}/open", "")
    for (shop, route, stop, credit_limit) in [
      ("anand", "north", 10, 10_000),
      ("bala", "north", 2, 10_000),
      ("dev", "north", 2, 10_000),
      ("chand", "east", 7, 10_000),
      ("esha", "east", 1, 0),
    ] {
      expect save_shop(meera, shop, route, stop, credit_limit).status() == 200
      expect order(meera, monday, [(shop, "rice", 1)]).status() == 200
    }

    commit(meera, monday)
    van = meera.get("{monday}/vans/van-1")
    expect rows_of(van, "load").map(row => van.int_at("{row}.packs")) == [4]
    expect rows_of(van, "drops").map(row => van.text_at("{row}.shop"))
      == ["chand", "bala", "dev", "anand"]
  })
}

test "committed evenings are listed from the latest date, a page at a time" {
  with_server(() => {
    meera = log_in("meera")
    for date in ["2027-03-05", "2027-03-01", "2027-03-03"] {
      expect meera.post("/evenings/{date}/open", "").status() == 200
      commit(meera, "/evenings/{date}")
    }

    first = meera.get("/evenings?limit=2")
    last = meera.get("/evenings?limit=2&from={first.text_at("next")}")
    expect dates_in(first) == ["2027-03-05", "2027-03-03"]
    expect dates_in(last) == ["2027-03-01"] and not last.contains("next")
    for limit in [0, 501] { expect meera.get("/evenings?limit={limit}").status() == 400 }
  })
}
