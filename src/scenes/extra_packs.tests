// The extra packs that a big shop gets in each round.
import tasks
import server/scenarios { TestClient, power_loss, start }
import /src/main { with_server }
import ./steps {
  Line, Staffed, adjust, all_back, close_and_review, commit, monday, open_with_oil, order, packs_in,
  planned, review, rows_of, run_evening, save_shop, set_up_depot, take_orders,
}

with scenarios

fn extra_packs_seen_by(client: TestClient) -> List<Int> {
  listed = client.get("/shops")
  rows_of(listed, "shops").map(row => listed.int_at("{row}.extra_packs"))
}

const ten_each: List<Line> = [("anand", "oil", 10), ("bala", "oil", 10)]

// There's this much oil, and Anand has 2 extra packs. On Monday he and Bala each order 10.
fn order_scarce_oil(stock: Int) -> TestClient {
  meera = open_with_oil(stock)
  expect save_shop(meera, "anand", extra_packs: "2").status() == 200
  expect order(meera, monday, ten_each).status() == 200
  meera
}

test "a shop's extra packs are shown with its limit, and are 0 whenever they're left out" {
  with_server(() => {
    Staffed { meera, ravi, .. } = set_up_depot(0)
    expect save_shop(meera, "anand", extra_packs: "2").int_at("extra_packs") == 2
    expect save_shop(meera, "dev", extra_packs: "9").int_at("extra_packs") == 9
    for entry in ["payments", "charges"] {
      expect meera.post("/shops/anand/{entry}", `{"amount":5}`).int_at("extra_packs") == 2
    }

    expect extra_packs_seen_by(ravi) == [2, 0, 9]
    expect save_shop(meera, "anand", "north", 2, 10_000).int_at("extra_packs") == 0
    expect save_shop(meera, "dev", extra_packs: "0").int_at("extra_packs") == 0
    expect extra_packs_seen_by(meera) == [0, 0, 0, 0]
  })
}

test "a wrong number of extra packs saves nothing, and the reply names the field" {
  with_server(() => {
    meera = take_orders(stock: 100).meera
    (approval, shops) = (close_and_review(meera, monday), meera.get("/shops").body)
    for shop in ["anand", "dev"] {
      for number in ["-1", "10", "1.5", "true", "null", `"2"`, "99999999999999999999"] {
        reply = save_shop(meera, shop, credit_limit: 7, extra_packs: number)
        expect reply.status() == 400 and reply.text_at("field") == "extra_packs"
      }
    }

    expect review(meera, monday) == approval and meera.get("/shops").body == shops
  })
}

test "a shop with 2 extra packs gets three for another's one" {
  with_server(() => {
    (stock, anand, bala) = each((12, 9, 3), (7, 5, 2), (2, 1, 1))
    expect planned(order_scarce_oil(stock))
      == [anand, bala].map(packs => "{packs}, cut {10 - packs} stock")
  })
}

test "every shop's first extra pack is dealt before any second one" {
  with_server(() => {
    (stock, shares) = each((7, [4, 1, 2]), (5, [2, 1, 2]))
    meera = order_scarce_oil(stock)
    expect save_shop(meera, "anand", extra_packs: "3").status() == 200
    expect save_shop(meera, "chand", extra_packs: "1").status() == 200
    expect order(meera, monday, [("chand", "oil", 10)]).status() == 200
    expect packs_in(meera.get("{monday}/plan")) == shares
  })
}

test "extra packs stop at the order" {
  with_server(() => {
    meera = order_scarce_oil(12)
    expect order(meera, monday, [("anand", "oil", 4)]).status() == 200
    expect planned(meera) == ["4", "8, cut 2 stock"]
  })
}

test "extra packs stop at the credit limit" {
  with_server(() => {
    meera = order_scarce_oil(9)
    expect save_shop(meera, "anand", credit_limit: 20, extra_packs: "2").status() == 200
    expect planned(meera) == ["2, cut 8 credit", "7, cut 3 stock"]
  })
}

test "an extra pack brings its free goods, and is cut without them" {
  with_server(() => {
    (stock, anand, left, reason) = each((106, 6, 2, "stock"), (103, 5, 12, "free_goods"))
    meera = set_up_depot(stock).meera
    expect save_shop(meera, "anand", extra_packs: "2").status() == 200
    _ = meera.post("{monday}/open", "")
    expect order(meera, monday, [("anand", "soap", 10), ("bala", "soap", 10)]).status() == 200

    expect planned(meera) == ["{anand}, cut {10 - anand} {reason}", "2, cut 8 {reason}"]
    plan = meera.get("{monday}/plan")
    expect [0, 1].map(at => plan.int_at("deliveries.{at}.items.0.free.units")) == [anand, 2]
    expect plan.int_at("shelves.0.left") == left
  })
}

test "extra packs come out of what an adjusted line leaves" {
  with_server(() => {
    meera = order_scarce_oil(11)
    expect order(meera, monday, [("chand", "oil", 10)]).status() == 200
    expect adjust(meera, "chand", 3, "oil").status() == 200
    expect packs_in(meera.get("{monday}/plan")) == [6, 2, 3]
  })
}

test "an adjusted line gets no extra packs" {
  with_server(() => {
    meera = order_scarce_oil(12)
    for shop in ["anand", "bala"] { expect adjust(meera, shop, 6, "oil").status() == 200 }
    expect meera.post("/products/oil/stock", `{"units":-6}`).status() == 200
    expect packs_in(meera.get("{monday}/plan")) == [3, 3]
  })
}

test "the extra packs that apply are those at the commit, and a later change leaves it alone" {
  with_server(() => {
    meera = order_scarce_oil(8)
    expect save_shop(meera, "anand", extra_packs: "0").status() == 200
    earlier = close_and_review(meera, monday)
    expect packs_in(meera.get("{monday}/plan")) == [4, 4]

    expect save_shop(meera, "anand", extra_packs: "2").status() == 200
    expect meera.post("{monday}/commit", earlier).text_at("error") == "stale"
    expect packs_in(meera.get("{monday}/plan")) == [6, 2]
    commit(meera, monday)
    parts = ["", "/deliveries", "/vans/van-1"]
    committed = parts.map(part => meera.get("{monday}{part}").body)

    expect meera.post("/shops/anand/payments", `{"amount":10}`).status() == 200
    expect meera.put("{monday}/returns/anand", all_back("refused")).status() == 200
    power_loss()
    start([])
    expect extra_packs_seen_by(meera) == [2, 0, 0]

    expect save_shop(meera, "anand", "north", 2, 10_000).int_at("extra_packs") == 0
    expect packs_in(meera.get("{monday}/deliveries")) == [6, 2]
    expect parts.map(part => meera.get("{monday}{part}").body) == committed
  })
}

test "a commit that races a change of extra packs is of the plan that was shown, or is refused" {
  with_server(() => {
    meera = order_scarce_oil(8)
    approval = close_and_review(meera, monday)
    statuses = simulate(only: [], () => tasks.map([true, false], commits => {
      if commits { return meera.post("{monday}/commit", approval).status() }
      save_shop(meera, "anand", extra_packs: "0").status()
    }))

    expect statuses == [200, 200] or statuses == [409, 200]
    (part, shares) = if statuses[0] == 200 { ("deliveries", [6, 2]) } else { ("plan", [4, 4]) }
    expect packs_in(meera.get("{monday}/{part}")) == shares
    expect extra_packs_seen_by(meera) == [0, 0, 0]
  })
}

// This is rule 5 of NOTES.md. Without it, Anand would get 8 on the second evening, and Bala 4.
test "extra packs don't take a shop past one that was shorted, unless it was shorted too" {
  with_server(() => {
    meera = open_with_oil(0)
    expect save_shop(meera, "anand", extra_packs: "2").status() == 200
    expect run_evening(meera, oil: 0, [("bala", "oil", 1)]) == [0]
    expect run_evening(meera, oil: 12, ten_each) == [6, 6]
    expect run_evening(meera, oil: 12, ten_each) == [8, 4]
  })
}
