// How long a shop that was shorted is favored. returns.tests has what a return does to that.
import server/scenarios { TestClient, power_loss, start }
import /src/main { with_server }
import ./steps {
  commit, monday, open_with_oil, order, packs_in, run_evening, save_shop, set_up_depot, six_each,
  tuesday,
}

with scenarios

// Anand gets none of these packs of oil, and orders only tea the next time.
fn short_anand(packs: Int) -> TestClient {
  meera = open_with_oil(0)
  expect run_evening(meera, oil: 0, [("anand", "oil", packs)]) == [0]
  expect run_evening(meera, oil: 0, [("anand", "tea", 1)]) == [1]
  meera
}

// The proofs begin at the stored shop, so they'd hold even if a route wiped its last evening.
test "a shorted shop keeps its favor when it's edited, pays and is charged, and after a restart" {
  with_server(() => {
    meera = set_up_depot(13 * 4).meera
    _ = meera.post("{monday}/open", "")
    _ = order(meera, monday, [("anand", "soap", 1), ("bala", "soap", 6)])
    commit(meera, monday)

    expect save_shop(meera, "bala", "south", 9, 20_000).status() == 200
    for entry in ["payments", "charges"] {
      expect meera.post("/shops/bala/{entry}", `{"amount":50}`).status() == 200
    }

    power_loss()
    start([])
    _ = meera.post("/products/soap/stock", `{"units":117}`)
    _ = meera.post("{tuesday}/open", "")
    _ = order(meera, tuesday, [("anand", "soap", 9), ("bala", "soap", 9)])
    expect packs_in(meera.get("{tuesday}/plan")) == [3, 6]
  })
}

test "a shortage outlasts an order without its product, an edit of the shop and a restart" {
  with_server(() => {
    meera = short_anand(4)
    expect save_shop(meera, "anand", "south", 9, 20_000).status() == 200
    power_loss()
    start([])
    expect run_evening(meera, oil: 6, six_each) == [4, 2]
  })
}

test "a line that's filled ends an older shortage for good" {
  with_server(() => {
    meera = short_anand(4)
    expect run_evening(meera, oil: 1, [("anand", "oil", 1)]) == [1]
    expect run_evening(meera, oil: 0, [("anand", "tea", 1)]) == [1]
    expect run_evening(meera, oil: 6, six_each) == [3, 3]
  })
}

test "a run of orders that got none goes on past an order without the product" {
  with_server(() => {
    meera = short_anand(1)
    expect run_evening(meera, oil: 0, [("anand", "oil", 1), ("bala", "oil", 5)]) == [0, 0]
    expect run_evening(meera, oil: 1, [("anand", "oil", 1), ("bala", "oil", 1)]) == [1, 0]
  })
}

test "a line that's stopped by credit ends an older shortage" {
  with_server(() => {
    meera = short_anand(4)
    _ = save_shop(meera, "anand", "north", 2, 0)
    expect run_evening(meera, oil: 6, [("anand", "oil", 4)]) == [0]
    expect meera.get("/evenings/2027-03-03/deliveries")
        .text_at("deliveries.0.items.0.cuts.0.reason")
      == "credit"
    _ = save_shop(meera, "anand", "north", 2, 10_000)
    expect run_evening(meera, oil: 0, six_each) == [3, 3]
  })
}

test "a line that's replaced or withdrawn before the commit leaves the shortage as it was" {
  with_server(() => {
    meera = short_anand(4)
    expect run_evening(meera, oil: 6, [("anand", "oil", 4), ("anand", "tea", 1)]) == [1]

    evening = "/evenings/2027-03-04"
    _ = meera.post("{evening}/open", "")
    _ = order(meera, evening, [("anand", "oil", 4)])
    expect meera.get("{evening}/plan").int_at("deliveries.0.items.0.packs") == 4
    expect meera.delete("{evening}/orders/anand").status() == 204
    commit(meera, evening)

    expect run_evening(meera, oil: 0, six_each) == [4, 2]
  })
}
