import ./catalog { Route, Stock }
import ./evening { Order, OrderedPacks }

fn day(number: Int) -> Date {
  Date.of(2027, 3, 1)?.plus_days(number) else panic("that's a date")
}

// Three shops with ample credit, and this many packs of tea, which has no offer.
fn depot(tea: Stock) -> State {
  var state = State {}
  state.routes.put("north", Route { salesperson: "ravi", van: "van-1" })
  for code in shop_codes {
    state.shops.put(code, Shop {
      name: "A shop",
      route: "north",
      stop: 1,
      credit_limit: 9_000,
      owes: 0,
    })
  }

  state.products.put("tea", Product {
    name: "Tea",
    pack_size: 1,
    pack_price: 10,
    offer: none,
    stock: tea,
  })

  state
}

const shop_codes: List<Code> = ["anand", "bala", "chand"]

fn order_tea(edit state: State, shop: Code, packs: OrderedPacks) {
  state.orders.put(shop, Order { lines: [OrderLine { product: "tea", packs }] })
}

fn shares(made: Plan) -> List<Int> {
  made.deliveries.map(((_, delivery)) => delivery.items.sum(item => Int(item.packs)))
}

test "a plan counts a gift against the gift's shelf, and charges only for paid packs" {
  var state = depot(tea: 5)
  offer = Offer { buy: 10, free: 2, gift: "tea" }
  state.products.put("soap", Product {
    name: "Soap",
    pack_size: 6,
    pack_price: 99.50,
    offer,
    stock: 600,
  })

  state.orders.put("bala", Order { lines: [OrderLine { product: "soap", packs: 9 }] })

  made = plan(state, day(0))
  [(shop, delivery)] = made.deliveries else panic("one shop ordered")
  expect shop == "bala" and delivery.van == "van-1" and delivery.value == 398
  expect delivery.items.map(it => (it.ordered, it.packs, it.free_units)) == [(9, 4, 4)]
  expect delivery.items[0].stopped_by == :free_goods
  expect made.shelves.map((code, it) => "{code} {it.ordered} {it.paid} {it.free}")
    == ["soap 54 24 0", "tea 0 0 4"]
}

test "over many evenings, the lot favors no shop" {
  var state = depot(tea: 1), wins = [0; 3]
  for shop in shop_codes { order_tea(edit state, shop, 1) }
  for number in 0..600 {
    for at, packs in shares(plan(state, day(number))) { wins[at] += packs }
  }

  expect wins.sum() == 600 and wins.all(count => 160 <= count <= 240)
}

test "an evening without orders has an empty plan" {
  expect plan(depot(tea: 5), day(0)) == Plan { shelves: Map(), deliveries: [] }
}

// Commits an evening with this much tea, on which each shop orders this many packs, or none for 0.
// Returns the share of each that ordered.
fn run_evening(edit state: State, tea: Stock, wanted: [Int]) -> List<Int> {
  _ = state.products.update("tea", product => product.stock = tea)
  for at, packs in wanted {
    if packs > 0 { order_tea(edit state, shop_codes[at], packs) }
  }

  date = day(state.commits.size())
  made = plan(state, date)
  carry_out(edit state, date, made, Commit { at: Moment.epoch(), by: "meera" })
  shares(made)
}

test "a shorted shop makes up its shortage in its next order, and only then" {
  var state = depot(tea: 0)
  expect run_evening(edit state, 6, [2, 7]) == [2, 4]
  expect run_evening(edit state, 9, [9]) == [9]  // Bala doesn't order, and keeps its place.

  var scarce = copy state
  expect run_evening(edit scarce, 11, [9, 9]) == [4, 7]
  expect run_evening(edit state, 18, [9, 9]) == [9, 9]
  expect run_evening(edit state, 10, [9, 9]) == [5, 5]
}

test "a cut for credit earns no favor" {
  var state = depot(tea: 0)
  _ = state.shops.update("bala", shop => shop.credit_limit = 10)
  expect run_evening(edit state, 99, [9, 9]) == [9, 1]
  _ = state.shops.update("bala", shop => shop.credit_limit = 9_000)
  expect run_evening(edit state, 10, [9, 9]) == [5, 5]
}

test "a shop whose quantity the manager fixed keeps its favor" {
  var state = depot(tea: 0)
  state.adjustments.put(("bala", "tea"), Adjustment { packs: 4, note: "Kept for the counter." })
  expect run_evening(edit state, 7, [2, 7]) == [2, 4]
  expect run_evening(edit state, 11, [9, 9]) == [4, 7]
}

test "a lone pack goes to each shop in turn, however large the others' orders are" {
  var state = depot(tea: 0)
  wanted = [each(1, 500), each(1, 2), 1]
  for _ in 0..5 {
    var totals = [0; 3]
    for _ in 0..3 {
      for at, packs in run_evening(edit state, 1, wanted) { totals[at] += packs }
    }

    expect totals == [1, 1, 1]
  }
}

type Few = Int where 1 <= it <= 12

test "a shorted shop never gets less than one that wasn't, for the same order" (
  stocks: [Few; 2],
  first: [Few; 3],
  second: Few,
) {
  var state = depot(tea: 0)
  got = run_evening(edit state, stocks[0], first.map(packs => Int(packs)))
  next = run_evening(edit state, stocks[1], [second, second, second])
  for shorted in 0..3 {
    for filled in 0..3 {
      if got[shorted] < first[shorted] and got[filled] == first[filled] {
        expect next[shorted] >= next[filled]
      }
    }
  }
}
