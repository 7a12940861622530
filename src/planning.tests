import ./catalog { Route, Stock }
import ./evening { Order, OrderedPacks }

fn day(number: Int) -> Date {
  Date.of(2027, 3, 1)?.plus_days(number) else panic("that's a date")
}

// Three shops with ample credit, and this many packs of tea, which has no offer.
fn depot(tea: Stock) -> State {
  var state = State {}
  state.routes.put("north", Route { salesperson: "ravi", van: "van-1" })
  for code in shop_codes {
    state.shops.put(code, Shop {
      name: "A shop",
      route: "north",
      stop: 1,
      credit_limit: 9_000,
      owes: 0,
    })
  }

  state.products.put("tea", Product {
    name: "Tea",
    pack_size: 1,
    pack_price: 10,
    offer: none,
    stock: tea,
  })

  state
}

const shop_codes: List<Code> = ["anand", "bala", "chand"]

fn order_tea(edit state: State, shop: Code, packs: OrderedPacks) {
  state.orders.put(shop, Order { lines: [OrderLine { product: "tea", packs }] })
}

fn shares(made: Plan) -> List<Int> {
  made.deliveries.map(((_, delivery)) => delivery.items.sum(item => Int(item.packs)))
}

test "a plan counts a gift against the gift's shelf, and charges only for paid packs" {
  var state = depot(tea: 5)
  offer = Offer { buy: 10, free: 2, gift: "tea" }
  state.products.put("soap", Product {
    name: "Soap",
    pack_size: 6,
    pack_price: 99.50,
    offer,
    stock: 600,
  })

  state.orders.put("bala", Order { lines: [OrderLine { product: "soap", packs: 9 }] })

  made = plan(state, day(0))
  [(shop, delivery)] = made.deliveries else panic("one shop ordered")
  expect shop == "bala" and delivery.van == "van-1" and delivery.value == 398
  expect delivery.items.map(it => (it.ordered, it.packs, it.free_units)) == [(9, 4, 4)]
  expect delivery.items[0].stopped_by == :free_goods
  expect made.shelves.map((code, it) => "{code} {it.ordered} {it.paid} {it.free}")
    == ["soap 54 24 0", "tea 0 0 4"]
}

test "over many evenings, the lot favors no shop" {
  var state = depot(tea: 1), wins = [0; 3]
  for shop in shop_codes { order_tea(edit state, shop, 1) }
  for number in 0..600 {
    for at, packs in shares(plan(state, day(number))) { wins[at] += packs }
  }

  expect wins.sum() == 600 and wins.all(count => 160 <= count <= 240)
}

test "an evening without orders has an empty plan" {
  expect plan(depot(tea: 5), day(0)) == Plan { shelves: Map(), deliveries: [] }
}
