import ./catalog { Offer, Product, Route, Rupees, Shop }
import ./evening { Order, OrderLine }

// Small numbers, so that the adjusted lines compete and run out.
type Three = Int where 0 <= it < 3
type Few = Int where 1 <= it <= 6
type Some = Int where 0 <= it <= 30

data Goods { pack_size: Few, price: Few, offer: (Few, Few, Three)?, stock: Some }

// Each shop orders six packs of each product. The quantities were fixed earlier, so the stock and
// the credit may no longer cover them.
data Buyer { credit: Some, fixed_at: [Few?; 3] }
data Depot { goods: [Goods; 3], buyers: [Buyer; 3] }

// By shop and then by product.
type Quantities = [[Int; 3]; 3]

fn Depot.state(self) -> State {
  var state = State {}, lines = List<OrderLine>()
  state.routes.put("north", Route { salesperson: "ravi", van: "van-1" })
  for at, Goods { pack_size, price, offer: terms, stock } in @goods {
    offer = terms.map(((buy, free, gift)) => Offer { buy, free, gift: "p{gift}" })
    pack_price = Rupees(price)
    state.products.put("p{at}", Product { name: "P", pack_size, pack_price, offer, stock })
    lines.push(OrderLine { product: "p{at}", packs: 6 })
  }

  for at, buyer in @buyers {
    credit_limit = Rupees(buyer.credit)
    state.shops.put("s{at}", Shop { name: "S", route: "north", stop: 1, credit_limit, owes: 0 })
    state.orders.put("s{at}", Order { lines })
    for product, fixed in buyer.fixed_at {
      packs = fixed else continue
      state.adjustments.put(("s{at}", "p{product}"), Adjustment { packs, note: "Promised." })
    }
  }

  state
}

fn Depot.can_supply(self, quantities: Quantities) -> Bool {
  var units = [0; 3], spent = [0; 3]
  for shop, row in quantities {
    for product, packs in row {
      Goods { pack_size, price, offer, .. } = @goods[product]
      units[product] += packs * pack_size
      spent[shop] += packs * price
      if offer is some((buy, free, gift)) { units[gift] += packs * pack_size / buy * free }
    }
  }

  [0, 1, 2].all(at => units[at] <= @goods[at].stock and spent[at] <= @buyers[at].credit)
}

// What each adjusted line gets, and 0 for the others.
fn adjusted_packs(plan: Plan) -> Quantities {
  var quantities = [[0; 3]; 3]
  for shop, (_, delivery) in plan.deliveries {
    for product, item in delivery.items {
      if item.adjustment is not none { quantities[shop][product] = item.packs }
    }
  }

  quantities
}

// Whether it fits is decided by adding up, and not by dealing again.
test "an adjustment is accepted just if it asks for no more, or fits beside what the others get" (
  depot: Depot,
) {
  date = Date.of(2027, 3, 1) else panic("that's a date")
  before = depot.state()
  promised = adjusted_packs(planning.plan(before, date))
  for shop, buyer in depot.buyers {
    for product, earlier in buyer.fixed_at {
      for packs in 0..=6 {
        var state = copy before, asked = promised
        asked[shop][product] = packs
        adjustment = Adjustment { packs, note: "For a wedding." }
        got = some(
          adjusted_packs(adjust(edit state, date, "s{shop}", "p{product}", adjustment))
        ) catch _ {
          none
        }

        if packs <= (earlier else 0) {
          expect got is some(now) and now[shop][product] == min(packs, promised[shop][product])
        } else {
          expect got == if depot.can_supply(asked) { some(asked) } else { none }
        }
      }
    }
  }
}
