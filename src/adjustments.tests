import ./catalog { Offer, Product, Route, Rupees, Shop }
import ./cuts
import ./evening { Order, OrderLine }

// Small numbers, so that the adjusted lines compete and run out.
type Three = Int where 0 <= it < 3
type Few = Int where 1 <= it <= 6
type Some = Int where 0 <= it <= 30

data Goods { pack_size: Few, price: Few, offer: (Few, Few, Three)?, stock: Some }

// Each shop orders six packs of each product. The quantities were fixed earlier, so the stock and
// the credit may no longer cover them.
data Buyer { credit: Some, fixed_at: [Few?; 3] }
data Depot { goods: [Goods; 3], buyers: [Buyer; 3] }

// By shop and then by product.
type Quantities = [[Int; 3]; 3]

fn Depot.state(self) -> State {
  var state = State {}, lines = List<OrderLine>()
  state.routes.put("north", Route { salesperson: "ravi", van: "van-1" })
  for at, Goods { pack_size, price, offer: terms, stock } in @goods {
    offer = terms.map(((buy, free, gift)) => Offer { buy, free, gift: "p{gift}" })
    pack_price = Rupees(price)
    state.products.put("p{at}", Product { name: "P", pack_size, pack_price, offer, stock })
    lines.push(OrderLine { product: "p{at}", packs: 6 })
  }

  for at, buyer in @buyers {
    credit_limit = Rupees(buyer.credit)
    state.shops.put("s{at}", Shop { name: "S", route: "north", stop: 1, credit_limit, owes: 0 })
    state.orders.put("s{at}", Order { lines })
    for product, fixed in buyer.fixed_at {
      packs = fixed else continue
      state.adjustments.put(("s{at}", "p{product}"), Adjustment { packs, note: "Promised." })
    }
  }

  state
}

fn Depot.can_supply(self, quantities: Quantities) -> Bool {
  var units = [0; 3], spent = [0; 3]
  for shop, row in quantities {
    for product, packs in row {
      Goods { pack_size, price, offer, .. } = @goods[product]
      units[product] += packs * pack_size
      spent[shop] += packs * price
      if offer is some((buy, free, gift)) { units[gift] += packs * pack_size / buy * free }
    }
  }

  [0, 1, 2].all(at => units[at] <= @goods[at].stock and spent[at] <= @buyers[at].credit)
}

// What each adjusted line gets, and 0 for the others.
fn adjusted_packs(plan: Plan) -> Quantities {
  var quantities = [[0; 3]; 3]
  for (shop, delivery) in plan.deliveries {
    for item in delivery.items {
      if item.adjustment is not none {
        quantities[number_in(shop)][number_in(item.product)] = item.packs
      }
    }
  }

  quantities
}

fn number_in(code: Code) -> Int { code[1..].to_int() else panic("it's a letter and a number") }

fn monday() -> Date { Date.of(2027, 3, 1) else panic("that's a date") }

// Whether it fits is decided by adding up, and not by dealing again.
test "an adjustment is accepted just if it asks for no more, or fits beside what the others get" (
  depot: Depot,
) {
  date = monday()
  before = depot.state()
  promised = adjusted_packs(planning.plan(before, date))
  for shop, buyer in depot.buyers {
    for product, earlier in buyer.fixed_at {
      for packs in 0..=6 {
        var state = copy before, asked = promised
        asked[shop][product] = packs
        adjustment = AdjustmentForm { packs, note: "For a wedding." }
        got = some(
          adjusted_packs(adjust(edit state, date, "s{shop}", "p{product}", adjustment))
        ) catch _ {
          none
        }

        if packs <= (earlier else 0) {
          expect got is some(now) and now[shop][product] == min(packs, promised[shop][product])
        } else {
          expect got == if depot.can_supply(asked) { some(asked) } else { none }
        }
      }
    }
  }
}

// Replaces the shop's order, or withdraws it if it has no lines.
fn send_order(edit state: State, shop: Int, wanted: [Few?; 3]) {
  lines = [0, 1, 2].filter_map(at => OrderLine { product: "p{at}", packs: try wanted[at] })
  if lines.is_empty() { return state.orders.remove("s{shop}") }
  state.orders.put("s{shop}", Order { lines })
}

// Returns whether the adjustment was accepted.
fn try_fix(
  edit state: State,
  shop: Int,
  product: Int,
  packs: Packs,
  note: Str = "Promised.",
) -> Bool {
  var draft = copy state
  adjustment = AdjustmentForm { packs, note }
  _ = adjust(edit draft, monday(), "s{shop}", "p{product}", adjustment) catch _ { return false }
  state = draft
  true
}

// A salesperson sends a shop's order, and the manager then tries to fix one of its lines, or
// removes that line's adjustment.
data Step { shop: Three, wanted: [Few?; 3], product: Three, fix_at: Few? }

test "whatever is uploaded or withdrawn, each fixed line gets all that it was promised" (
  goods: [Goods; 3],
  credit: [Some; 3],
  steps: [Step; 12],
) {
  var depot = Depot { goods, buyers: [Buyer { credit: 0, fixed_at: [none; 3] }; 3] }
  for at, amount in credit { depot.buyers[at].credit = amount }
  var state = depot.state(), promised = [[0; 3]; 3], ordered = [[6; 3]; 3]
  for Step { shop, wanted, product, fix_at } in steps {
    send_order(edit state, shop, wanted)
    for at, packs in wanted { ordered[shop][at] = packs else 0 }

    if fix_at is some(packs) {
      var asked = promised
      asked[shop][product] = packs
      is_accepted = try_fix(edit state, shop, product, packs)
      expect is_accepted == (packs <= ordered[shop][product] and depot.can_supply(asked))
      if is_accepted { promised = asked }
    } else {
      state.adjustments.remove(("s{shop}", "p{product}"))
      promised[shop][product] = 0
    }

    for at, row in adjusted_packs(planning.plan(state, monday())) {
      expect [0, 1, 2].all(it => row[it] == min(promised[at][it], ordered[at][it]))
    }
  }
}

// Here the earlier adjustments may not fit, and those that don't mustn't block the new one.
test "once orders have changed, more is accepted just if it fits both now and with them all in full" (
  depot: Depot,
  orders: [[Few?; 3]; 3],
) {
  in_full = adjusted_packs(planning.plan(depot.state(), monday()))
  var before = depot.state()
  for shop, wanted in orders { send_order(edit before, shop, wanted) }
  now = adjusted_packs(planning.plan(before, monday()))
  for shop, wanted in orders {
    for product, ordered in wanted {
      for packs in 0..=(ordered else continue) {
        has_room = [now, in_full].all(promised => {
          var asked = promised
          asked[shop][product] = packs
          depot.can_supply(asked)
        })

        var state = copy before
        expect try_fix(edit state, shop, product, packs)
          == (packs <= (depot.buyers[shop].fixed_at[product] else 0) or has_room)
      }
    }
  }
}

// There's one pack of each product at Rs 1, and only the first shop has any credit.
fn plain_depot(credit: Int) -> State {
  goods = Goods { pack_size: 1, price: 1, offer: none, stock: 1 }
  buyer = Buyer { credit: 0, fixed_at: [none; 3] }
  var state = Depot { goods: [goods; 3], buyers: [buyer; 3] }.state()
  _ = state.shops.update("s0", shop => shop.credit_limit = Rupees(credit))
  state
}

test "a shop's adjustments all count, even if they're more than one order could hold" {
  var state = plain_depot(credit: 101)
  product = state.products.get("p0") else panic("that's a product")
  for number in 0..=101 {
    state.products.put("p{number}", product)
    state.orders.put("s0", Order { lines: [OrderLine { product: "p{number}", packs: 1 }] })
    expect try_fix(edit state, 0, number, 1) == (number < 101)
  }
}

// A line's order is sent again, and the manager may then try to fix it at one less than
// `fix_below`.
data Rework { ordered: Few, fix_below: Few?, stock: Few }

// The packs of an order are numbered from 1. When a note is written, it's put on those of them that
// it cuts, and on no others.
test "each pack that the manager cuts has the note that was written for it, or else none" (
  reworks: [Rework; 8],
) {
  raised = "The order was raised after the manager fixed this line."
  var state = plain_depot(credit: 5), fixed_at = 6, notes = Map<Int, Text>()
  for number, Rework { ordered, fix_below, stock } in reworks {
    _ = state.products.update("p0", product => product.stock = stock)
    send_order(edit state, 0, [ordered, none, none])
    if fix_below is some(first_cut) and try_fix(edit state, 0, 0, first_cut - 1, "Note {number}.") {
      fixed_at = first_cut - 1
      notes.clear()
      for pack in first_cut..=ordered { notes[pack] = "Note {number}." }
    }

    var expected = List<Text>(), given = List<Text>()
    for pack in fixed_at + 1..=ordered { expected.push(notes.get(pack) else raised) }

    Plan { shelves, deliveries } = planning.plan(state, monday())
    delivery = deliveries[0].1
    for cut in cuts.explain(delivery.items[0], delivery, shelves) {
      expect cut.packs > 0
      if cut.reason is :manager { given.grow_by(cut.packs, cut.explanation) }
    }

    expect given == expected
  }
}
