import ./catalog { Rupees }
import ./cuts
import ./drawn {
  Buyer, Depot, Few, FewOrZero, Goods, Some, Three, Wish, dozen, monday, product_codes, shop_codes,
}
import ./evening { Order }

// Each shop orders a dozen packs of each product. The quantities were fixed earlier, so the stock
// and the credit may no longer cover them. They're by shop and then by product.
data Adjusted { goods: [Goods; 3], credit: [Some; 3], fixed_at: [[Few?; 3]; 3] = [[none; 3]; 3] }

type Quantities = [[Int; 3]; 3]

fn Adjusted.state(self) -> State {
  var buyers = [Buyer { credit: none, wishes: [none; 3] }; 3]
  for shop, row in @fixed_at {
    buyers[shop].credit = @credit[shop]
    for product, fixed_at in row {
      buyers[shop].wishes[product] = Wish { packs: dozen, fixed_at }
    }
  }

  Depot { goods: @goods, buyers }.state()
}

fn Adjusted.can_supply(self, quantities: Quantities) -> Bool {
  var units = [0; 3], spent = [0; 3]
  for shop, row in quantities {
    for product, packs in row {
      Goods { pack_size, price, offer, .. } = @goods[product]
      units[product] += packs * pack_size
      spent[shop] += packs * price
      if offer is some((buy, free, gift)) { units[gift] += packs * pack_size / buy * free }
    }
  }

  [0, 1, 2].all(at => units[at] <= @goods[at].stock and spent[at] <= @credit[at])
}

// What each adjusted line gets, and 0 for the others.
fn adjusted_packs(plan: Plan) -> Quantities {
  var quantities = [[0; 3]; 3]
  for shop in 0..3 {
    for product in 0..3 {
      item = drawn.item_in(plan, shop, product) else continue
      if item.adjustment is not none { quantities[shop][product] = item.packs }
    }
  }

  quantities
}

// Whether it fits is decided by adding up, and not by dealing again.
test "an adjustment is accepted just if it asks for no more, or fits beside what the others get" (
  depot: Adjusted,
) {
  date = monday()
  before = depot.state()
  promised = adjusted_packs(planning.plan(before, date))
  for shop, row in depot.fixed_at {
    for product, earlier in row {
      for packs in 0..=dozen {
        var state = copy before, asked = promised
        asked[shop][product] = packs
        adjustment = AdjustmentForm { packs, note: "For a wedding." }
        got = some(
          adjusted_packs(
            adjust(edit state, date, shop_codes[shop], product_codes[product], adjustment)
          )
        ) catch _ {
          none
        }

        if packs <= (earlier else 0) {
          expect got is some(now) and now[shop][product] == min(packs, promised[shop][product])
        } else {
          expect got == if depot.can_supply(asked) { some(asked) } else { none }
        }
      }
    }
  }
}

// Replaces the shop's order, or withdraws it if it has no lines.
fn send_order(edit state: State, shop: Int, wanted: [Few?; 3]) {
  lines =
    [0, 1, 2].filter_map(at => OrderLine { product: product_codes[at], packs: try wanted[at] })
  if lines.is_empty() { return state.orders.remove(shop_codes[shop]) }
  state.orders.put(shop_codes[shop], Order { lines })
}

// Returns whether the adjustment was accepted.
fn try_fix(
  edit state: State,
  shop: Code,
  product: Code,
  packs: Packs,
  note: Str = "Promised.",
) -> Bool {
  var draft = copy state
  adjustment = AdjustmentForm { packs, note }
  _ = adjust(edit draft, monday(), shop, product, adjustment) catch _ { return false }
  state = draft
  true
}

// A salesperson sends a shop's order, and the manager then tries to fix one of its lines, or
// removes that line's adjustment.
data Step { shop: Three, wanted: [Few?; 3], product: Three, fix_at: Few? }

test "whatever is uploaded or withdrawn, each fixed line gets all that it was promised" (
  goods: [Goods; 3],
  credit: [Some; 3],
  steps: [Step; 12],
) {
  depot = Adjusted { goods, credit }
  var state = depot.state(), promised = [[0; 3]; 3], ordered = [[dozen; 3]; 3]
  for Step { shop, wanted, product, fix_at } in steps {
    send_order(edit state, shop, wanted)
    for at, packs in wanted { ordered[shop][at] = packs else 0 }

    if fix_at is some(packs) {
      var asked = promised
      asked[shop][product] = packs
      is_accepted = try_fix(edit state, shop_codes[shop], product_codes[product], packs)
      expect is_accepted == (packs <= ordered[shop][product] and depot.can_supply(asked))
      if is_accepted { promised = asked }
    } else {
      state.adjustments.remove((shop_codes[shop], product_codes[product]))
      promised[shop][product] = 0
    }

    for at, row in adjusted_packs(planning.plan(state, monday())) {
      expect [0, 1, 2].all(it => row[it] == min(promised[at][it], ordered[at][it]))
    }
  }
}

fn try_every_fix(depot: Adjusted, orders: [[Few?; 3]; 3]) {
  in_full = adjusted_packs(planning.plan(depot.state(), monday()))
  var before = depot.state()
  for shop, wanted in orders { send_order(edit before, shop, wanted) }
  now = adjusted_packs(planning.plan(before, monday()))
  for shop, wanted in orders {
    for product, ordered in wanted {
      for packs in 0..=(ordered else continue) {
        has_room = [now, in_full].all(promised => {
          var asked = promised
          asked[shop][product] = packs
          depot.can_supply(asked)
        })

        var state = copy before
        expect try_fix(edit state, shop_codes[shop], product_codes[product], packs)
          == (packs <= (depot.fixed_at[shop][product] else 0) or has_room)
      }
    }
  }
}

// Here the earlier adjustments may not fit, and those that don't mustn't block the new one. Few
// depots have room in full but none now, so each run tries several.
test "once orders have changed, more is accepted just if it fits both now and with them all in full" (
  evenings: [(Adjusted, [[Few?; 3]; 3]); 4],
) {
  for (depot, orders) in evenings { try_every_fix(depot, orders) }
}

// In full, the first shop's credit runs out on one product, and leaves the other two free.
test "more is refused if it fits in full, but takes another's pack as the orders stand" {
  (first, second) = each((0, 1), (1, 0))
  product = each(0..3)
  goods = Goods { pack_size: 1, price: 1, offer: none, stock: 1 }
  var depot = Adjusted { goods: [goods; 3], credit: [1; 3] }, wanted: [Few?; 3] = [none; 3]
  depot.fixed_at[first] = [1, 1, 1]
  wanted[product] = 1

  var state = depot.state()
  send_order(edit state, first, wanted)
  expect not try_fix(edit state, shop_codes[second], product_codes[product], 1)
}

// There's one pack of each product at Rs 1, and only Anand has any credit.
fn plain_depot(credit: Int) -> State {
  goods = Goods { pack_size: 1, price: 1, offer: none, stock: 1 }
  var state = Adjusted { goods: [goods; 3], credit: [0; 3] }.state()
  _ = state.shops.update("anand", shop => shop.credit_limit = Rupees(credit))
  state
}

test "a shop's adjustments all count, even if they're more than one order could hold" {
  var state = plain_depot(credit: 101)
  product = state.products.get("oil") else panic("that's a product")
  for number in 0..=101 {
    state.products.put("p{number}", product)
    state.orders.put("anand", Order { lines: [OrderLine { product: "p{number}", packs: 1 }] })
    expect try_fix(edit state, "anand", "p{number}", 1) == (number < 101)
  }
}

// A line's order is sent again, and the manager may then try to fix it.
data Rework { ordered: Few, fix_at: FewOrZero?, stock: Few }

// The packs of an order are numbered from 1. When a note is written, it's put on those of them that
// it cuts, and on no others.
test "each pack that the manager cuts has the note that was written for it, or else none" (
  reworks: [Rework; 8],
) {
  raised = "The order was raised after the manager fixed this line."
  var state = plain_depot(credit: 5), fixed_at = dozen, notes = Map<Int, Text>()
  for number, Rework { ordered, fix_at, stock } in reworks {
    _ = state.products.update("oil", product => product.stock = stock)
    send_order(edit state, 0, [ordered, none, none])
    if fix_at is some(packs) and try_fix(edit state, "anand", "oil", packs, "Note {number}.") {
      fixed_at = packs
      notes.clear()
      for pack in packs + 1..=ordered { notes[pack] = "Note {number}." }
    }

    var expected = List<Text>(), given = List<Text>()
    for pack in fixed_at + 1..=ordered { expected.push(notes.get(pack) else raised) }

    Plan { shelves, deliveries } = planning.plan(state, monday())
    delivery = deliveries[0].1
    for cut in cuts.explain(delivery.items[0], delivery, shelves) {
      expect cut.packs > 0
      if cut.reason is :manager { given.grow_by(cut.packs, cut.explanation) }
    }

    expect given == expected
  }
}
