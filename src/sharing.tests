import ./drawn { Few, Goods, Some, Three }

// An order for product 0, in single units at Rs 10.
fn wants(shop: Size, packs: Packs) -> Demand {
  Demand { shop, product: 0, packs, pack_size: 1, pack_price: 10, bonus: none }
}

// The same in packs of twelve, each of which earns one unit of `gift`.
fn wants_dozens(shop: Size, packs: Packs, gift: Size) -> Demand {
  Demand { ..wants(shop, packs), pack_size: 12, bonus: Bonus { buy: 12, free: 1, gift } }
}

const ample: List<Credit> = [1_000_000, 1_000_000, 1_000_000]

fn Deal.shares(self) -> List<Int> { @lines.map(line => Int(line.packs)) }

test "scarce stock is shared equally, and small orders are filled" {
  dealt = deal([wants(0, 100), wants(1, 2), wants(2, 9)], [11], ample)
  expect dealt.shares() == [5, 2, 4] and dealt.stock == [0]
  expect dealt.lines.map(line => line.stopped_by) == [some(:stock), none, some(:stock)]
}

test "free goods come off the same shelf" {
  dealt = deal([wants_dozens(0, 2, gift: 0), wants_dozens(1, 2, gift: 0)], [51], ample)
  expect dealt.shares() == [2, 1] and dealt.stock == [12]
  expect dealt.lines[1].stopped_by == :free_goods
}

test "a gift of another product competes with the orders for it" {
  dealt = deal([wants_dozens(0, 5, gift: 1), Demand { ..wants(1, 5), product: 1 }], [600, 4], ample)
  expect dealt.shares() == [2, 2] and dealt.stock == [576, 0]
}

test "stock that one shop can't pay for goes to another" {
  dealt = deal([wants(0, 9), wants(1, 9)], [10], [29.99, 500])
  expect dealt.shares() == [2, 8] and dealt.credit == [9.99, 420]
  expect dealt.lines[0].stopped_by == :credit
}

test "credit that a scarce product leaves is spent on the rest of the order" {
  expect deal([wants(0, 9), Demand { ..wants(0, 9), product: 1 }], [1, 99], [100]).shares()
    == [1, 9]
}

test "a shorted shop gets two packs a round until it has made up its shortage" {
  demands = [Demand { ..wants(0, 20), shorted: 3 }, wants(1, 20)]
  expect deal(demands, [2], ample).shares() == [1, 1]
  expect deal(demands, [6], ample).shares() == [4, 2]
  expect deal(demands, [23], ample).shares() == [13, 10]
}

test "a fixed quantity is dealt first" {
  expect deal([wants(0, 9), Demand { ..wants(1, 8), is_fixed: true }], [9], ample).shares()
    == [1, 8]
}

fn wants_extra(shop: Size, packs: Packs, extra_packs: ExtraPacks) -> Demand {
  Demand { ..wants(shop, packs), extra_packs }
}

// Which of lines A, B and C gets each further pack, as the stock grows from nothing to this much.
fn takers(demands: [Demand], stock: Stock) -> Text {
  var letters = ""
  for less in 0..stock {
    before = deal(demands, [less], ample).shares()
    for at, packs in deal(demands, [less + 1], ample).shares() {
      if packs != before[at] { letters.push("ABC"[at]) }
    }
  }

  letters
}

test "a round ends with all of the first extra packs, and then all of the second" {
  expect takers([wants_extra(0, 6, 3), wants(1, 6), wants_extra(2, 6, 1)], 14)
    == "ABCACAA" + "ABCAC" + "BC"
}

test "extra packs come after a shorted shop's second pack, and don't use up its favor" {
  shorted = Demand { ..wants_extra(0, 20, 1), shorted: 2 }
  expect takers([shorted, wants_extra(1, 20, 1)], 14) == "ABAAB" + "ABAAB" + "ABAB"
}

fn shorted_by_one(shop: Size, packs: Packs) -> Demand {
  Demand { ..wants(shop, packs), shorted: 1 }
}

test "extra packs don't leave a shorted shop behind one that wasn't" {
  demands = [shorted_by_one(0, 10), wants_extra(1, 10, 2)]
  expect takers(demands, 12) == "ABABABABABAB"

  // The same goes when it's the gifts that run out.
  with_gifts = demands.map(demand => Demand { ..demand, bonus: Bonus { buy: 1, free: 1, gift: 1 } })
  expect deal(with_gifts, [99, 12], ample).shares() == [6, 6]
}

test "a shop keeps the extra packs that only bring it level with a shorted one" {
  shorted =
    each(Demand { ..wants(0, 20), shorted: 3 }, Demand { ..wants_extra(0, 20, 1), shorted: 1 })
  packs = 6 + shorted.extra_packs
  expect deal([shorted, wants_extra(1, 20, 2), wants(2, 20)], [2 * packs + 3], ample).shares()
    == [packs, packs, 3]
}

test "no extra pack is held for a shorted shop that ends up filled, level or out of credit" {
  (big, small) = (wants_extra(1, 20, 2), wants(2, 20))
  expect deal([shorted_by_one(0, 4), big, small], [16], ample).shares() == [4, 9, 3]
  expect deal([shorted_by_one(0, 20), big, small], [21], [40, 999, 999]).shares() == [4, 13, 4]
  expect deal([shorted_by_one(0, 20), wants_extra(1, 6, 2), small], [16], ample).shares()
    == [6, 6, 4]
}

test "extra packs count in full among shops that were all shorted" {
  demands = [Demand { ..wants(0, 20), shorted: 9 }, Demand { ..wants_extra(1, 20, 2), shorted: 1 }]
  expect deal(demands, [11], ample).shares() == [4, 7]
}

test "holding back one product's extra packs leaves another's alone" {
  others = [shorted_by_one(0, 4), wants_extra(1, 20, 2), wants(2, 20)].map(demand => Demand {
    ..demand,
    product: 1,
  })

  demands = [shorted_by_one(0, 10), others[0], wants_extra(1, 10, 2), others[1], others[2]]
  expect deal(demands, [12, 16], ample).shares() == [6, 4, 6, 9, 3]
}

// Left alone, shop 1 spends its credit on 3 of each product. Held to 2 of the first, it could buy 6
// of the second, which is cheaper.
test "credit that a held pack leaves doesn't pass a shorted shop on another product" {
  dear = [shorted_by_one(0, 10), wants_extra(1, 10, 2)]
  cheap = dear.map(demand => Demand { ..demand, product: 1, pack_price: 1 })
  expect deal([dear[0], cheap[0], dear[1], cheap[1]], [5, 9], [999, 33]).shares() == [3, 5, 2, 4]
}

// A demand for drawn goods. Unlike in an order, a shop may have several for one product.
data Ask { shop: Three, product: Three, packs: Few, shorted: Three, is_fixed: Bool }
data World { goods: [Goods; 3], credit: [Some; 3], asks: List<Ask> }

fn World.dealt(self) -> Deal {
  demands = @asks.map(Ask { shop, product, packs, shorted, is_fixed } => {
    Goods { pack_size, price, offer, .. } = @goods[product]
    bonus = offer.map(((buy, free, gift)) => Bonus { buy, free, gift })
    Demand {
      shop,
      product,
      packs,
      pack_size,
      pack_price: catalog.Rupees(price),
      bonus,
      shorted,
      is_fixed,
    }
  })

  deal(
    demands,
    @goods.map(goods => Stock(goods.stock)),
    @credit.map(credit => Credit(catalog.Rupees(credit))),
  )
}

// The model keeps no running totals. It adds everything up again for each pack.
fn World.allows(self, shares: [Int]) -> Bool {
  var units = [0; 3], spent = [0; 3]
  for at, ask in @asks {
    goods = @goods[ask.product]
    if shares[at] > ask.packs { return false }
    units[ask.product] += shares[at] * goods.pack_size
    spent[ask.shop] += shares[at] * goods.price
    if goods.offer is some((buy, free, gift)) {
      units[gift] += shares[at] * goods.pack_size / buy * free
    }
  }

  [0, 1, 2].all(n => units[n] <= @goods[n].stock and spent[n] <= @credit[n])
}

fn World.modeled(self) -> List<Int> {
  var turns = List<(Bool, Int, Bool, Int)>()
  for at, ask in @asks {
    for round in 0..ask.packs { turns.push((not ask.is_fixed, round, false, at)) }
    for round in 0..ask.shorted { turns.push((not ask.is_fixed, round, true, at)) }
  }

  var shares = List.filled(@asks.size, 0)
  for (_, _, _, at) in turns.sorted() {
    shares[at] += 1
    if not @allows(shares) { shares[at] -= 1 }
  }

  shares
}

test "the deal agrees with a plain model" (world: World) {
  expect world.dealt().shares() == world.modeled()
}
