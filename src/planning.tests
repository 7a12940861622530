import random
import ./catalog { ExtraPacks, Route, Stock }
import ./committing
import ./drawn { Buyer, Depot, Few, Goods, Wish, dozen, monday, product_codes, shop_codes }
import ./evening { Commit, Order, OrderedPacks }
import ./sharing { Obstacle }

fn day(number: Int) -> Date { monday().plus_days(number) else panic("that's a date") }

// Three shops with ample credit, and this many packs of tea, which has no offer.
fn tea_depot(tea: Stock) -> State {
  var state = State {}
  state.routes.put("north", Route { salesperson: "ravi", van: "van-1" })
  for code in shop_codes {
    state.shops.put(code, Shop {
      name: "A shop",
      route: "north",
      stop: 1,
      credit_limit: 9_000,
      owes: 0,
    })
  }

  state.products.put("tea", Product {
    name: "Tea",
    pack_size: 1,
    pack_price: 10,
    offer: none,
    stock: tea,
  })

  state
}

fn order_tea(edit state: State, shop: Code, packs: OrderedPacks) {
  state.orders.put(shop, Order { lines: [OrderLine { product: "tea", packs }] })
}

fn shares(made: Plan) -> List<Int> {
  made.deliveries.map(((_, delivery)) => delivery.items.sum(item => Int(item.packs)))
}

test "a plan counts a gift against the gift's shelf, and charges only for paid packs" {
  var state = tea_depot(5)
  offer = Offer { buy: 10, free: 2, gift: "tea" }
  state.products.put("soap", Product {
    name: "Soap",
    pack_size: 6,
    pack_price: 99.50,
    offer,
    stock: 600,
  })

  state.orders.put("bala", Order { lines: [OrderLine { product: "soap", packs: 9 }] })

  made = plan(state, day(0))
  [(shop, delivery)] = made.deliveries else panic("one shop ordered")
  expect shop == "bala" and delivery.van == "van-1" and delivery.value == 398
  expect delivery.items.map(it => (it.ordered, it.packs, it.free_units)) == [(9, 4, 4)]
  expect delivery.items[0].stopped_by == :free_goods
  expect made.shelves.map((code, it) => "{code} {it.ordered} {it.paid} {it.free}")
    == ["soap 54 24 0", "tea 0 0 4"]
}

test "over many evenings, the lot favors no shop" {
  var state = tea_depot(1), wins = [0; 3]
  for shop in shop_codes { order_tea(edit state, shop, 1) }
  for number in 0..600 {
    for at, packs in shares(plan(state, day(number))) { wins[at] += packs }
  }

  expect wins.sum() == 600 and wins.all(count => 160 <= count <= 240)
}

test "an evening without orders has an empty plan" {
  expect plan(tea_depot(5), day(0)) == Plan { shelves: Map(), deliveries: [] }
}

// Commits an evening with this much tea, on which each shop orders this many packs, or none for 0.
// Returns the share of each that ordered.
fn run_evening(edit state: State, tea: Stock, wanted: [Int]) -> List<Int> {
  _ = state.products.update("tea", product => product.stock = tea)
  for at, packs in wanted {
    if packs > 0 { order_tea(edit state, shop_codes[at], packs) }
  }

  date = day(state.commits.size())
  made = plan(state, date)
  _ = committing.commit(edit state, date, Commit { at: Moment.epoch(), by: "meera" })
  shares(made)
}

test "a shorted shop makes up its shortage in its next order, and only then" {
  var state = tea_depot(0)
  expect run_evening(edit state, 6, [2, 7]) == [2, 4]
  expect run_evening(edit state, 9, [9]) == [9]  // Bala doesn't order, and keeps its place.

  var scarce = copy state
  expect run_evening(edit scarce, 11, [9, 9]) == [4, 7]
  expect run_evening(edit state, 18, [9, 9]) == [9, 9]
  expect run_evening(edit state, 10, [9, 9]) == [5, 5]
}

test "a cut for credit earns no favor" {
  var state = tea_depot(0)
  _ = state.shops.update("bala", shop => shop.credit_limit = 10)
  expect run_evening(edit state, 99, [9, 9]) == [9, 1]
  _ = state.shops.update("bala", shop => shop.credit_limit = 9_000)
  expect run_evening(edit state, 10, [9, 9]) == [5, 5]
}

test "a shop whose quantity the manager fixed keeps its favor" {
  var state = tea_depot(0)
  state.adjustments.put(("bala", "tea"), Adjustment { packs: 4, note: "Kept for the counter." })
  expect run_evening(edit state, 7, [2, 7]) == [2, 4]
  expect run_evening(edit state, 11, [9, 9]) == [4, 7]
}

test "the manager can put a shop ahead of one that was shorted" {
  var state = tea_depot(0)
  expect run_evening(edit state, 3, [1, 4]) == [1, 2]

  var left_alone = copy state
  expect run_evening(edit left_alone, 5, [4, 4]) == [2, 3]
  state.adjustments.put(("anand", "tea"), Adjustment { packs: 4, note: "For a wedding." })
  expect run_evening(edit state, 5, [4, 4]) == [4, 1]
}

test "a lone pack goes to each shop in turn, however large the others' orders are" {
  var state = tea_depot(0)
  wanted = [each(1, 500), each(1, 2), 1]
  for _ in 0..5 {
    var totals = [0; 3]
    for _ in 0..3 {
      for at, packs in run_evening(edit state, 1, wanted) { totals[at] += packs }
    }

    expect totals == [1, 1, 1]
  }
}

test "a shorted shop never gets less than one that wasn't, for the same order" (
  stocks: [Few; 2],
  first: [Few; 3],
  second: Few,
) {
  var state = tea_depot(0)
  got = run_evening(edit state, stocks[0], first.map(packs => Int(packs)))
  next = run_evening(edit state, stocks[1], [second, second, second])
  for shorted in 0..3 {
    for filled in 0..3 {
      if got[shorted] < first[shorted] and got[filled] == first[filled] {
        expect next[shorted] >= next[filled]
      }
    }
  }
}

// One of a run of evenings, between which the prices and the offers may change. On many, no shop
// has extra packs.
pub data Night { depot: Depot, extras: [ExtraPacks; 3]? }

fn Night.extra_packs(self, shop: Int) -> ExtraPacks { (@extras else return 0)[shop] }
pub fn Night.wish(self, shop: Int, product: Int) -> Wish? { @depot.buyers[shop].wishes[product] }

// A product's pack size can't change, so a run draws those once for all of its nights.
pub fn Night.in_packs_of(take self, sizes: [Few]) -> Night {
  for at, size in sizes { @depot.goods[at].pack_size = size }
  self
}

// A date is only a name, so these aren't in the order of the commits.
pub fn date_of_night(number: Int) -> Date { day(number * 3 % 7) }

// Commits the night's orders, and returns the plan that was shown for them, which is what's saved.
pub fn run_night(edit state: State, night: Night) -> Plan {
  date = date_of_night(state.commits.size())
  night.depot.close_evening(edit state, date)
  for at, code in shop_codes {
    _ = state.shops.update(code, shop => shop.extra_packs = night.extra_packs(at))
  }

  (before, shown) = (copy state, plan(state, date))
  _ = committing.commit(edit state, date, Commit { at: Moment.epoch(), by: "meera" })
  expect audit.check_commit(before, state, date) succeeds
  expect state.deliveries.all().under(date).map(row => (row.key().1, row.value()))
    == shown.deliveries
  expect state.shelves.get(date) == shown.shelves
  shown
}

// The model follows README.md and NOTES.md. It remembers shortages by itself, and adds everything
// up again for each pack. Both tables are by shop and then by product.
pub data Model {
  packs_short: [[Int; 3]; 3] = [[0; 3]; 3],
  empty_orders: [[Int; 3]; 3] = [[0; 3]; 3],
}

pub data Share { packs: Int = 0, stopped_by: Obstacle? = none }

// Why these shares can't be given, if this shop's were the last to grow. The model doesn't tell a
// lack of free goods from a lack of stock.
fn obstacle(shares: [[Share; 3]; 3], shop: Int, night: Night) -> Obstacle? {
  var units = [0; 3], spent = 0
  for buyer, row in shares {
    for at, share in row {
      Goods { pack_size, price, offer, .. } = night.depot.goods[at]
      units[at] += share.packs * pack_size
      if buyer == shop { spent += share.packs * price }
      if offer is some((buy, given, gift)) { units[gift] += share.packs * pack_size / buy * given }
    }
  }

  if spent > night.depot.buyers[shop].may_spend() { return :credit }
  if [0, 1, 2].all(at => units[at] <= night.depot.goods[at].stock) { return none }
  :stock
}

fn Wish.wanted(self) -> Int { min(Int(@packs), @fixed_at else dozen) }

// The lines for this product that rule 5 of NOTES.md says no unshorted shop may pass.
fn Model.owed(self, shares: [[Share; 3]; 3], product: Int, night: Night) -> List<Share> {
  [0, 1, 2].filter_map(shop => {
    (wish, share) = (try night.wish(shop, product), shares[shop][product])
    is_owed = share.packs < wish.wanted() and share.stopped_by != :credit
    if @packs_short[shop][product] > 0 and is_owed { share } else { none }
  })
}

fn Model.breaks_favor(self, shares: [[Share; 3]; 3], product: Int, night: Night) -> Bool {
  [0, 1, 2].any(shop => {
    @packs_short[shop][product] == 0
      and night.wish(shop, product)?.fixed_at is none
      and @owed(shares, product, night).any(owed => owed.packs < shares[shop][product].packs)
  })
}

fn Model.deal(self, date: Date, night: Night, guarded: [Int]) -> [[Share; 3]; 3] {
  // A round's step 0 is for everyone, step 1 is for the shorted, and the rest are the extra packs.
  var turns = List<((Bool, Int, Int), (Int, Int, u64), Int, Int)>()
  for shop, buyer in night.depot.buyers {
    for product, wish in buyer.wishes {
      Wish { packs, fixed_at } = wish else continue
      short = @packs_short[shop][product]
      lot = draw_lot(date, shop_codes[shop], product_codes[product])
      rank = (-@empty_orders[shop][product], -short, lot)
      extra_packs = if fixed_at is none { night.extra_packs(shop) } else { 0 }
      for round in 0..packs {
        for step in 0..2 + extra_packs {
          if step != 1 or round < short {
            turns.push(((fixed_at is none, round, step), rank, shop, product))
          }
        }
      }
    }
  }

  var shares = [[Share {}; 3]; 3]
  for ((_, _, step), _, shop, product) in turns.sorted() {
    Share { packs, stopped_by } = shares[shop][product]
    if stopped_by is not none or packs == night.wish(shop, product)?.wanted() { continue }
    gives_way = step >= 2 and guarded.has(product) and @packs_short[shop][product] == 0
    if gives_way
        and @owed(shares, product, night)
          .any(owed => owed.stopped_by is none and owed.packs <= packs) {
      continue
    }

    shares[shop][product].packs += 1
    if obstacle(shares, shop, night) is some(found) {
      shares[shop][product] = Share { packs, stopped_by: found }
    }
  }

  shares
}

pub fn Model.run_night(edit self, date: Date, night: Night) -> [[Share; 3]; 3] {
  products = [0, 1, 2]
  plain = @deal(date, night, guarded: [])
  broken = products.filter(product => @breaks_favor(plain, product, night))
  var shares = @deal(date, night, guarded: broken)
  if products.any(product => @breaks_favor(shares, product, night)) {
    shares = @deal(date, night, guarded: products)
  }

  for shop, buyer in night.depot.buyers {
    for product, Share { packs, stopped_by } in shares[shop] {
      wish = buyer.wishes[product] else continue  // An order without the product changes nothing.
      short = if stopped_by == :credit { 0 } else { wish.packs - packs }
      @packs_short[shop][product] = short
      edit run = @empty_orders[shop][product]
      run = if short > 0 and packs == 0 { run + 1 } else { 0 }
    }
  }

  shares
}

test "a run of evenings agrees with a plain model" (pack_sizes: [Few; 3], nights: [Night; 6]) {
  var state = State {}, model = Model {}
  for number, night in nights.map(it => it.in_packs_of(pack_sizes)) {
    made = run_night(edit state, night)
    expect_shares(made, model.run_night(date_of_night(number), night))
  }
}

// Few generated nights have extra packs that clash with favor, so these are made to. Some lines get
// nothing on the first, and on the second every shop orders everything, which is scarce.
test "when extra packs meet shorted shops, the plan keeps their favor and agrees with the model" (
  seed: u64,
) {
  var rng = random.new(seed), state = State {}, model = Model {}, plans = List<Plan>()
  var first = Depot {
    goods: [Goods { pack_size: 1, price: 1, offer: none, stock: 0 }; 3],
    buyers: [Buyer { credit: none, wishes: [none; 3] }; 3],
  }

  var second = first
  extras: [ExtraPacks; 3] = [rng.below(2), rng.below(4), rng.below(10)]
  for edit goods in second.goods {
    goods = Goods { ..goods, price: 1 + rng.below(9), stock: rng.below(25) }
    if rng.below(3) == 0 { goods.offer = (1 + rng.below(3), 1, rng.below(3)) }
  }

  for shop in 0..3 {
    if rng.below(2) == 0 { second.buyers[shop].credit = 20 + rng.below(41) }
    for product in 0..3 {
      second.buyers[shop].wishes[product] = Wish { packs: 4 + rng.below(9) }
      if rng.below(3) == 0 {
        first.buyers[shop].wishes[product] = Wish { packs: 1 + rng.below(3) }
      }
    }
  }

  for number, night in [Night { depot: first, extras: none }, Night { depot: second, extras }] {
    plans.push(run_night(edit state, night))
    expect_shares(plans[number], model.run_night(date_of_night(number), night))
  }

  for product in 0..3 { expect_favor(plans[..1], plans[1], product) }
}

pub fn expect_shares(made: Plan, shares: [[Share; 3]; 3]) {
  for shop, row in shares {
    for product, share in row {
      item = drawn.item_in(made, shop, product)
      expect (item?.packs else 0) == share.packs
      expect (item?.stopped_by == :credit) == (share.stopped_by == :credit)
    }
  }
}

// This is rule 5 of NOTES.md. Who was shorted is read from what the shops got when they last
// ordered the product, and not from the saved shortages.
test "on any product, a shorted shop isn't passed by one that wasn't" (
  pack_sizes: [Few; 3],
  nights: [Night; 4],
) {
  var state = State {}, earlier = List<Plan>()
  for night in nights.map(it => it.in_packs_of(pack_sizes)) {
    later = run_night(edit state, night)
    for product in 0..3 { expect_favor(earlier, later, product) }
    earlier.push(later)
  }
}

fn expect_favor(earlier: [Plan], later: Plan, product: Int) {
  was_shorted = [0, 1, 2].map(shop => {
    items = earlier.filter_map(made => drawn.item_in(made, shop, product))
    items.last() is some(it) and it.packs < it.ordered and it.stopped_by != :credit
  })

  for shorted in 0..3 {
    mine = drawn.item_in(later, shorted, product) else continue
    if not was_shorted[shorted] or mine.stopped_by == :credit { continue }
    for other in 0..3 {
      theirs = drawn.item_in(later, other, product) else continue
      if was_shorted[other] or theirs.adjustment is not none { continue }
      expect mine.packs >= min(theirs.packs, mine.wanted())
    }
  }
}
