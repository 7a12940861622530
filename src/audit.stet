// Checks a plan before it's shown, and a commit before it's saved, against the orders, stock and
// credit that it started from. It calls none of the code that makes a plan, so that one slip can't
// be in both.
import time { Date }
import ./catalog { Code, Product, Rupees, Shop }
import ./delivery { Delivery, Item, Plan, Shelf, Shelves, Shortage }
import ./evening { Order }
import ./state { State }

// The first rule that was found to be broken.
pub data Broken { rule: Literal }

fn check(rule: Literal, holds: Bool) {
  if not holds { fail Broken { rule } }
}

pub fn check_plan(state: State, plan: Plan) {
  shops = plan.deliveries.map(((code, _)) => code)
  check("every order is accounted for", shops == state.orders.all().keys())

  var books = Books {}
  for (code, delivery) in plan.deliveries { books.add_delivery(state, code, delivery) }
  books.check_totals(plan.shelves)
}

pub fn check_commit(before: State, after: State, date: Date) {
  is_over =
    before.evening?.takes_orders == false and after.evening is none and after.orders.size() == 0
  check("a commit ends a closed evening", is_over)
  check("every order is accounted for", after.deliveries.count_under(date) == before.orders.size())

  var books = Books {}, left_out = Map<(Code, Code), Shortage>()
  for row in after.deliveries.all().under(date) {
    ((_, code), delivery) = (row.key(), row.value())
    books.add_delivery(before, code, delivery)
    now = after.shops.get(code) else panic("shops are never removed")
    check("a shop is charged for its paid packs", now.owes == delivery.shop.owes + delivery.value)
    check("a shop's shortages are saved for its next order", now.last_evening == date)

    var recent = last_shortages(before, code, delivery.shop)
    for item in delivery.items { _ = recent.swap_remove(item.product) }
    for product, shortage in recent { left_out[(code, product)] = shortage }
  }

  only_customers = after.shops.all_changes(before.shops, (code, _, _) => before.orders.has(code))
  check("a shop that didn't order is left alone", only_customers)
  check("a commit changes no return", after.returns.all_changes(before.returns, (_, _, _) => false))

  books.check_totals(after.shelves.get(date))
  stock_adds_up = before.products.all().to_list().all(((code, was)) => {
    after.products.get(code)?.stock == (books.counts.get(code)?.left() else was.stock)
  })

  check("the stock falls by the paid and free units", stock_adds_up)
  check_older_shortages(before, after, left_out)
}

// `left_out` is what the shops' last deliveries recorded of the products that they didn't order
// now.
fn check_older_shortages(before: State, after: State, left_out: Map<(Code, Code), Shortage>) {
  are_kept =
    left_out.all((key, shortage) => (after.older_shortages.get(key) else Shortage {}) == shortage)
  no_others =
    after.older_shortages.all_changes(before.older_shortages, (key, _, _) => left_out.has(key))
  check("a shortage is kept until its product is next ordered", are_kept and no_others)
}

// One product's units in the deliveries so far. `refused` is the fewest that a line was said to
// have been stopped for want of.
data Count {
  product: Product,
  ordered: Int = 0,
  paid: Int = 0,
  free: Int = 0,
  refused: Int? = none,
}

fn Count.left(self) -> Int { @product.stock - @paid - @free }
fn Count.refuse(edit self, units: Int) { @refused = min(units, @refused else units) }

data Books { counts: Map<Code, Count> = Map() }

fn Books.count(edit self, state: State, code: Code) -> edit Count {
  @counts.get_or_insert_by(code, () => {
    Count { product: state.products.get(code) else panic("products are never removed") }
  })
}

fn Books.add_delivery(edit self, state: State, code: Code, delivery: Delivery) {
  is_ordered = state.orders.get(code) is some(order) and fills(delivery, order)
  check("a shop gets no more than it ordered", is_ordered)

  shop = state.shops.get(code) else panic("shops are never removed")
  is_addressed = delivery.shop == shop and delivery.van == state.routes.get(shop.route)?.van
  check("a delivery has its shop's details and van", is_addressed)

  recent = last_shortages(state, code, shop)
  spare = shop.credit_limit - shop.owes - delivery.value
  var value: Rupees = 0
  for item in delivery.items {
    check_adjustment(state, code, item)
    price = @count(state, item.product).product.pack_price
    value += price * item.packs
    @add_item(state, item)
    if item.stopped_by is some(:credit) { check("a cut's reason is true", spare < price) }
    check_shortage(item, () => shortage_of(state, code, recent, item.product).empty_orders)
  }

  check("a shop is charged for its paid packs", delivery.value == value)
  check("a delivery is within the credit limit", value == 0 or spare >= 0)
}

fn fills(delivery: Delivery, order: Order) -> Bool {
  if delivery.items.size != order.lines.size { return false }
  for at, line in order.lines {
    Item { product, ordered, packs, .. } = delivery.items[at]
    if product != line.product or ordered != line.packs or packs > ordered { return false }
  }

  true
}

// The adjustment is reason enough for a cut down to the manager's quantity, and any more needs an
// obstacle. Which of those packs its note explains isn't checked here.
fn check_adjustment(state: State, shop: Code, item: Item) {
  adjustment = state.adjustments.get((shop, item.product))
  allowed = adjustment?.packs else item.ordered
  is_followed = item.adjustment == adjustment and item.packs <= allowed
  check("a delivery follows the manager's adjustments", is_followed)

  is_whole = item.packs == item.ordered or item.packs == allowed
  check("every cut has a reason", is_whole == (item.stopped_by is none))
}

// By product, what the shop's last delivery recorded, or its return.
fn last_shortages(state: State, code: Code, shop: Shop) -> Map<Code, Shortage> {
  date = shop.last_evening else return Map()
  last = state.deliveries.get((date, code)) else panic("deliveries are never removed")
  var shortages = Map.of(last.items, item => (item.product, item.shortage))
  if state.returns.get((date, code)) is some(back) {
    for item in back.items { shortages[item.line.product] = item.shortage }
  }

  shortages
}

fn shortage_of(state: State, code: Code, recent: Map<Code, Shortage>, product: Code) -> Shortage {
  recent.get(product) else state.older_shortages.get((code, product)) else Shortage {}
}

// `empty_orders_before` may read the disk, so it's called only for an item that got nothing.
fn check_shortage(item: Item, empty_orders_before: fn() -> Int) {
  Shortage { packs, empty_orders } = item.shortage
  expected = match (item.stopped_by, item.packs) {
    (some(:credit), _) => (0, 0)
    (_, 0) => (Int(item.ordered), empty_orders_before() + 1)
    else => (item.ordered - item.packs, 0)
  }

  check("a shop's shortages are saved for its next order", (packs, empty_orders) == expected)
}

fn Books.add_item(edit self, state: State, item: Item) {
  edit count = @count(state, item.product)
  (pack_size, offer) = (count.product.pack_size, count.product.offer)
  count.ordered += item.ordered * pack_size
  count.paid += item.packs * pack_size
  if item.stopped_by is some(:stock) { count.refuse(pack_size) }

  earned = free_units(count.product, item.packs)
  next_earns = free_units(count.product, item.packs + 1) - earned
  lost = free_units(count.product, item.ordered) - earned
  check(
    "free goods follow what's supplied",
    (item.free_units, item.free_units_lost) == (earned, lost),
  )
  if item.stopped_by is some(:free_goods) { check("a cut's reason is true", next_earns > 0) }

  gift = offer?.gift else return
  edit gifts = @count(state, gift)
  gifts.free += earned
  if item.stopped_by is some(:free_goods) {
    gifts.refuse(next_earns + if gift == item.product { pack_size } else { 0 })
  }
}

fn free_units(product: Product, packs: Int) -> Int {
  offer = product.offer else return 0
  packs * product.pack_size / offer.buy * offer.free
}

// These can only be checked once every delivery has been added.
fn Books.check_totals(self, shelves: Shelves?) {
  var totals: Shelves = Map()
  for code, count in @counts {
    check("the paid and free units are in stock", count.left() >= 0)
    if count.refused is some(units) { check("a cut's reason is true", count.left() < units) }
    Count { product, ordered, paid, free, .. } = count
    totals[code] = Shelf { product, ordered, paid, free }
  }

  check("the product totals are those of the deliveries", shelves == totals)
}
