// What a plan and a commit promise, in terms of the stored orders, products and shops. These are
// the terms of the claims in src/planning.stet and src/committing.stet. They never run, and call
// none of the code that makes a plan or commits one.
import time { Date }
import ./catalog { Code, Product, Shop }
import ./delivery { Delivery, Item, Plan, Shortage }
import ./evening { OrderLine }
import ./returned { ReturnedItem }
import ./state { State }

pub spec fn is_sound(state: State, plan: Plan) -> Bool {
  is_for_each_order(state, plan.deliveries.map(entry => entry.0))
    and is_within_stock(state, plan.deliveries)
    and favors_the_shorted(state, plan.deliveries)
    and (every code: Code { has_true_total(state, plan, code) })
    and every (code, delivery) in plan.deliveries {
      has_each_line(state, code, delivery.items)
        and is_within_credit(state, code, delivery)
        and every item in delivery.items {
          is_right(state, code, item)
            and has_true_shortage(state, code, item)
            and has_true_reason(state, plan.deliveries, delivery, item)
        }
    }
}

// Each shop that ordered is listed once, and no other is.
pub spec fn is_for_each_order(state: State, shops: [Code]) -> Bool {
  shops.all_distinct(code => code)
    and every code: Code { shops.has(code) == (state.orders.row(code) is not none) }
}

// There's one item for each line of the shop's order, and no other.
pub spec fn has_each_line(state: State, shop: Code, items: [Item]) -> Bool {
  order = state.orders.row(shop) else return false
  every line: OrderLine {
    items.count(item => item.product == line.product and item.ordered == line.packs)
      == order.lines.count_of(line)
  }
}

// The item is within its order and the manager's quantity, it has an obstacle if it falls short of
// those, and its free goods follow what's supplied.
pub spec fn is_right(state: State, shop: Code, item: Item) -> Bool {
  product = state.products.row(item.product) else return false
  item.adjustment == state.adjustments.row((shop, item.product))
    and item.packs <= wanted(item)
    and (item.packs < wanted(item)) == (item.stopped_by is not none)
    and item.free_units == earned(product, item.packs)
    and item.free_units + item.free_units_lost == earned(product, item.ordered)
}

pub spec fn wanted(item: Item) -> Int {
  min(item.ordered, item.adjustment?.packs else item.ordered)
}

// The free units for every full multiple of the product's offer.
pub spec fn earned(product: Product, packs: Int) -> Int {
  if product.offer is some(offer) { packs * product.pack_size / offer.buy * offer.free } else { 0 }
}

// The shop is charged for its paid packs. That's nothing, or else it leaves the shop within its
// limit.
pub spec fn is_within_credit(state: State, code: Code, delivery: Delivery) -> Bool {
  shop = state.shops.row(code) else return false
  delivery.shop == shop
    and delivery.value.units == delivery.items.sum(item => cost(state, item.product, item.packs))
    and (delivery.value == 0 or shop.owes.units + delivery.value.units <= shop.credit_limit.units)
}

// In paise.
pub spec fn cost(state: State, code: Code, packs: Int) -> Int {
  if state.products.row(code) is some(product) { packs * product.pack_price.units } else { 0 }
}

// Paid and free units together never exceed the stock.
pub spec fn is_within_stock(state: State, deliveries: [(Code, Delivery)]) -> Bool {
  every code: Code { left(state, deliveries, code) >= 0 }
}

pub spec fn left(state: State, deliveries: [(Code, Delivery)], code: Code) -> Int {
  (state.products.row(code)?.stock else 0)
    - total(state, deliveries, :paid, code)
    - total(state, deliveries, :free, code)
}

pub type Measure = ordered | paid | free

// How many units of one product the deliveries have.
pub spec fn total(
  state: State,
  deliveries: [(Code, Delivery)],
  measure: Measure,
  code: Code,
) -> Int {
  deliveries.sum(entry => entry.1.items.sum(item => units(state, item, measure, code)))
}

pub spec fn units(state: State, item: Item, measure: Measure, code: Code) -> Int {
  product = state.products.row(item.product) else return 0
  match measure {
    :ordered => if item.product == code { item.ordered * product.pack_size } else { 0 }
    :paid => if item.product == code { item.packs * product.pack_size } else { 0 }
    :free => if product.offer?.gift == code { item.free_units } else { 0 }
  }
}

// The totals that the explanations quote are those of the deliveries, and leave nothing out.
pub spec fn has_true_total(state: State, plan: Plan, code: Code) -> Bool {
  shelf = plan.shelves.get(code)
  (shelf is none or shelf?.product == state.products.row(code))
    and (shelf?.ordered else 0) == total(state, plan.deliveries, :ordered, code)
    and (shelf?.paid else 0) == total(state, plan.deliveries, :paid, code)
    and (shelf?.free else 0) == total(state, plan.deliveries, :free, code)
}

// Once all of the deliveries are made, the item's obstacle really does rule out another pack.
pub spec fn has_true_reason(
  state: State,
  deliveries: [(Code, Delivery)],
  delivery: Delivery,
  item: Item,
) -> Bool {
  product = state.products.row(item.product) else return false
  match item.stopped_by {
    none => true
    some(:credit) => delivery.shop.owes.units + delivery.value.units + product.pack_price.units
      > delivery.shop.credit_limit.units
    some(:stock) => left(state, deliveries, item.product) < product.pack_size
    some(:free_goods) => {
      offer = product.offer else return false
      free = earned(product, item.packs + 1) - earned(product, item.packs)
      paid = if offer.gift == item.product { product.pack_size } else { 0 }
      free > 0 and left(state, deliveries, offer.gift) < paid + free
    }
  }
}

// What the shop went without in its latest committed order that had this product. This only says
// where that's stored. It has that meaning since a commit keeps `is_remembered` for each shop that
// ordered, a return keeps `is_favor_moved`, and every change keeps `has_same_favor` for the rest.
pub spec fn last_shortage(state: State, shop: Code, product: Code) -> Shortage {
  if state.shops.row(shop)?.last_evening is some(date)
      and state.deliveries.row((date, shop)) is some(delivery)
      and shortage_in(delivery.items, product) is some(shortage) {
    return returned_item(items_back(state, date, shop), product)?.shortage else shortage
  }

  state.older_shortages.row((shop, product)) else Shortage {}
}

pub spec fn shortage_in(items: [Item], product: Code) -> Shortage? {
  items.first_where(item => item.product == product)?.shortage
}

// What a delivery's return says now, which is nothing if it has none.
pub spec fn items_back(state: State, date: Date, shop: Code) -> [ReturnedItem] {
  if state.returns.row((date, shop)) is some(back) { back.items } else { [] }
}

pub spec fn returned_item(items: [ReturnedItem], product: Code) -> ReturnedItem? {
  items.first_where(item => item.line.product == product)
}

// Each of these items replaces the shop's shortage of its product, and the others stay as they
// were.
pub spec fn is_remembered(before: State, after: State, shop: Code, items: [Item]) -> Bool {
  every product: Code {
    last_shortage(after, shop, product)
      == (shortage_in(items, product) else last_shortage(before, shop, product))
  }
}

pub spec fn has_same_favor(before: State, after: State, shop: Code) -> Bool {
  every product: Code {
    last_shortage(after, shop, product) == last_shortage(before, shop, product)
  }
}

// The item records the shop's run before it, and all that it went without, unless credit stopped
// it.
pub spec fn has_true_shortage(state: State, shop: Code, item: Item) -> Bool {
  Shortage { packs, empty_orders } = item.shortage
  if item.empty_orders_before != last_shortage(state, shop, item.product).empty_orders {
    return false
  }

  if item.stopped_by == :credit { return packs == 0 and empty_orders == 0 }
  run = item.empty_orders_before + 1
  packs == item.ordered - item.packs and empty_orders == if item.packs == 0 { run } else { 0 }
}

pub spec fn favors_the_shorted(state: State, deliveries: [(Code, Delivery)]) -> Bool {
  every (shop, delivery) in deliveries {
    every (other_shop, other_delivery) in deliveries {
      every item in delivery.items {
        every other in other_delivery.items { is_favored(state, shop, item, other_shop, other) }
      }
    }
  }
}

// A shop that was shorted of a product gets at least as much of it as one that wasn't, unless it
// gets all that it wants, its credit stops it, or the manager fixed the other's quantity.
pub spec fn is_favored(
  state: State,
  shop: Code,
  item: Item,
  other_shop: Code,
  other: Item,
) -> Bool {
  is_owed = item.product == other.product
    and last_shortage(state, shop, item.product).packs > 0
    and last_shortage(state, other_shop, other.product) == Shortage {}
  not is_owed
    or item.packs >= min(other.packs, wanted(item))
    or item.stopped_by == :credit
    or other.adjustment is not none
}

// The change from `before` to `after` carries out a sound plan.
pub spec fn is_sound_commit(before: State, after: State, date: Date) -> Bool {
  any plan: Plan {
    is_sound(before, plan) and is_carried_out(before, after, date, plan)
  }
}

// The plan is filed as it is, and its goods, charges and shortages are the only change to the
// books.
pub spec fn is_carried_out(before: State, after: State, date: Date, plan: Plan) -> Bool {
  identical(after.shelves.row(date), some(plan.shelves))
    and (every code: Code {
      has_stock(before, after, code, left(before, plan.deliveries, code))
    })
    and (every (code, delivery) in plan.deliveries {
      is_delivered(after, date, code, delivery)
        and is_remembered(before, after, code, delivery.items)
    })
    and every code: Code {
      before.orders.row(code) is not none
        or (is_passed_over(before, after, date, code) and has_same_favor(before, after, code))
    }
}

// The product is as it was, except that it has this much stock.
pub spec fn has_stock(before: State, after: State, code: Code, stock: Int) -> Bool {
  was = before.products.row(code) else return after.products.row(code) is none
  after.products.row(code) is some(now)
    and now.stock == stock
    and Product { ..now, stock: was.stock } == was
}

// The delivery is filed, and its shop is as it was, except for the charge and the date.
pub spec fn is_delivered(after: State, date: Date, code: Code, delivery: Delivery) -> Bool {
  was = delivery.shop
  after.deliveries.row((date, code)) == delivery
    and after.shops.row(code) is some(now)
    and now.owes.units == was.owes.units + delivery.value.units
    and now == Shop { ..was, owes: now.owes, last_evening: date }
}

pub spec fn is_passed_over(before: State, after: State, date: Date, code: Code) -> Bool {
  after.shops.row(code) == before.shops.row(code)
    and after.deliveries.row((date, code)) == before.deliveries.row((date, code))
}

// Rule 8 of NOTES.md, in terms of the shop's own order, and not of the plan.
pub proof fn commit_spares_other_favor(
  before: State,
  after: State,
  date: Date,
  plan: Plan,
  shop: Code,
  product: Code,
) {
  require is_sound(before, plan) and is_carried_out(before, after, date, plan)
  claim last_shortage(after, shop, product) == last_shortage(before, shop, product)
    or has_ordered(before, shop, product)

  if plan.deliveries.first_where(entry => entry.0 == shop) is some((_, delivery))
      and delivery.items.first_where(item => item.product == product) is some(item) {
    items_are_ordered(before, shop, delivery.items, item)
  }
}

pub spec fn has_ordered(state: State, shop: Code, product: Code) -> Bool {
  state.orders.row(shop) is some(order) and any line in order.lines { line.product == product }
}

proof fn items_are_ordered(state: State, shop: Code, items: [Item], item: Item) {
  require has_each_line(state, shop, items) and items.has(item)
  claim has_ordered(state, shop, item.product)

  spec line = OrderLine { product: item.product, packs: item.ordered }
  prove items.count(it => it.product == line.product and it.ordered == line.packs) > 0
  prove state.orders.row(shop) is some(order) and order.lines.count_of(line) > 0
}

pub proof fn nobody_begins_with_favor(shop: Code, product: Code) {
  claim last_shortage(State {}, shop, product) == Shortage {}
}
