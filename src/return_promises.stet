// What recording, correcting or removing a return promises. These are the terms of the claims in
// src/returning.stet. They never run, and call none of the code that works a return out.
import time { Date }
import ./catalog { Code, Shop }
import ./delivery { Delivery, Item, Shelves, Shortage }
import ./promises { earned, has_stock, items_back, last_shortage, returned_item }
import ./returned { ReturnedItem, ReturnLine }
import ./state { State }

// The change from `before` to `after` leaves this delivery with a sound return or with none, and
// moves the books and the favor by just the difference from the one that it had.
pub spec fn is_sound(before: State, after: State, date: Date, shop: Code) -> Bool {
  delivery = before.deliveries.row((date, shop)) else return false
  shelves = before.shelves.row(date) else return false
  (was, now) = (items_back(before, date, shop), items_back(after, date, shop))
  after.returns.differs_only_at(before.returns, (date, shop))
    and are_settled(delivery, shelves, now)
    and is_stock_moved(before, after, shelves, was, now)
    and is_debt_moved(before, after, shop, was, now)
    and is_favor_moved(before, after, date, shop, delivery)
}

pub spec fn item_of(delivery: Delivery, product: Code) -> Item? {
  delivery.items.first_where(item => item.product == product)
}

// The line returns from one pack up to all that were supplied.
pub spec fn is_supplied(delivery: Delivery, line: ReturnLine) -> Bool {
  item_of(delivery, line.product) is some(item)
    and 1 <= line.refused + line.missed + line.damaged <= item.packs
}

pub spec fn are_settled(delivery: Delivery, shelves: Shelves, items: [ReturnedItem]) -> Bool {
  items.all_distinct(back => back.line.product)
    and every back in items { is_settled(delivery, shelves, back) }
}

// The shop is left paying for the packs that it kept, with the free goods that those earn, and is
// short by as many more as were missed or damaged.
pub spec fn is_settled(delivery: Delivery, shelves: Shelves, back: ReturnedItem) -> Bool {
  ReturnLine { product: code, refused, missed, damaged } = back.line
  item = item_of(delivery, code) else return false
  product = shelves.get(code)?.product else return false
  price = product.pack_price.units
  is_supplied(delivery, back.line)
    and back.kept_packs + refused + missed + damaged == item.packs
    and item.packs * price - back.credit.units == back.kept_packs * price
    and (back.free_back is none or back.free_back?.product == product.offer?.gift)
    and (product.offer is none
      or item.free_units - (back.free_back?.units else 0) == earned(product, back.kept_packs))
    and back.shortage.packs == item.shortage.packs + missed + damaged
    and back.shortage.empty_orders
      == if missed + damaged == item.packs {
        item.empty_orders_before + 1
      } else {
        item.shortage.empty_orders
      }
}

// The units of one product that these put back into stock.
pub spec fn restocked(shelves: Shelves, items: [ReturnedItem], code: Code) -> Int {
  items.sum(back => {
    sound_packs = if back.line.product == code { back.line.refused + back.line.missed } else { 0 }
    free = if back.free_back is some(gift) and gift.product == code { gift.units } else { 0 }
    sound_packs * (shelves.get(back.line.product)?.product.pack_size else 0) + free
  })
}

pub spec fn is_stock_moved(
  before: State,
  after: State,
  shelves: Shelves,
  was: [ReturnedItem],
  now: [ReturnedItem],
) -> Bool {
  every code: Code {
    stock = before.products.row(code)?.stock else 0
    has_stock(
      before,
      after,
      code,
      stock + restocked(shelves, now, code) - restocked(shelves, was, code),
    )
  }
}

// The shop is as it was, except for its debt, and so are all the others.
pub spec fn is_debt_moved(
  before: State,
  after: State,
  code: Code,
  was: [ReturnedItem],
  now: [ReturnedItem],
) -> Bool {
  earlier = before.shops.row(code) else return false
  later = after.shops.row(code) else return false
  after.shops.differs_only_at(before.shops, code)
    and later == Shop { ..earlier, owes: later.owes }
    and later.owes.units + now.sum(back => back.credit.units)
      == earlier.owes.units + was.sum(back => back.credit.units)
}

// Only this shop's favor changes, and only for the products whose latest order this is.
pub spec fn is_favor_moved(
  before: State,
  after: State,
  date: Date,
  shop: Code,
  delivery: Delivery,
) -> Bool {
  (was, now) = (items_back(before, date, shop), items_back(after, date, shop))
  every code: Code {
    every product: Code {
      (had, has) = (last_shortage(before, code, product), last_shortage(after, code, product))
      if code == shop and is_latest(before, date, shop, product) {
        follows(had, has, item_of(delivery, product), was, now)
      } else {
        has == had
      }
    }
  }
}

// The shop's shortage went from `had` to `has` by as much as the item's did. So it's now the
// item's, unless an earlier version forgot some of it.
pub spec fn follows(
  had: Shortage,
  has: Shortage,
  ordered: Item?,
  was: [ReturnedItem],
  now: [ReturnedItem],
) -> Bool {
  item = ordered else return has == had
  earlier = returned_item(was, item.product)?.shortage else item.shortage
  later = returned_item(now, item.product)?.shortage else item.shortage
  if earlier == later { return has == had }
  has.packs - had.packs == later.packs - earlier.packs and has.empty_orders == later.empty_orders
}

// No order that the shop has had committed since this evening has the product.
pub spec fn is_latest(state: State, date: Date, shop: Code, product: Code) -> Bool {
  any steps: Steps {
    steps.count >= 0
      and evening_back(state, shop, steps.count) == date
      and is_absent(state, shop, product, steps.count)
  }
}

pub spec data Steps { count: Int }

// None of the shop's last few deliveries has the product.
pub spec fn is_absent(state: State, shop: Code, product: Code, count: Int) -> Bool {
  every steps in 0..count { not has_product(state, shop, steps, product) }
}

pub spec fn has_product(state: State, shop: Code, steps: Int, product: Code) -> Bool {
  date = evening_back(state, shop, steps) else return false
  state.deliveries.row((date, shop)) is some(delivery) and item_of(delivery, product) is not none
}

// The evening of the shop's last delivery, or of the one that's this many before it.
pub spec fn evening_back(state: State, shop: Code, steps: Int) -> Date? {
  if steps <= 0 { return state.shops.row(shop)?.last_evening }
  date = try evening_back(state, shop, steps - 1)
  state.deliveries.row((date, shop))?.shop.last_evening
}

// Rule 2 of NOTES.md, for the whole bill: a return's credit leaves just the kept packs to pay for.
pub proof fn only_kept_packs_are_paid_for(
  delivery: Delivery,
  shelves: Shelves,
  items: [ReturnedItem],
) {
  require delivery.items.all_distinct(item => item.product)
    and are_settled(delivery, shelves, items)
  claim delivery.items.sum(item => item.packs * price_of(shelves, item))
      - items.sum(back => back.credit.units)
    == delivery.items.sum(item => kept_packs(item, items) * price_of(shelves, item))

  if items.last() is some(last) {
    rest = items[..items.size - 1]
    only_kept_packs_are_paid_for(delivery, shelves, rest)
    prove every item in delivery.items {
      kept_packs(item, items) * price_of(shelves, item) + credit_on(item, last)
        == kept_packs(item, rest) * price_of(shelves, item)
    }

    prove delivery.items.count(item => item.product == last.line.product) == 1
    prove delivery.items.sum(item => credit_on(item, last)) == last.credit.units
  }
}

spec fn credit_on(item: Item, back: ReturnedItem) -> Int {
  if item.product == back.line.product { back.credit.units } else { 0 }
}

spec fn price_of(shelves: Shelves, item: Item) -> Int {
  shelves.get(item.product)?.product.pack_price.units else 0
}

spec fn kept_packs(item: Item, items: [ReturnedItem]) -> Int {
  returned_item(items, item.product)?.kept_packs else item.packs
}

// A shop can't earn favor by refusing packs, or lose any.
pub proof fn refusal_spares_favor(
  before: State,
  after: State,
  date: Date,
  shop: Code,
  product: Code,
) {
  require is_sound(before, after, date, shop) and before.returns.row((date, shop)) is none
  require every back in items_back(after, date, shop) {
    back.line.product != product or (back.line.missed == 0 and back.line.damaged == 0)
  }

  claim last_shortage(after, shop, product) == last_shortage(before, shop, product)
}
