// Checks a commit before it's saved, against the orders, stock and credit that it started from.
// It calls none of the code that makes a plan, so that one slip can't be in both.
import time { Date }
import server/saved_state { Tx }
import ./catalog { Code, Rupees }
import ./delivery { Delivery, Item }
import ./evening { Order }
import ./state { State }

pub fn check_commit(before: State, after: State, date: Date, edit tx: Tx) {
  is_over =
    before.evening?.takes_orders == false and after.evening is none and after.orders.size() == 0
  tx.guard_rule("a commit ends a closed evening", is_over)

  is_complete = after.deliveries.count_under(date) == before.orders.size()
  tx.guard_rule("every order is accounted for", is_complete)

  var shipped = Map<Code, Int>()
  for row in after.deliveries.all().under(date) {
    ((_, shop), delivery) = (row.key(), row.value())
    is_ordered = before.orders.get(shop) is some(order) and fills(delivery, order)
    tx.guard_rule("a shop gets no more than it ordered", is_ordered)
    tx.guard_rule("every cut has a reason", delivery.items.all(item => is_explained(item)))

    var value: Rupees = 0
    for item in delivery.items {
      product = before.products.get(item.product) else panic("products are never removed")
      paid = item.packs * product.pack_size
      earned = product.offer.map(offer => paid / offer.buy * offer.free) else 0
      tx.guard_rule("free goods follow what's supplied", item.free_units == earned)

      shipped.get_or_insert(item.product, 0) += paid
      if product.offer is some(offer) { shipped.get_or_insert(offer.gift, 0) += item.free_units }
      value += product.pack_price * item.packs
    }

    was = before.shops.get(shop) else panic("shops are never removed")
    is_charged = delivery.value == value and after.shops.get(shop)?.owes == was.owes + value
    tx.guard_rule("a shop is charged for its paid packs", is_charged)
    tx.guard_rule(
      "a delivery is within the credit limit",
      value == 0 or was.owes + value <= was.credit_limit,
    )
  }

  // A Stock can't be negative, so this also keeps the deliveries within it.
  stock_adds_up = before.products.all().to_list().all(((code, was)) => {
    after.products.get(code) is some(now) and now.stock == was.stock - (shipped.get(code) else 0)
  })

  tx.guard_rule("the stock falls by the paid and free units", stock_adds_up)
}

fn fills(delivery: Delivery, order: Order) -> Bool {
  if delivery.items.size != order.lines.size { return false }
  for at, line in order.lines {
    Item { product, ordered, packs, .. } = delivery.items[at]
    if product != line.product or ordered != line.packs or packs > ordered { return false }
  }

  true
}

fn is_explained(item: Item) -> Bool {
  is_whole = item.packs == item.ordered or item.packs == item.adjustment?.packs
  is_whole == (item.stopped_by is none)
}
