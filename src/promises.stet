// What a plan promises, in terms of the stored orders, products and shops. These are the terms of
// the claims in src/planning.stet. They never run, and call none of the code that makes a plan.
import ./catalog { Code, Product }
import ./delivery { Delivery, Item, Plan }
import ./evening { OrderLine }
import ./state { State }

pub spec fn is_sound(state: State, plan: Plan) -> Bool {
  is_for_each_order(state, plan.deliveries.map(entry => entry.0))
    and every (code, delivery) in plan.deliveries {
      has_each_line(state, code, delivery.items)
        and every item in delivery.items { is_right(state, code, item) }
    }
}

// Each shop that ordered is listed once, and no other is.
pub spec fn is_for_each_order(state: State, shops: [Code]) -> Bool {
  shops.all_distinct(code => code)
    and every code: Code { shops.has(code) == (state.orders.row(code) is not none) }
}

// There's one item for each line of the shop's order, and no other.
pub spec fn has_each_line(state: State, shop: Code, items: [Item]) -> Bool {
  order = state.orders.row(shop) else return false
  every line: OrderLine {
    items.count(item => item.product == line.product and item.ordered == line.packs)
      == order.lines.count_of(line)
  }
}

// The item is within its order and the manager's quantity, it has an obstacle if it falls short of
// those, and its free goods follow what's supplied.
pub spec fn is_right(state: State, shop: Code, item: Item) -> Bool {
  product = state.products.row(item.product) else return false
  wanted = min(item.ordered, item.adjustment?.packs else item.ordered)
  item.adjustment == state.adjustments.row((shop, item.product))
    and item.packs <= wanted
    and (item.packs < wanted) == (item.stopped_by is not none)
    and item.free_units == earned(product, item.packs)
    and item.free_units + item.free_units_lost == earned(product, item.ordered)
}

// The free units for every full multiple of the product's offer.
pub spec fn earned(product: Product, packs: Int) -> Int {
  if product.offer is some(offer) { packs * product.pack_size / offer.buy * offer.free } else { 0 }
}
