// The small depot that tests draw, of three products and three shops. Its numbers are small, so
// that the orders compete and run out.
import time { Date }
import ./catalog { Code, Offer, Product, Route, Rupees, Shop }
import ./delivery { Item, Plan }
import ./evening { Adjustment, Evening, Order, OrderLine }
import ./state { State }

pub const product_codes: List<Code> = ["oil", "rice", "tea"]
pub const shop_codes: List<Code> = ["anand", "bala", "chand"]

pub const dozen = 12

pub type Three = Int where 0 <= it < 3
pub type Few = Int where 1 <= it <= dozen
pub type FewOrZero = Int where 0 <= it <= dozen
pub type Some = Int where 0 <= it <= 60

// An offer is how many units to buy, how many are then free, and the number of the gift.
pub data Goods { pack_size: Few, price: Few, offer: (Few, Few, Three)?, stock: Some }

// An order line. `fixed_at` is the manager's quantity for it, which may be more than it now orders.
pub data Wish { packs: Few, fixed_at: FewOrZero? = none }

// With no `credit`, it has ample.
pub data Buyer { credit: Some?, wishes: [Wish?; 3] }

pub data Depot { goods: [Goods; 3], buyers: [Buyer; 3] }

pub fn monday() -> Date { Date.of(2027, 3, 1) else panic("that's a date") }

pub fn Goods.product(self) -> Product {
  offer = @offer.map(((buy, free, gift)) => Offer { buy, free, gift: product_codes[gift] })
  Product { name: "P", pack_size: @pack_size, pack_price: Rupees(@price), offer, stock: @stock }
}

pub fn Buyer.may_spend(self) -> Int { @credit else 999 }

// Monday's closed evening, in a depot that has had no other.
pub fn Depot.state(self) -> State {
  var state = State {}
  @close_evening(edit state, monday())
  state
}

// Saves these products, orders and adjustments as a closed evening. A shop that's already there
// keeps its favor and its debt, and has its credit on top of that.
pub fn Depot.close_evening(self, edit state: State, date: Date) {
  state.evening = Evening { date, takes_orders: false }
  state.routes.put("north", Route { salesperson: "ravi", van: "van-1" })
  for at, goods in @goods { state.products.put(product_codes[at], goods.product()) }
  for at, buyer in @buyers { buyer.save(edit state, shop_codes[at]) }
}

fn Buyer.save(self, edit state: State, code: Code) {
  shop = state.shops.get(code)
    else Shop { name: "S", route: "north", stop: 1, credit_limit: 0, owes: 0 }
  state.shops.put(code, Shop { ..shop, credit_limit: shop.owes + Rupees(@may_spend()) })

  var lines = List<OrderLine>()
  for at, wish in @wishes {
    Wish { packs, fixed_at } = wish else continue
    product = product_codes[at]
    lines.push(OrderLine { product, packs })
    if fixed_at is some(fixed) {
      state.adjustments.put((code, product), Adjustment { packs: fixed, note: "No." })
    }
  }

  if not lines.is_empty() { state.orders.put(code, Order { lines }) }
}

// What became of this shop's line for this product, if it had one.
pub fn item_in(plan: Plan, shop: Int, product: Int) -> Item? {
  (_, delivery) = try plan.deliveries.first_where(((code, _)) => code == shop_codes[shop])
  try delivery.items.first_where(item => item.product == product_codes[product])
}
