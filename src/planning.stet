// Works out an evening's plan from the stored orders, stock and credit. It lines the orders up for
// their turns, has src/sharing.stet deal to them, and sorts the result by shop.
import time { Date }
import xxh
import ./catalog { Code, Offer, Product, Shop }
import ./delivery { Delivery, Item, Plan, Shelf, Shelves }
import ./evening { Commit, OrderLine }
import ./sharing { Bonus, Demand }
import ./state { State }

// The products and the shops that an evening involves. The deal knows each by its position.
data Roster {
  products: List<(Code, Product)> = [],
  product_numbers: Map<Code, Size> = Map(),
  shops: List<(Code, Shop)> = [],
}

fn Roster.product_number(edit self, state: State, code: Code) -> Size {
  if @product_numbers.get(code) is some(number) { return number }
  number = @products.size
  @products.push((code, state.products.get(code) else panic("products are never removed")))
  @product_numbers[code] = number
  number
}

fn Roster.demand(edit self, state: State, shop: Size, line: OrderLine) -> Demand {
  product = @product_number(state, line.product)
  Product { pack_size, pack_price, offer, .. } = @products[product].1
  bonus = match offer {
    some(Offer { buy, free, gift }) => some(Bonus { buy, free, gift: @product_number(state, gift) })
    none => none
  }

  Demand { shop, product, packs: line.packs, pack_size, pack_price, bonus }
}

// An order line in the queue.
data Turn { line: OrderLine, demand: Demand, lot: u64 }

// The lot decides who gets the last packs of a round. It's drawn afresh for each evening and
// product, so that no shop is always last, and from nothing that a salesperson can choose.
fn draw_lot(date: Date, shop: Code, product: Code) -> u64 { xxh.xxh64("{date} {shop} {product}") }

pub fn plan(state: State, date: Date) -> Plan {
  var roster = Roster {}, turns = List<Turn>()
  for row in state.orders.all() {
    (code, number) = (row.key(), roster.shops.size)
    roster.shops.push((code, state.shops.get(code) else panic("shops are never removed")))
    for line in row.value().lines {
      demand = roster.demand(state, number, line)
      turns.push(Turn { line, demand, lot: draw_lot(date, code, line.product) })
    }
  }

  turns.sort_by(turn => turn.lot)
  dealt = sharing.deal(
    turns.map(turn => turn.demand),
    roster.products.map(((_, product)) => product.stock),
    roster.shops.map(((_, shop)) => shop.credit()),
  )

  Plan {
    shelves: shelves(roster, dealt.lines),
    deliveries: deliveries(state, roster, turns, dealt.lines),
  }
}

fn shelves(roster: Roster, lines: [sharing.Line]) -> Shelves {
  var counted = roster.products.map(((code, product)) => (code, Shelf { product }))
  for sharing.Line { demand, packs, .. } in lines {
    counted[demand.product].1.ordered += demand.packs * demand.pack_size
    counted[demand.product].1.paid += packs * demand.pack_size
    if demand.bonus is some(bonus) { counted[bonus.gift].1.free += demand.free_units(packs) }
  }

  Map.of_pairs(counted.sorted_by(((code, _)) => code[..]))
}

fn deliveries(
  state: State,
  roster: Roster,
  turns: [Turn],
  lines: [sharing.Line],
) -> List<(Code, Delivery)> {
  var all = roster.shops.map(((code, shop)) => {
    route = state.routes.get(shop.route) else panic("routes are never removed")
    (code, Delivery { shop, van: route.van, items: [], value: 0 })
  })

  for at, sharing.Line { demand, packs, stopped_by } in lines {
    OrderLine { product, packs: ordered } = turns[at].line
    edit delivery = all[demand.shop].1
    free_units = demand.free_units(packs)
    free_units_lost = demand.free_units(ordered) - free_units
    delivery.items.push(Item { product, ordered, packs, free_units, free_units_lost, stopped_by })
    delivery.value += demand.pack_price * packs
  }

  for edit entry in all { entry.1.items.sort_by(item => item.product[..]) }
  all
}

// Takes the plan's goods out of stock, charges the shops, files the plan and ends the evening.
pub fn carry_out(edit state: State, date: Date, take made: Plan, take commit: Commit) {
  for code, shelf in made.shelves {
    found = state.products.update(code, product => { product.stock -= shelf.paid + shelf.free })
    if not found { panic("products are never removed") }
  }

  for (code, delivery) in take made.deliveries {
    found = state.shops.update(code, shop => { shop.owes += delivery.value })
    if not found { panic("shops are never removed") }
    state.deliveries.insert((date, code), delivery)
  }

  state.shelves.insert(date, made.shelves)
  state.commits.insert(date, commit)
  _ = state.orders.remove_range(:all)
  state.evening = none
}
