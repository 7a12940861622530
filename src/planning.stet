// Works out an evening's plan from the stored orders, stock and credit. It lines the orders up for
// their turns, has src/sharing.stet deal to them, and sorts the result by shop.
import time { Date }
import xxh
import ./audit
import ./catalog { Code, Offer, Product, Rupees, Shop }
import ./delivery { Delivery, Item, Plan, Shelf, Shelves, Shortage }
import ./evening { Adjustment, Commit, OrderLine, packs_wanted }
import ./sharing { Bonus, Demand }
import ./state { State }

// The products and the shops that an evening involves. The deal knows each by its position.
data Roster {
  products: List<(Code, Product)> = [],
  product_numbers: Map<Code, Size> = Map(),
  shops: List<(Code, Shop)> = [],
}

fn Roster.product_number(edit self, state: State, code: Code) -> Size {
  if @product_numbers.get(code) is some(number) { return number }
  number = @products.size
  @products.push((code, state.products.get(code) else panic("products are never removed")))
  @product_numbers[code] = number
  number
}

fn Roster.demand(edit self, state: State, shop: Size, line: OrderLine) -> Demand {
  product = @product_number(state, line.product)
  Product { pack_size, pack_price, offer, .. } = @products[product].1
  bonus = match offer {
    some(Offer { buy, free, gift }) => some(Bonus { buy, free, gift: @product_number(state, gift) })
    none => none
  }

  Demand { shop, product, packs: line.packs, pack_size, pack_price, bonus }
}

// An order line in the queue.
data Turn {
  line: OrderLine,
  adjustment: Adjustment?,
  demand: Demand,
  last_time: Shortage,
  lot: u64,
}

// Lower goes first. Those who have waited longest for anything at all come before those who were
// shorted by more packs, or a large shop would always be ahead of a small one.
fn Turn.rank(self) -> (Int, Int, u64) { (-@last_time.empty_evenings, -@last_time.packs, @lot) }

fn last_items(state: State, code: Code, shop: Shop) -> List<Item> {
  date = shop.last_evening else return []
  (state.deliveries.get((date, code)) else panic("deliveries are never removed")).items
}

// The manager's cuts count, or fixing a scarce line's quantity would cost the shop its next turn.
fn shortage(line: sharing.Line, turn: Turn) -> Shortage {
  if line.stopped_by is some(:credit) { return Shortage {} }
  Shortage {
    packs: turn.line.packs - line.packs,
    empty_evenings: if line.packs == 0 { turn.last_time.empty_evenings + 1 } else { 0 },
  }
}

// The lot decides among shops that rank the same. It's drawn afresh for each evening and
// product, so that no shop is always last, and from nothing that a salesperson can choose.
fn draw_lot(date: Date, shop: Code, product: Code) -> u64 { xxh.xxh64("{date} {shop} {product}") }

// The plan as things stand. Other modules can only have one that has passed the audit.
pub fn plan(state: State, date: Date) -> Plan {
  claim any audit.check_plan(_, checked) returned _ { identical(checked, result) }

  made = work_out(state, date)
  audit.check_plan(state, made) catch broken { panic("a plan broke the rule that {broken.rule}") }
  made
}

// Carries out the plan as things stand, and returns its value. The store audits that as it's saved.
pub fn commit(edit state: State, date: Date, take record: Commit) -> Rupees {
  made = work_out(state, date)
  value = made.deliveries.sum(((_, delivery)) => delivery.value)
  carry_out(edit state, date, made, record)
  value
}

fn work_out(state: State, date: Date) -> Plan {
  var roster = Roster {}, turns = List<Turn>()
  for row in state.orders.all() {
    (code, number) = (row.key(), roster.shops.size)
    shop = state.shops.get(code) else panic("shops are never removed")
    earlier = last_items(state, code, shop)
    roster.shops.push((code, shop))
    for line in row.value().lines {
      last_time = earlier.first_where(item => item.product == line.product)?.shortage
        else Shortage {}
      adjustment = state.adjustments.get((code, line.product))
      demand = Demand {
        ..roster.demand(state, number, line),
        packs: packs_wanted(line.packs, adjustment),
        shorted: last_time.packs,
        is_fixed: adjustment is not none,
      }

      turns.push(Turn {
        line,
        adjustment,
        demand,
        last_time,
        lot: draw_lot(date, code, line.product),
      })
    }
  }

  turns.sort_by(turn => turn.rank())
  dealt = sharing.deal(
    turns.map(turn => turn.demand),
    roster.products.map(((_, product)) => product.stock),
    roster.shops.map(((_, shop)) => shop.credit()),
  )

  Plan {
    shelves: shelves(roster, turns, dealt.lines),
    deliveries: deliveries(state, roster, turns, dealt.lines),
  }
}

fn shelves(roster: Roster, turns: [Turn], lines: [sharing.Line]) -> Shelves {
  var counted = roster.products.map(((code, product)) => (code, Shelf { product }))
  for at, sharing.Line { demand, packs, .. } in lines {
    counted[demand.product].1.ordered += turns[at].line.packs * demand.pack_size
    counted[demand.product].1.paid += packs * demand.pack_size
    if demand.bonus is some(bonus) { counted[bonus.gift].1.free += demand.free_units(packs) }
  }

  Map.of_pairs(counted.sorted_by(((code, _)) => code[..]))
}

fn deliveries(
  state: State,
  roster: Roster,
  turns: [Turn],
  lines: [sharing.Line],
) -> List<(Code, Delivery)> {
  var all = roster.shops.map(((code, shop)) => {
    route = state.routes.get(shop.route) else panic("routes are never removed")
    (code, Delivery { shop, van: route.van, items: [], value: 0 })
  })

  for at, line in lines {
    sharing.Line { demand, packs, stopped_by } = line
    OrderLine { product, packs: ordered } = turns[at].line
    edit delivery = all[demand.shop].1
    free_units = demand.free_units(packs)
    free_units_lost = demand.free_units(ordered) - free_units
    delivery.items.push(Item {
      product,
      ordered,
      adjustment: turns[at].adjustment,
      packs,
      free_units,
      free_units_lost,
      stopped_by,
      shortage: shortage(line, turns[at]),
    })

    delivery.value += demand.pack_price * packs
  }

  for edit entry in all { entry.1.items.sort_by(item => item.product[..]) }
  all
}

// Takes the plan's goods out of stock, charges the shops, files the plan and ends the evening.
fn carry_out(edit state: State, date: Date, take made: Plan, take record: Commit) {
  for code, shelf in made.shelves {
    found = state.products.update(code, product => { product.stock -= shelf.paid + shelf.free })
    if not found { panic("products are never removed") }
  }

  for (code, delivery) in take made.deliveries {
    found = state.shops.update(code, shop => {
      shop.owes += delivery.value
      shop.last_evening = date
    })

    if not found { panic("shops are never removed") }
    state.deliveries.insert((date, code), delivery)
  }

  state.shelves.insert(date, made.shelves)
  state.commits.insert(date, record)
  _ = state.orders.remove_range(:all)
  _ = state.adjustments.remove_range(:all)
  state.evening = none
}
