// Works out an evening's plan from the stored orders, stock and credit. It lines the orders up for
// their turns, has src/sharing.stet deal to them, and sorts the result by shop.
part planning_terms

import time { Date }
import xxh
import ./audit
import ./catalog { Code, Offer, Product, Shop }
import ./delivery { Deliveries, Delivery, Item, Plan, Shelf, Shelves, Shortage }
import ./evening { Adjustment, OrderLine, packs_wanted }
import ./promises { Measure }
import ./sharing { Bonus, Demand }
import ./shortages
import ./state { State }

// The plan as things stand. It has passed the audit.
pub fn plan(state: State, date: Date) -> Plan {
  claim promises.is_sound(state, result)
  claim any audit.check_plan(_, checked) returned _ { identical(checked, result) }

  made = work_out(state, date)
  audit.check_plan(state, made) catch broken { panic("a plan broke the rule that {broken.rule}") }
  made
}

// The same without the audit. package.stet lets only a commit have this, since that's audited as
// it's saved.
pub fn work_out(state: State, date: Date) -> Plan {
  claim promises.is_sound(state, result)

  shops = customers(state, :orders)
  var roster = Roster {}
  var turns = line_up(state, date, :orders, shops, edit roster)
  deal(edit turns, roster, shops)
  made = Plan { shelves: shelves(roster, turns), deliveries: deliveries(state, shops, turns) }
  proof steps_are_sound(state, roster, shops, turns, made)
  made
}

// Lines by shop. They can't simply be saved as orders, since a shop may have more of them than an
// order can hold.
pub type SupposedLines = Map<Code, List<OrderLine>>

// The deliveries for these lines in place of the orders, with just the items that an obstacle would
// stop. This isn't audited either, so package.stet keeps it for deciding whether an adjustment
// fits.
pub fn stopped_items(state: State, date: Date, take lines: SupposedLines) -> Deliveries {
  source = Source.supposed(lines)
  shops = customers(state, source)
  var roster = Roster {}
  var turns = line_up(state, date, source, shops, edit roster)
  deal(edit turns, roster, shops)
  turns.retain(turn => turn.share.stopped_by is not none)
  deliveries(state, shops, turns)
}

// Where the lines that are dealt come from.
type Source = orders | supposed(SupposedLines)

fn Source.shop_codes(self, state: State) -> List<Code> {
  match self {
    :orders => state.orders.all().keys()
    :supposed(lines) => lines.keys()
  }
}

fn Source.lines(self, state: State, shop: Code) -> List<OrderLine> {
  match self {
    :orders => (state.orders.get(shop) else panic("only a shop that ordered has turns")).lines
    :supposed(lines) => lines[shop]
  }
}

// The shops that have lines. The deal knows each by its position.
fn customers(state: State, source: Source) -> List<(Code, Shop)> {
  claim if source is :orders {
    promises.is_for_each_order(state, result.map(entry => entry.0))
  }

  claim every (code, shop) in result { state.shops.row(code) == shop }

  source.shop_codes(state).map(code => {
    (code, state.shops.get(code) else panic("shops are never removed"))
  })
}

// The products that an evening involves. The deal knows each by its position.
type Roster { products: List<(Code, Product)> = [], numbers: Map<Code, Size> = Map() }
  claim every number, entry in @products { @numbers.get(entry.0) == number }
  claim every code, number in @numbers { number < @products.size and @products[number].0 == code }

fn Roster.number(edit self, state: State, code: Code) -> Size {
  claim @extends(old self, state)
  claim result < @products.size and @products[result].0 == code

  if @numbers.get(code) is some(number) { return number }
  number = @products.size
  @products.push((code, state.products.get(code) else panic("products are never removed")))
  @numbers[code] = number
  number
}

fn Roster.demand(edit self, state: State, shop: Size, line: OrderLine) -> Demand {
  claim @extends(old self, state)
  claim result.shop == shop and has_terms_of(@products, line.product, result)

  product = @number(state, line.product)
  Product { pack_size, pack_price, offer, .. } = @products[product].1
  bonus = match offer {
    some(Offer { buy, free, gift }) => some(Bonus { buy, free, gift: @number(state, gift) })
    none => none
  }

  Demand { shop, product, packs: line.packs, pack_size, pack_price, bonus }
}

// An order line in the queue, and what it has been dealt.
data Turn {
  line: OrderLine,
  adjustment: Adjustment?,
  share: sharing.Line,
  last_time: Shortage,
  lot: u64,
}

// Lower goes first. Those who have waited longest for anything at all come before those who were
// shorted by more packs, or a large shop would always be ahead of a small one.
fn Turn.rank(self) -> (Int, Int, u64) { (-@last_time.empty_orders, -@last_time.packs, @lot) }

// The lot decides among shops that rank the same. It's drawn afresh for each evening and
// product, so that no shop is always last, and from nothing that a salesperson can choose.
fn draw_lot(date: Date, shop: Code, product: Code) -> u64 { xxh.xxh64("{date} {shop} {product}") }

// Every line of these shops, in the order of their turns.
fn line_up(
  state: State,
  date: Date,
  source: Source,
  shops: [(Code, Shop)],
  edit roster: Roster,
) -> List<Turn> {
  proved require every (code, shop) in shops { state.shops.row(code) == shop }
  claim roster.extends(old roster, state)
  claim are_shorted_first(result)
  claim every turn in result { turn.is_from(state, roster.products, shops) }
  claim if source is :orders {
    every number in 0..shops.size { has_turns(state, shops[number].0, number, result) }
  }

  var turns = List<Turn>()
  for number, (code, shop) in shops {
    invariant every turn in turns {
      turn.is_from(state, roster.products, shops) and turn.share.demand.shop < number
    }

    invariant if source is :orders {
      every done in 0..number { has_turns(state, shops[done].0, done, turns) }
    }

    lines = source.lines(state, code)
    turns.append(turns_of(state, date, number, code, shop, lines, edit roster))
  }

  turns.sort_by(turn => turn.rank())
  turns
}

fn turns_of(
  state: State,
  date: Date,
  number: Size,
  code: Code,
  shop: Shop,
  lines: [OrderLine],
  edit roster: Roster,
) -> List<Turn> {
  proved require state.shops.row(code) == shop
  claim roster.extends(old roster, state)
  claim every line: OrderLine { turns_for(result, number, line) == lines.count_of(line) }
  claim every turn in result {
    turn.share.demand.shop == number and turn.asks_for(state, roster.products, code)
  }

  earlier = shortages.of_shop(state, code, shop)
  var turns = List<Turn>()
  for at, line in lines {
    invariant roster.extends(old roster, state)
    invariant turns.map(turn => turn.line) == lines[..at]
    invariant every turn in turns {
      turn.share.demand.shop == number and turn.asks_for(state, roster.products, code)
    }

    last_time = earlier.of_product(state, line.product)
    adjustment = state.adjustments.get((code, line.product))
    demand = Demand {
      ..roster.demand(state, number, line),
      packs: packs_wanted(line.packs, adjustment),
      shorted: last_time.packs,
      is_fixed: adjustment is not none,
      extra_packs: if adjustment is none { shop.extra_packs } else { 0 },
    }

    lot = draw_lot(date, code, line.product)
    turns.push(Turn { line, adjustment, share: sharing.Line { demand }, last_time, lot })
  }

  turns
}

// Gives each turn its share.
fn deal(edit turns: List<Turn>, roster: Roster, shops: [(Code, Shop)]) {
  claim turns.size == (old turns).size
  claim every at, turn in turns { turn.is_dealt((old turns)[at]) }
  claim every number in 0..roster.products.size { stock_left(roster.products, turns, number) >= 0 }
  claim every number in 0..shops.size { credit_left(shops, turns, number) >= 0 }
  claim every turn in turns { turn.is_justified(roster.products, shops, turns) }
  claim sharing.is_favor_kept(turns.map(turn => turn.share))

  dealt = sharing.deal(
    turns.map(turn => turn.share.demand),
    roster.products.map(((_, product)) => product.stock),
    shops.map(((_, shop)) => shop.credit()),
  )

  for at, line in dealt.lines { turns[at].share = line }
  prove turns.map(turn => turn.share) == dealt.lines
}

fn shelves(roster: Roster, turns: [Turn]) -> Shelves {
  claim every number, entry in roster.products {
    result.get(entry.0) is some(shelf) and is_counted(shelf, entry.1, number, turns)
  }

  claim every code, _ in result { roster.numbers.has(code) }

  var counted = roster.products.map(((code, product)) => (code, Shelf { product }))
  for at, turn in turns {
    invariant counted.size == roster.products.size
    invariant every number, entry in roster.products {
      counted[number].0 == entry.0 and is_counted(counted[number].1, entry.1, number, turns[..at])
    }

    sharing.Line { demand, packs, .. } = turn.share
    counted[demand.product].1.ordered += turn.line.packs * demand.pack_size
    counted[demand.product].1.paid += packs * demand.pack_size
    if demand.bonus is some(bonus) { counted[bonus.gift].1.free += demand.free_units(packs) }
  }

  Map.of_pairs(counted.sorted_by(((code, _)) => code[..]))
}

fn deliveries(state: State, shops: [(Code, Shop)], turns: [Turn]) -> Deliveries {
  claim are_gathered(state, result, shops, turns)

  var all = shops.map(((code, shop)) => {
    route = state.routes.get(shop.route) else panic("routes are never removed")
    (code, Delivery { shop, van: route.van, items: [], value: 0 })
  })

  for at, turn in turns {
    invariant are_gathered(state, all, shops, turns[..at])

    sharing.Line { demand, packs, .. } = turn.share
    edit delivery = all[demand.shop].1
    delivery.items.push(turn.item())
    delivery.value += demand.pack_price * packs
  }

  for number in 0..all.size {
    invariant are_gathered(state, all, shops, turns)

    all[number].1.items.sort_by(item => item.product[..])
  }

  all
}

fn Turn.item(self) -> Item {
  claim @has_item(result)

  sharing.Line { demand, packs, stopped_by } = @share
  free_units = demand.free_units(packs)
  Item {
    product: @line.product,
    ordered: @line.packs,
    adjustment: @adjustment,
    packs,
    free_units,
    free_units_lost: demand.free_units(@line.packs) - free_units,
    stopped_by,
    shortage: @shortage(),
    empty_orders_before: @last_time.empty_orders,
  }
}

// The manager's cuts count, or fixing a scarce line's quantity would cost the shop its next turn.
fn Turn.shortage(self) -> Shortage {
  if @share.stopped_by is some(:credit) { return Shortage {} }
  Shortage {
    packs: @line.packs - @share.packs,
    empty_orders: if @share.packs == 0 { @last_time.empty_orders + 1 } else { 0 },
  }
}
