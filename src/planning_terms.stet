// The terms in which the steps of a plan make their claims, and the lemmas that join those up.
part of planning

// Products have only been added, and each new one is as it's stored.
spec fn Roster.extends(self, earlier: Roster, state: State) -> Bool {
  earlier.products.size <= @products.size and every number, entry in @products {
    if number < earlier.products.size {
      entry == earlier.products[number]
    } else {
      state.products.row(entry.0) == entry.1
    }
  }
}

// The demand has this product's number, pack, price and offer.
spec fn has_terms_of(products: [(Code, Product)], code: Code, demand: Demand) -> Bool {
  (listed, product) = products.get(demand.product) else return false
  listed == code
    and demand.pack_size == product.pack_size
    and demand.pack_price == product.pack_price
    and match (product.offer, demand.bonus) {
      (some(offer), some(bonus)) => bonus.buy == offer.buy
        and bonus.free == offer.free
        and bonus.gift < products.size
        and products[bonus.gift].0 == offer.gift
      (none, none) => true
      else => false
    }
}

// The turn's demand is what its line asks for, after any adjustment for this shop.
spec fn Turn.asks_for(self, state: State, products: [(Code, Product)], shop: Code) -> Bool {
  has_terms_of(products, @line.product, @share.demand)
    and @adjustment == state.adjustments.row((shop, @line.product))
    and @share.demand.packs == min(@line.packs, @adjustment?.packs else @line.packs)
    and @share.demand.is_fixed == (@adjustment is not none)
    and @last_time == promises.last_shortage(state, shop, @line.product)
    and @share.demand.shorted == @last_time.packs
}

spec fn are_shorted_first(turns: [Turn]) -> Bool {
  every j in 0..turns.size {
    every i in 0..j {
      turns[i].last_time != Shortage {} or turns[j].last_time.packs == 0
    }
  }
}

spec fn Turn.is_from(
  self,
  state: State,
  products: [(Code, Product)],
  shops: [(Code, Shop)],
) -> Bool {
  @share.demand.shop < shops.size and @asks_for(state, products, shops[@share.demand.shop].0)
}

spec fn turns_for(turns: [Turn], shop: Int, line: OrderLine) -> Int {
  turns.count(turn => turn.share.demand.shop == shop and turn.line == line)
}

// The shop with this code and number has one turn for each line of its order, and no other.
spec fn has_turns(state: State, code: Code, number: Int, turns: [Turn]) -> Bool {
  order = state.orders.row(code) else return false
  every line: OrderLine { turns_for(turns, number, line) == order.lines.count_of(line) }
}

// This is the same turn, after the deal.
spec fn Turn.is_dealt(self, before: Turn) -> Bool {
  @line == before.line
    and @adjustment == before.adjustment
    and @last_time == before.last_time
    and @share.demand == before.share.demand
    and @share.packs <= @share.demand.packs
    and (@share.packs < @share.demand.packs) == (@share.stopped_by is not none)
}

spec fn Turn.has_item(self, item: Item) -> Bool {
  item.product == @line.product
    and item.ordered == @line.packs
    and item.adjustment == @adjustment
    and item.packs == @share.packs
    and item.stopped_by == @share.stopped_by
    and item.empty_orders_before == @last_time.empty_orders
    and item.free_units == @share.demand.earns(@share.packs)
    and item.free_units + item.free_units_lost == @share.demand.earns(@line.packs)
    and if @share.stopped_by == :credit {
      item.shortage == Shortage {}
    } else {
      item.shortage.packs == @line.packs - @share.packs
        and item.shortage.empty_orders
          == if @share.packs == 0 { @last_time.empty_orders + 1 } else { 0 }
    }
}

// What the deal leaves of a product's stock, and of a shop's credit in paise.
spec fn stock_left(products: [(Code, Product)], turns: [Turn], number: Int) -> Int {
  (products.get(number)?.1.stock else 0) - turns.sum(turn => turn.share.drawn(number))
}

spec fn credit_left(shops: [(Code, Shop)], turns: [Turn], number: Int) -> Int {
  (_, shop) = shops.get(number) else return 0
  max(shop.credit_limit.units - shop.owes.units, 0) - turns.sum(turn => turn.share.spent(number))
}

// The turn's obstacle, if it has one, is really there.
spec fn Turn.is_justified(
  self,
  products: [(Code, Product)],
  shops: [(Code, Shop)],
  turns: [Turn],
) -> Bool {
  sharing.Line { demand, packs, stopped_by } = @share
  match stopped_by {
    none => true
    some(:credit) => credit_left(shops, turns, demand.shop) < demand.pack_price.units
    some(:stock) => stock_left(products, turns, demand.product) < demand.pack_size
    some(:free_goods) => demand.bonus is some(Bonus { gift, .. })
      and demand.earns(packs + 1) > demand.earns(packs)
      and stock_left(products, turns, gift)
        < demand.takes(packs + 1, gift) - demand.takes(packs, gift)
  }
}

// The turn's units of the product with this number.
spec fn Turn.numbered_units(self, measure: Measure, number: Int) -> Int {
  sharing.Line { demand, packs, .. } = @share
  match measure {
    :ordered => if demand.product == number { @line.packs * demand.pack_size } else { 0 }
    :paid => if demand.product == number { packs * demand.pack_size } else { 0 }
    :free => if demand.bonus?.gift == number { demand.earns(packs) } else { 0 }
  }
}

// The same for the product with this code.
spec fn Turn.units(self, state: State, measure: Measure, code: Code) -> Int {
  product = state.products.row(@line.product) else return 0
  match measure {
    :ordered => if @line.product == code { @line.packs * product.pack_size } else { 0 }
    :paid => if @line.product == code { @share.packs * product.pack_size } else { 0 }
    :free => if product.offer?.gift == code { @share.demand.earns(@share.packs) } else { 0 }
  }
}

// What the turn adds to this shop's bill, at the stored price.
spec fn Turn.cost(self, state: State, shop: Int) -> Int {
  if @share.demand.shop == shop { promises.cost(state, @line.product, @share.packs) } else { 0 }
}

spec fn is_counted(shelf: Shelf, product: Product, number: Int, turns: [Turn]) -> Bool {
  shelf.product == product
    and shelf.ordered == turns.sum(turn => turn.numbered_units(:ordered, number))
    and shelf.paid == turns.sum(turn => turn.numbered_units(:paid, number))
    and shelf.free == turns.sum(turn => turn.numbered_units(:free, number))
}

// Each shop's delivery has the items of its turns, so the deliveries have all of the turns' units.
spec fn are_gathered(
  state: State,
  all: [(Code, Delivery)],
  shops: [(Code, Shop)],
  turns: [Turn],
) -> Bool {
  all.size == shops.size
    and (every number, (code, delivery) in all {
      code == shops[number].0
        and delivery.shop == shops[number].1
        and is_gathered(state, delivery, number, turns)
    })
    and every measure: Measure {
      every code: Code {
        promises.total(state, all, measure, code)
          == turns.sum(turn => turn.units(state, measure, code))
      }
    }
}

spec fn is_gathered(state: State, delivery: Delivery, shop: Int, turns: [Turn]) -> Bool {
  delivery.value.units == turns.sum(turn => turn.share.spent(shop))
    and delivery.items.sum(item => promises.cost(state, item.product, item.packs))
      == turns.sum(turn => turn.cost(state, shop))
    and (every item in delivery.items {
      any turn in turns { turn.share.demand.shop == shop and turn.has_item(item) }
    })
    and every line: OrderLine {
      delivery.items.count(item => item.product == line.product and item.ordered == line.packs)
        == turns_for(turns, shop, line)
    }
}

// The turns are those of these shops' orders, and the roster's products are as they're stored.
spec fn are_from(state: State, roster: Roster, shops: [(Code, Shop)], turns: [Turn]) -> Bool {
  (every entry in roster.products { state.products.row(entry.0) == entry.1 })
    and every turn in turns { turn.is_from(state, roster.products, shops) }
}

// Counting a product by its code gives what counting by its number does, or 0 if it has none.
proof fn code_counts_as_number(
  state: State,
  roster: Roster,
  shops: [(Code, Shop)],
  turns: [Turn],
  measure: Measure,
  code: Code,
) {
  require are_from(state, roster, shops, turns)
  claim turns.sum(turn => turn.units(state, measure, code)) == match roster.numbers.get(code) {
    some(number) => turns.sum(turn => turn.numbered_units(measure, number))
    none => 0
  }

  if not roster.numbers.has(code) {
    // Every product that's ordered, or is the gift of one, has a number.
    prove every turn in turns { turn.units(state, measure, code) == 0 }
  }
}

proof fn drawn_is_paid_and_free(turns: [Turn], number: Int) {
  claim turns.sum(turn => turn.share.drawn(number))
    == turns.sum(turn => turn.numbered_units(:paid, number))
      + turns.sum(turn => turn.numbered_units(:free, number))
}

// A shorted shop's turn comes before that of one that wasn't, and outranks it in the deal.
proof fn shorted_are_favored(
  state: State,
  roster: Roster,
  shops: [(Code, Shop)],
  turns: [Turn],
  all: [(Code, Delivery)],
) {
  require are_from(state, roster, shops, turns) and are_gathered(state, all, shops, turns)
  require are_shorted_first(turns) and sharing.is_favor_kept(turns.map(turn => turn.share))
  claim promises.favors_the_shorted(state, all)

  spec lines = turns.map(turn => turn.share)
  prove every i, turn in turns {
    every j, other in turns {
      if turn.line.product == other.line.product
          and turn.last_time.packs > 0
          and other.last_time == Shortage {}
          and other.adjustment is none {
        i < j
          and lines[i].demand.outranks(lines[j].demand)
          and turn.share.keeps_up_with(other.share)
      }
    }
  }
}

// What the steps of a plan claim adds up to what it promises.
proof fn steps_are_sound(
  state: State,
  roster: Roster,
  shops: [(Code, Shop)],
  turns: [Turn],
  made: Plan,
) {
  require promises.is_for_each_order(state, shops.map(entry => entry.0))
  require every (code, shop) in shops { state.shops.row(code) == shop }
  require are_from(state, roster, shops, turns)
  require every number in 0..shops.size { has_turns(state, shops[number].0, number, turns) }
  require every turn in turns {
    turn.is_dealt(turn) and turn.is_justified(roster.products, shops, turns)
  }

  require every number in 0..roster.products.size {
    stock_left(roster.products, turns, number) >= 0
  }

  require every number in 0..shops.size { credit_left(shops, turns, number) >= 0 }
  require every number, entry in roster.products {
    made.shelves.get(entry.0) is some(shelf) and is_counted(shelf, entry.1, number, turns)
  }

  require every code, _ in made.shelves { roster.numbers.has(code) }
  require are_gathered(state, made.deliveries, shops, turns)
  require are_shorted_first(turns) and sharing.is_favor_kept(turns.map(turn => turn.share))
  claim promises.is_sound(state, made)

  shorted_are_favored(state, roster, shops, turns, made.deliveries)
  prove made.deliveries.map(entry => entry.0) == shops.map(entry => entry.0)
  prove every code: Code {
    promises.left(state, made.deliveries, code) == match roster.numbers.get(code) {
      some(number) => stock_left(roster.products, turns, number)
      none => state.products.row(code)?.stock else 0
    }
  } by {
    code_counts_as_number(state, roster, shops, turns, :paid, code)
    code_counts_as_number(state, roster, shops, turns, :free, code)
    drawn_is_paid_and_free(turns, roster.numbers.get(code) else 0)
  }

  prove every code: Code { promises.has_true_total(state, made, code) } by {
    code_counts_as_number(state, roster, shops, turns, :ordered, code)
    code_counts_as_number(state, roster, shops, turns, :paid, code)
    code_counts_as_number(state, roster, shops, turns, :free, code)
  }

  prove every number, (code, delivery) in made.deliveries {
    promises.is_within_credit(state, code, delivery)
  } by {
    prove every turn in turns { turn.cost(state, number) == turn.share.spent(number) }
  }
}
