// The terms in which the steps of a plan make their claims, and the lemmas that join those up.
part of planning

// Products have only been added, and each new one is as it's stored.
spec fn Roster.extends(self, earlier: Roster, state: State) -> Bool {
  earlier.products.size <= @products.size and every number, entry in @products {
    if number < earlier.products.size {
      entry == earlier.products[number]
    } else {
      state.products.row(entry.0) == entry.1
    }
  }
}

// The demand has this product's number, pack, price and offer.
spec fn has_terms_of(products: [(Code, Product)], code: Code, demand: Demand) -> Bool {
  (listed, product) = products.get(demand.product) else return false
  listed == code
    and demand.pack_size == product.pack_size
    and demand.pack_price == product.pack_price
    and match (product.offer, demand.bonus) {
      (some(offer), some(bonus)) => bonus.buy == offer.buy
        and bonus.free == offer.free
        and bonus.gift < products.size
        and products[bonus.gift].0 == offer.gift
      (none, none) => true
      else => false
    }
}

// The turn's demand is what its line asks for, after any adjustment for this shop.
spec fn Turn.asks_for(self, state: State, products: [(Code, Product)], shop: Code) -> Bool {
  has_terms_of(products, @line.product, @share.demand)
    and @adjustment == state.adjustments.row((shop, @line.product))
    and @share.demand.packs == min(@line.packs, @adjustment?.packs else @line.packs)
}

spec fn Turn.is_from(
  self,
  state: State,
  products: [(Code, Product)],
  shops: [(Code, Shop)],
) -> Bool {
  @share.demand.shop < shops.size and @asks_for(state, products, shops[@share.demand.shop].0)
}

spec fn turns_for(turns: [Turn], shop: Int, line: OrderLine) -> Int {
  turns.count(turn => turn.share.demand.shop == shop and turn.line == line)
}

// The shop with this code and number has one turn for each line of its order, and no other.
spec fn has_turns(state: State, code: Code, number: Int, turns: [Turn]) -> Bool {
  order = state.orders.row(code) else return false
  every line: OrderLine { turns_for(turns, number, line) == order.lines.count_of(line) }
}

// This is the same turn, after the deal.
spec fn Turn.is_dealt(self, before: Turn) -> Bool {
  @line == before.line
    and @adjustment == before.adjustment
    and @share.demand == before.share.demand
    and @share.packs <= @share.demand.packs
    and (@share.packs < @share.demand.packs) == (@share.stopped_by is not none)
}

spec fn Turn.has_item(self, item: Item) -> Bool {
  item.product == @line.product
    and item.ordered == @line.packs
    and item.adjustment == @adjustment
    and item.packs == @share.packs
    and item.stopped_by == @share.stopped_by
    and item.free_units == @share.demand.earns(@share.packs)
    and item.free_units + item.free_units_lost == @share.demand.earns(@line.packs)
}

// The delivery has the items of this shop's turns.
spec fn is_gathered(delivery: Delivery, shop: Int, turns: [Turn]) -> Bool {
  (every item in delivery.items {
    any turn in turns { turn.share.demand.shop == shop and turn.has_item(item) }
  })
    and every line: OrderLine {
      delivery.items.count(item => item.product == line.product and item.ordered == line.packs)
        == turns_for(turns, shop, line)
    }
}
