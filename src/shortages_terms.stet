// The terms of `follow_return`'s claim, and the lemma that leads from it to what a return promises.
part of shortages

spec fn older(state: State, key: (Code, Code)) -> Shortage {
  state.older_shortages.row(key) else Shortage {}
}

spec fn is_older_moved(
  before: State,
  after: State,
  key: (Code, Code),
  delivery: Delivery,
  was: [ReturnedItem],
  now: [ReturnedItem],
) -> Bool {
  return_promises.follows(older(before, key), older(after, key), item_of(delivery, key.1), was, now)
}

// Once the return itself is saved, the favor has moved as promised.
pub proof fn favor_follows(
  before: State,
  after: State,
  date: Date,
  shop: Code,
  delivery: Delivery,
) {
  require before.deliveries.row((date, shop)) == delivery
  require identical(after.deliveries, before.deliveries)
  require after.returns.differs_only_at(before.returns, (date, shop))
  require every code: Code {
    after.shops.row(code)?.last_evening == before.shops.row(code)?.last_evening
  }

  require every key: (Code, Code) {
    if key.0 == shop
        and before.shops.row(shop)?.last_evening != date
        and is_latest(before, date, shop, key.1) {
      is_older_moved(
        before,
        after,
        key,
        delivery,
        items_back(before, date, shop),
        items_back(after, date, shop),
      )
    } else {
      older(after, key) == older(before, key)
    }
  }

  claim return_promises.is_favor_moved(before, after, date, shop, delivery)

  prove every product: Code {
    if before.shops.row(shop)?.last_evening == date {
      is_latest(before, date, shop, product)
    } else {
      not is_latest(before, date, shop, product)
        or not return_promises.has_product(before, shop, 0, product)
    }
  }
}
