// Where a shop's shortage of each product is kept, and how a commit or a return moves it. It's that
// of the shop's latest committed order with the product, and is in the first of these that has it:
//
// 1. The return of the shop's last delivery, in `State.returns`.
// 2. That delivery, in `State.deliveries`.
// 3. `State.older_shortages`, which only this module writes.
part shortages_terms

import time { Date }
import ./catalog { Code, Shop }
import ./delivery { Delivery, Item, Shortage }
import ./promises { items_back }
import ./return_promises { is_latest, item_of }
import ./returned { ReturnedItem }
import ./state { State }

// One shop's shortages. `recent` is the items of its last delivery, with the shortages that any
// return has left them, so that those are read just once for all of its lines.
pub data Shortages { shop: Code, recent: List<Item> }

pub fn of_shop(state: State, code: Code, shop: Shop) -> Shortages {
  claim result.shop == code
  claim if state.shops.row(code) == shop {
    every product: Code {
      promises.last_shortage(state, code, product)
        == (promises.shortage_in(result.recent, product)
          else state.older_shortages.row((code, product))
          else Shortage {})
    }
  }

  Shortages { shop: code, recent: recent_items(state, code, shop) }
}

fn recent_items(state: State, code: Code, shop: Shop) -> List<Item> {
  date = shop.last_evening else return []
  delivery = state.deliveries.get((date, code)) else panic("deliveries are never removed")
  back = state.returns.get((date, code)) else return delivery.items
  delivery.items.map(item => Item { ..item, shortage: returned.shortage_of(item, back.items) })
}

pub fn Shortages.of_product(self, state: State, product: Code) -> Shortage {
  if @recent.first_where(item => item.product == product) is some(item) { return item.shortage }
  state.older_shortages.get((@shop, product)) else Shortage {}
}

// This delivery is about to become the shop's last, so the one before it won't be read again. What
// that recorded of the products that this one lacks is kept with the older shortages.
pub fn follow_commit(edit state: State, code: Code, delivery: Delivery) {
  claim every key: (Code, Code) {
    key.0 == code or state.older_shortages.row(key) == (old state).older_shortages.row(key)
  }

  claim if state.shops.row(code) == delivery.shop {
    every product: Code {
      promises.shortage_in(delivery.items, product) is not none
        or (state.older_shortages.row((code, product)) else Shortage {})
          == promises.last_shortage(old state, code, product)
    }
  }

  // It goes backward so that a product's first item would count, as it does in a plan.
  earlier = of_shop(state, code, delivery.shop).recent
  for at, Item { product, shortage, .. } in reverse earlier {
    invariant every other: Code {
      promises.shortage_in(delivery.items, other) is not none
        or (state.older_shortages.row((code, other)) else Shortage {})
          == (promises.shortage_in(earlier[at..], other)
            else (old state).older_shortages.row((code, other))
            else Shortage {})
    }

    if delivery.items.any(item => item.product == product) { continue }
    save_older(edit state, code, product, shortage)
  }
}

// This delivery's return is about to go from `was` to `now`. If it's the shop's last, saving the
// return is enough. Otherwise its shortages are among the older ones, and are moved by the
// difference, so that one which an earlier version forgot doesn't come back.
pub fn follow_return(
  edit state: State,
  date: Date,
  shop: Code,
  delivery: Delivery,
  was: [ReturnedItem],
  now: [ReturnedItem],
) {
  claim every key: (Code, Code) {
    if key.0 == shop
        and state.shops.row(shop)?.last_evening != date
        and is_latest(old state, date, shop, key.1) {
      is_older_moved(old state, state, key, delivery, was, now)
    } else {
      older(state, key) == older(old state, key)
    }
  }

  if state.shops.get(shop)?.last_evening == date { return }
  ordered = Set.of(delivery.items.map(item => item.product))
  latest = not_ordered_since(state, date, shop, ordered)
  for product in latest {
    invariant every key: (Code, Code) {
      if key.0 == shop and latest.has(key.1) and not _rest.has(key.1) {
        is_older_moved(old state, state, key, delivery, was, now)
      } else {
        older(state, key) == older(old state, key)
      }
    }

    item = delivery.items.first_where(it => it.product == product)
      else panic("that's one of its products")
    (before, after) = (returned.shortage_of(item, was), returned.shortage_of(item, now))
    if before == after { continue }
    kept = state.older_shortages.get((shop, product)) else Shortage {}
    save_older(edit state, shop, product, Shortage {
      ..after,
      packs: kept.packs + after.packs - before.packs,
    })
  }
}

// Those of these products that no later order of the shop's has had. A date says nothing of the
// order of the commits, but each delivery names the shop's one before it.
fn not_ordered_since(state: State, date: Date, shop: Code, take codes: Set<Code>) -> Set<Code> {
  claim every code: Code {
    result.has(code) == ((old codes).has(code) and is_latest(state, date, shop, code))
  }

  var evening = state.shops.get(shop)?.last_evening
  spec var steps = 0
  while evening != date and not codes.is_empty() {
    invariant steps >= 0 and evening == return_promises.evening_back(state, shop, steps)
    invariant every earlier in 0..steps {
      return_promises.evening_back(state, shop, earlier) != date
    }

    invariant every code: Code {
      codes.has(code)
        == ((old codes).has(code) and return_promises.is_absent(state, shop, code, steps))
    }

    key = (evening else panic("a shop's deliveries lead back to its first"), shop)
    later = state.deliveries.get(key) else panic("deliveries are never removed")
    spec left = codes
    for at, item in later.items {
      invariant every code: Code {
        codes.has(code) == (left.has(code) and later.items[..at].all(it => it.product != code))
      }

      _ = codes.swap_remove(item.product)
    }

    evening = later.shop.last_evening
    spec steps += 1
  }

  codes
}

fn save_older(edit state: State, shop: Code, product: Code, shortage: Shortage) {
  if shortage == Shortage {} {
    state.older_shortages.remove((shop, product))
  } else {
    state.older_shortages.put((shop, product), shortage)
  }
}
