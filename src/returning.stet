// Works out what a return comes to, and keeps the books and the favor in step with it.
part returning_terms

import error
import time { Date }
import ./catalog { Code, Product }
import ./delivery { Delivery, Item, Shelves, Shortage }
import ./evening { Note }
import ./history
import ./orders
import ./planning
import ./products
import ./promises { items_back }
import ./return_promises { is_latest, item_of }
import ./returned { FreeUnits, Return, ReturnedItem, ReturnLine }
import ./shops
import ./state { State }

// Fails unless the shop got something on this evening.
pub fn delivery_to(state: State, date: Date, shop: Code) -> Delivery {
  if state.deliveries.get((date, shop)) is some(delivery) and not delivery.is_empty() {
    return delivery
  }

  fail error.new(404, "Nothing was committed for that shop on that evening.", code: "not_found")
}

// Replaces any return of this delivery. If it fails, the change has to be thrown away.
pub fn record(
  edit state: State,
  date: Date,
  shop: Code,
  note: Note,
  lines: [ReturnLine],
) -> Return {
  claim if succeeds {
    return_promises.is_sound(old state, state, date, shop)
      and state.returns.row((date, shop)) == result
      and is_permutation(result.items.map(item => item.line), lines)
  }

  shelves = history.shelves_on(state, date)
  delivery = delivery_to(state, date, shop)
  items = work_out(delivery, shelves, lines)
  was = state.returns.get((date, shop))?.items else []
  move_favor(edit state, date, shop, delivery, was, items)
  move_books(edit state, shop, shelves, was, items)
  saved = Return { note, items }
  state.returns.put((date, shop), saved)
  proof favor_follows(old state, state, date, shop, delivery)
  saved
}

// If it fails, the change has to be thrown away.
pub fn remove(edit state: State, date: Date, shop: Code) {
  claim if succeeds {
    return_promises.is_sound(old state, state, date, shop)
      and state.returns.row((date, shop)) is none
  }

  was = error.found(state.returns.get((date, shop))).items
  delivery = delivery_to(state, date, shop)
  move_favor(edit state, date, shop, delivery, was, [])
  move_books(edit state, shop, history.shelves_on(state, date), was, [])
  state.returns.remove((date, shop))
  proof favor_follows(old state, state, date, shop, delivery)
}

fn work_out(delivery: Delivery, shelves: Shelves, lines: [ReturnLine]) -> List<ReturnedItem> {
  claim succeeds
    == (lines.all_distinct(line => line.product)
      and every line in lines { return_promises.is_supplied(delivery, line) })
  claim if succeeds {
    return_promises.are_settled(delivery, shelves, result)
      and is_permutation(result.map(item => item.line), lines)
  }

  var items = List<ReturnedItem>()
  for at, line in lines {
    invariant items.map(item => item.line) == lines[..at]
    invariant return_promises.are_settled(delivery, shelves, items)

    field = "lines[{at}]"
    ordered = delivery.items.first_where(it => it.product == line.product)
    supplied = if ordered?.packs == 0 { none } else { ordered }
    item = error.check_field("{field}.product", supplied, "isn't one that the shop got packs of")
    if items.any(earlier => earlier.line.product == line.product) {
      fail orders.repeated("{field}.product")
    }

    if not (1 <= line.refused + line.missed + line.damaged <= item.packs) {
      mistake = error.bad_request("must return from 1 pack to the {item.packs} supplied")
      fail error.with_field(mistake, field)
    }

    items.push(settle(item, shelves[item.product].product, line))
  }

  items.sort_by(item => item.line.product[..])
  items
}

// `product` is as it was at the commit.
fn settle(item: Item, product: Product, line: ReturnLine) -> ReturnedItem {
  packs = line.refused + line.missed + line.damaged
  kept_packs = item.packs - packs
  our_fault = line.missed + line.damaged
  ReturnedItem {
    line,
    kept_packs,
    credit: product.pack_price * packs,
    free_back: unearned(item, product, kept_packs),
    shortage: Shortage {
      packs: item.shortage.packs + our_fault,
      empty_evenings: if our_fault == item.packs {
        item.earlier_run + 1
      } else {
        item.shortage.empty_evenings
      },
    },
  }
}

fn unearned(item: Item, product: Product, kept_packs: Int) -> FreeUnits? {
  offer = try product.offer
  units = item.free_units - kept_packs * product.pack_size / offer.buy * offer.free
  if units == 0 { none } else { FreeUnits { product: offer.gift, units } }
}

// Only the difference is applied. Undoing the old return first could take a stock below zero, where
// the corrected one wouldn't.
fn move_books(
  edit state: State,
  shop: Code,
  shelves: Shelves,
  was: [ReturnedItem],
  now: [ReturnedItem],
) {
  claim if succeeds {
    return_promises.is_stock_moved(old state, state, shelves, was, now)
      and return_promises.is_debt_moved(old state, state, shop, was, now)
  }

  var moves = returned.to_stock(now, shelves)
  for code, units in returned.to_stock(was, shelves) { moves.get_or_insert(code, 0) -= units }
  prove every code: Code {
    (moves.get(code) else 0)
      == return_promises.restocked(shelves, now, code)
        - return_promises.restocked(shelves, was, code)
  }

  for code, units in moves {
    invariant every other: Code {
      moved = if _rest.has(other) { 0 } else { moves.get(other) else 0 }
      promises.has_stock(
        old state,
        state,
        other,
        ((old state).products.row(other)?.stock else 0) + moved,
      )
    }

    _ = products.add_stock(edit state, code, units)
  }

  _ = shops.add_debt(edit state, shop, returned.credit_for(was) - returned.credit_for(now))
}

// A plan reads the return of a shop's last delivery itself. An earlier delivery's shortages have
// been kept with the older ones, and are moved by the difference, so that one which an earlier
// version forgot doesn't come back.
fn move_favor(
  edit state: State,
  date: Date,
  shop: Code,
  delivery: Delivery,
  was: [ReturnedItem],
  now: [ReturnedItem],
) {
  claim every key: (Code, Code) {
    if key.0 == shop
        and state.shops.row(shop)?.last_evening != date
        and is_latest(old state, date, shop, key.1) {
      is_older_moved(old state, state, key, delivery, was, now)
    } else {
      older(state, key) == older(old state, key)
    }
  }

  if state.shops.get(shop)?.last_evening == date { return }
  ordered = Set.of(delivery.items.map(item => item.product))
  latest = not_ordered_since(state, date, shop, ordered)
  for product in latest {
    invariant every key: (Code, Code) {
      if key.0 == shop and latest.has(key.1) and not _rest.has(key.1) {
        is_older_moved(old state, state, key, delivery, was, now)
      } else {
        older(state, key) == older(old state, key)
      }
    }

    item = delivery.items.first_where(it => it.product == product)
      else panic("that's one of its products")
    (before, after) = (returned.shortage_of(item, was), returned.shortage_of(item, now))
    if before == after { continue }
    kept = state.older_shortages.get((shop, product)) else Shortage {}
    planning.keep_shortage(edit state, shop, product, Shortage {
      ..after,
      packs: kept.packs + after.packs - before.packs,
    })
  }
}

// Those of these products that no later order of the shop's has had. A date says nothing of the
// order of the commits, but each delivery names the shop's one before it.
fn not_ordered_since(state: State, date: Date, shop: Code, take codes: Set<Code>) -> Set<Code> {
  claim every code: Code {
    result.has(code) == ((old codes).has(code) and is_latest(state, date, shop, code))
  }

  var evening = state.shops.get(shop)?.last_evening
  spec var steps = 0
  while evening != date and not codes.is_empty() {
    invariant steps >= 0 and evening == return_promises.evening_back(state, shop, steps)
    invariant every earlier in 0..steps {
      return_promises.evening_back(state, shop, earlier) != date
    }

    invariant every code: Code {
      codes.has(code)
        == ((old codes).has(code) and return_promises.is_absent(state, shop, code, steps))
    }

    key = (evening else panic("a shop's deliveries lead back to its first"), shop)
    later = state.deliveries.get(key) else panic("deliveries are never removed")
    spec left = codes
    for at, item in later.items {
      invariant every code: Code {
        codes.has(code) == (left.has(code) and later.items[..at].all(it => it.product != code))
      }

      _ = codes.swap_remove(item.product)
    }

    evening = later.shop.last_evening
    spec steps += 1
  }

  codes
}
