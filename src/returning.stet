// Works out what a return comes to, and keeps the books and the favor in step with it.
import error
import time { Date }
import ./books
import ./catalog { Code, Product }
import ./committed
import ./delivery { Delivery, Item, Shelves, Shortage }
import ./evening { Note }
import ./mistakes
import ./promises
import ./return_promises
import ./returned { FreeUnits, Return, ReturnedItem, ReturnLine }
import ./shortages
import ./state { State }

// Replaces any return of this delivery. If it fails, the change has to be thrown away.
pub fn record(
  edit state: State,
  date: Date,
  shop: Code,
  note: Note,
  lines: [ReturnLine],
) -> Return {
  claim if succeeds {
    return_promises.is_sound(old state, state, date, shop)
      and state.returns.row((date, shop)) == result
      and is_permutation(result.items.map(item => item.line), lines)
  }

  shelves = committed.shelves_on(state, date)
  delivery = committed.delivery_to(state, date, shop)
  items = work_out(delivery, shelves, lines)
  was = state.returns.get((date, shop))?.items else []
  shortages.follow_return(edit state, date, shop, delivery, was, items)
  move_books(edit state, shop, shelves, was, items)
  saved = Return { note, items }
  state.returns.put((date, shop), saved)
  proof shortages.favor_follows(old state, state, date, shop, delivery)
  saved
}

// If it fails, the change has to be thrown away.
pub fn remove(edit state: State, date: Date, shop: Code) {
  claim if succeeds {
    return_promises.is_sound(old state, state, date, shop)
      and state.returns.row((date, shop)) is none
  }

  was = error.found(state.returns.get((date, shop))).items
  delivery = committed.delivery_to(state, date, shop)
  shortages.follow_return(edit state, date, shop, delivery, was, [])
  move_books(edit state, shop, committed.shelves_on(state, date), was, [])
  state.returns.remove((date, shop))
  proof shortages.favor_follows(old state, state, date, shop, delivery)
}

fn work_out(delivery: Delivery, shelves: Shelves, lines: [ReturnLine]) -> List<ReturnedItem> {
  claim succeeds
    == (lines.all_distinct(line => line.product)
      and every line in lines { return_promises.is_supplied(delivery, line) })
  claim if succeeds {
    return_promises.are_settled(delivery, shelves, result)
      and is_permutation(result.map(item => item.line), lines)
  }

  var items = List<ReturnedItem>()
  for at, line in lines {
    invariant items.map(item => item.line) == lines[..at]
    invariant return_promises.are_settled(delivery, shelves, items)

    field = "lines[{at}]"
    ordered = delivery.items.first_where(it => it.product == line.product)
    supplied = if ordered?.packs == 0 { none } else { ordered }
    item = error.check_field("{field}.product", supplied, "isn't one that the shop got packs of")
    if items.any(earlier => earlier.line.product == line.product) {
      fail mistakes.repeated("{field}.product")
    }

    if not (1 <= line.refused + line.missed + line.damaged <= item.packs) {
      fail mistakes.in_field(field, "must return from 1 pack to the {item.packs} supplied")
    }

    items.push(settle(item, shelves[item.product].product, line))
  }

  items.sort_by(item => item.line.product[..])
  items
}

// `product` is as it was at the commit.
fn settle(item: Item, product: Product, line: ReturnLine) -> ReturnedItem {
  packs = line.refused + line.missed + line.damaged
  kept_packs = item.packs - packs
  our_fault = line.missed + line.damaged
  ReturnedItem {
    line,
    kept_packs,
    credit: product.pack_price * packs,
    free_back: unearned(item, product, kept_packs),
    shortage: Shortage {
      packs: item.shortage.packs + our_fault,
      empty_orders: if our_fault == item.packs {
        item.empty_orders_before + 1
      } else {
        item.shortage.empty_orders
      },
    },
  }
}

fn unearned(item: Item, product: Product, kept_packs: Int) -> FreeUnits? {
  offer = try product.offer
  units = item.free_units - kept_packs * product.pack_size / offer.buy * offer.free
  if units == 0 { none } else { FreeUnits { product: offer.gift, units } }
}

// Only the difference is applied. Undoing the old return first could take a stock below zero, where
// the corrected one wouldn't.
fn move_books(
  edit state: State,
  shop: Code,
  shelves: Shelves,
  was: [ReturnedItem],
  now: [ReturnedItem],
) {
  claim if succeeds {
    return_promises.is_stock_moved(old state, state, shelves, was, now)
      and return_promises.is_debt_moved(old state, state, shop, was, now)
  }

  var moves = returned.to_stock(now, shelves)
  for code, units in returned.to_stock(was, shelves) { moves.get_or_insert(code, 0) -= units }
  prove every code: Code {
    (moves.get(code) else 0)
      == return_promises.restocked(shelves, now, code)
        - return_promises.restocked(shelves, was, code)
  }

  for code, units in moves {
    invariant every other: Code {
      moved = if _rest.has(other) { 0 } else { moves.get(other) else 0 }
      promises.has_stock(
        old state,
        state,
        other,
        ((old state).products.row(other)?.stock else 0) + moved,
      )
    }

    _ = books.add_stock(edit state, code, units)
  }

  _ = books.add_debt(edit state, shop, returned.credit_for(was) - returned.credit_for(now))
}
