// Commits an evening: takes its plan's goods out of stock, charges the shops and files the plan.
part committing_terms

import time { Date }
import ./catalog { Code, Rupees }
import ./delivery { Delivery, Plan, Shelves }
import ./evening { Commit }
import ./planning
import ./promises
import ./shortages
import ./state { State }

// Carries out the plan as things stand, and returns its value. The store audits that as it's saved.
pub fn commit(edit state: State, date: Date, take record: Commit) -> Rupees {
  claim promises.is_sound_commit(old state, state, date)
  claim only_files_under(old state, state, date)

  made = planning.work_out(state, date)
  value = made.deliveries.sum(((_, delivery)) => delivery.value)
  carry_out(edit state, date, made, record)
  value
}

fn carry_out(edit state: State, date: Date, take made: Plan, take record: Commit) {
  claim if promises.is_sound(old state, old made) {
    promises.is_carried_out(old state, state, date, old made)
  }

  claim only_files_under(old state, state, date)

  take_stock(edit state, made.shelves)
  deliver(edit state, date, take made.deliveries)
  state.shelves.insert(date, made.shelves)
  state.commits.insert(date, record)
  _ = state.orders.remove_range(:all)
  _ = state.adjustments.remove_range(:all)
  state.evening = none
}

fn take_stock(edit state: State, taken: Shelves) {
  claim every code: Code {
    promises.has_stock(old state, state, code, stock_after(old state, taken, code))
  }

  for code, shelf in taken {
    found = state.products.update(code, product => { product.stock -= shelf.paid + shelf.free })
    if not found { panic("products are never removed") }
  }
}

fn deliver(edit state: State, date: Date, take all: List<(Code, Delivery)>) {
  claim if are_for(old state, old all) { are_delivered(old state, state, date, old all) }
  claim only_files_under(old state, state, date)

  for at, (code, delivery) in take all {
    invariant only_files_under(old state, state, date)
    invariant if are_for(old state, old all) {
      are_delivered(old state, state, date, (old all)[..at])
    }

    shortages.follow_commit(edit state, code, delivery)
    found = state.shops.update(code, shop => {
      shop.owes += delivery.value
      shop.last_evening = date
    })

    if not found { panic("shops are never removed") }
    if state.returns.has((date, code)) { panic("a return comes after its delivery") }
    state.deliveries.insert((date, code), delivery)
  }
}
