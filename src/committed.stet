// Looks up what an evening's commit filed, and fails with 404 if it isn't there.
import error
import time { Date }
import ./catalog { Code }
import ./delivery { Delivery, Shelves }
import ./state { State }

pub fn shelves_on(state: State, date: Date) -> Shelves {
  state.shelves.get(date)
    else fail error.new(404, "No such evening has been committed.", code: "not_found")
}

// Fails unless the shop got something on this evening.
pub fn delivery_to(state: State, date: Date, shop: Code) -> Delivery {
  if state.deliveries.get((date, shop)) is some(delivery) and not delivery.is_empty() {
    return delivery
  }

  fail error.new(404, "Nothing was committed for that shop on that evening.", code: "not_found")
}

pub fn carried_by(state: State, date: Date, van: Code) -> List<(Code, Delivery)> {
  var carried = List<(Code, Delivery)>()
  for row in state.deliveries.all().under(date) {
    delivery = row.value()
    if delivery.van == van { carried.push((row.key().1, delivery)) }
  }

  if carried.all(((_, delivery)) => delivery.is_empty()) {
    fail error.new(404, "That van has nothing to carry.", code: "not_found")
  }

  carried
}
