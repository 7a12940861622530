// These tests break the rules on purpose. The routes never do, so nothing else would notice if a
// rule were weakened or removed.
import ./catalog { Offer }
import ./delivery { Item }
import ./evening { OrderLine }
import ./planning

fn monday() -> Date { Date.of(2027, 3, 1) else panic("that's a date") }

// A closed evening on which Anand has ordered three packs of soap, and there's stock for two.
fn closed_evening() -> State {
  var state = State { evening: Evening { date: monday(), takes_orders: false } }
  offer = Offer { buy: 12, free: 1, gift: "soap" }
  state.products.put("soap", Product {
    name: "Soap",
    pack_size: 12,
    pack_price: 120,
    offer,
    stock: 30,
  })

  state.routes.put("north", Route { salesperson: "ravi", van: "van-1" })
  state.shops.put("anand", Shop {
    name: "Anand",
    route: "north",
    stop: 1,
    credit_limit: 360,
    owes: 0,
  })

  state.orders.put("anand", Order { lines: [OrderLine { product: "soap", packs: 3 }] })
  state
}

fn committed(before: State) -> State {
  var after = copy before
  commit = Commit { at: Moment.epoch(), by: "meera" }
  planning.carry_out(edit after, monday(), planning.plan(before, monday()), commit)
  after
}

// The rule that refuses this change, or "" if none does.
fn broken_rule(before: State, take after: State) -> Text {
  var tx = saved_state.fake_tx("meera", Moment.epoch(), manager_role)
  saved_state.run_rules(before, after, edit tx)
  tx.broken_rule.map(broken => Text(broken.text())) else ""
}

// The same for a commit whose result is then tampered with.
fn tampered(tamper: fn(edit State)) -> Text {
  var after = committed(closed_evening())
  tamper(edit after)
  broken_rule(closed_evening(), after)
}

fn with_bad_item(tamper: fn(edit Item)) -> Text {
  tampered(state => {
    _ = state.deliveries.update((monday(), "anand"), delivery => tamper(edit delivery.items[0]))
  })
}

test "an honest commit passes the audit" {
  expect tampered(_ => {}) == ""
}

test "the audit refuses a wrong item" {
  expect with_bad_item(item => item.packs = 4) == "a shop gets no more than it ordered"
  expect with_bad_item(item => item.ordered = 4) == "a shop gets no more than it ordered"
  expect with_bad_item(item => item.free_units = 3) == "free goods follow what's supplied"
  expect with_bad_item(item => item.stopped_by = none) == "every cut has a reason"
}

test "the audit refuses books that don't add up" {
  expect tampered(state => { _ = state.products.update("soap", soap => soap.stock += 2) })
    == "the stock falls by the paid and free units"
  expect tampered(state => { _ = state.shops.update("anand", shop => shop.owes += 0.01) })
    == "a shop is charged for its paid packs"
  expect tampered(state => state.deliveries.remove((monday(), "anand")))
    == "every order is accounted for"
  expect tampered(state => state.evening = closed_evening().evening)
    == "a commit ends a closed evening"
}

test "the audit refuses a delivery past the credit limit" {
  var before = closed_evening()
  _ = before.shops.update("anand", shop => shop.credit_limit = 239.99)
  expect broken_rule(before, committed(closed_evening())) == "a delivery is within the credit limit"
}

test "a committed evening never changes" {
  before = committed(closed_evening())
  var after = copy before
  match each(0..3) {
    0 => after.commits.remove(monday())
    1 => after.shelves.put(monday(), Map())
    else => _ = after.deliveries.update((monday(), "anand"), delivery => delivery.van = "van-2")
  }

  expect broken_rule(before, after) == "only a commit adds to the history, and nothing alters it"
}

test "a closed evening's orders don't change" {
  var after = closed_evening()
  after.orders.remove("anand")
  expect broken_rule(closed_evening(), after) == "orders change only while the evening takes them"
}

test "a depot has at most 3,000 shops" {
  var after = closed_evening()
  shop = after.shops.get("anand") else panic("Anand is a shop")
  count = each(3_000, 3_001)
  for number in 1..count { after.shops.put("shop-{number}", shop) }
  expect (broken_rule(closed_evening(), after) == "") == (count == 3_000)
}

test "no order outlasts its evening" {
  var after = closed_evening()
  after.evening = none
  expect broken_rule(closed_evening(), after) == "no order or adjustment outlasts its evening"
}
