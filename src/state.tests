// These tests break the rules on purpose. The routes never do, so nothing else would notice if a
// rule were weakened or removed.
import ./catalog { CreditLimit, Offer, Packs, Rupees, Stock }
import ./committing
import ./cuts
import ./delivery { Item, Plan, Shelf, Shortage }
import ./drawn { Depot, Few, monday, shop_codes }
import ./evening { OrderLine }
import ./loading
import ./planning
import ./returned { ReturnLine }
import ./returning
import ./sharing { Obstacle }

// A closed evening on which Anand has ordered three packs of soap, and there's stock for two.
fn closed_evening() -> State {
  var state = State { evening: Evening { date: monday(), takes_orders: false } }
  offer = Offer { buy: 12, free: 1, gift: "soap" }
  state.products.put("soap", Product {
    name: "Soap",
    pack_size: 12,
    pack_price: 120,
    offer,
    stock: 30,
  })

  state.routes.put("north", Route { salesperson: "ravi", van: "van-1" })
  state.shops.put("anand", Shop {
    name: "Anand",
    route: "north",
    stop: 1,
    credit_limit: 360,
    owes: 0,
  })

  state.orders.put("anand", Order { lines: [OrderLine { product: "soap", packs: 3 }] })
  state
}

fn committed(before: State) -> State {
  var after = copy before
  _ = committing.commit(edit after, monday(), Commit { at: Moment.epoch(), by: "meera" })
  after
}

// The rule that refuses this change, or "" if none does.
fn broken_rule(before: State, take after: State) -> Text {
  var tx = saved_state.fake_tx("meera", Moment.epoch(), manager_role)
  saved_state.run_rules(before, after, edit tx)
  tx.broken_rule.map(broken => Text(broken.text())) else ""
}

// The same for a commit whose result is then tampered with.
fn tampered(tamper: fn(edit State)) -> Text {
  var after = committed(closed_evening())
  tamper(edit after)
  broken_rule(closed_evening(), after)
}

fn with_bad_item(tamper: fn(edit Item)) -> Text {
  tampered(state => {
    _ = state.deliveries.update((monday(), "anand"), delivery => tamper(edit delivery.items[0]))
  })
}

test "an honest commit passes the audit" {
  expect tampered(_ => {}) == ""
}

test "the audit refuses a wrong item" {
  expect with_bad_item(item => item.packs = 4) == "a shop gets no more than it ordered"
  expect with_bad_item(item => item.ordered = 4) == "a shop gets no more than it ordered"
  expect with_bad_item(item => item.free_units = 3) == "free goods follow what's supplied"
  expect with_bad_item(item => item.free_units_lost = 0) == "free goods follow what's supplied"
  expect with_bad_item(item => item.stopped_by = none) == "every cut has a reason"
}

// The rule that refuses the commit of `planned`'s plan, if the evening was really `actual`.
fn planned_from(planned: State, actual: State) -> Text { broken_rule(actual, committed(planned)) }

// The closed evening with another stock of soap, and another credit limit for Anand.
fn evening_with(stock: Stock, credit_limit: CreditLimit) -> State {
  var state = closed_evening()
  _ = state.products.update("soap", soap => soap.stock = stock)
  _ = state.shops.update("anand", shop => shop.credit_limit = credit_limit)
  state
}

// There's stock and credit for the whole order, but the manager has fixed its quantity.
fn fixed_at(packs: Packs, note: Str = "Kept back.") -> State {
  var state = evening_with(39, 360)
  state.adjustments.put(("anand", "soap"), Adjustment { packs, note })
  state
}

test "the audit refuses a delivery that ignores or invents an adjustment" {
  rule = "a delivery follows the manager's adjustments"
  expect planned_from(fixed_at(1), actual: fixed_at(1)) == ""
  expect planned_from(evening_with(39, 360), actual: fixed_at(1)) == rule
  expect planned_from(fixed_at(1), actual: evening_with(39, 360)) == rule
  expect planned_from(fixed_at(1), actual: fixed_at(2)) == rule
  expect planned_from(fixed_at(1, "Another note."), actual: fixed_at(1)) == rule

  // This one is in full, though it quotes the manager's lower quantity.
  var after = committed(fixed_at(3))
  _ = after.deliveries.update((monday(), "anand"), delivery => {
    delivery.items[0].adjustment = Adjustment { packs: 1, note: "Kept back." }
  })

  expect broken_rule(fixed_at(1), after) == rule
}

// A third pack takes 38 units, or 39 with its free one, and Rs 360 of credit.
test "the audit accepts a cut's reason only if it's true" {
  reason = each(Obstacle.all)
  (stock, credit_limit, true_reasons): (Stock, CreditLimit, List<Obstacle>) = each(
    (37, 360, [:stock, :free_goods]),
    (38, 360, [:free_goods]),
    (39, 359.99, [:credit]),
    (39, 360, []),
  )

  before = evening_with(stock, credit_limit)
  var held_back = copy before
  held_back.adjustments.put(("anand", "soap"), Adjustment { packs: 2, note: "Kept back." })
  var after = committed(held_back)
  _ = after.deliveries.update((monday(), "anand"), delivery => {
    edit item = delivery.items[0]
    (item.adjustment, item.stopped_by) = (none, reason)
    if reason == :credit { item.shortage = Shortage {} }
  })

  expect broken_rule(before, after)
    == if true_reasons.has(reason) { "" } else { "a cut's reason is true" }
}

test "the audit refuses to blame free goods that the next pack wouldn't earn" {
  var before = closed_evening()
  offer = each(none, some(Offer { buy: 24, free: 1, gift: "soap" }))
  _ = before.products.update("soap", soap => soap.offer = offer)
  var after = committed(before)
  expect broken_rule(before, copy after) == ""
  _ = after.deliveries.update((monday(), "anand"), it => it.items[0].stopped_by = :free_goods)
  expect broken_rule(before, after) == "a cut's reason is true"
}

test "the audit refuses more than is in stock" {
  expect broken_rule(evening_with(25, 360), committed(closed_evening()))
    == "the paid and free units are in stock"
}

test "the audit refuses books that don't add up" {
  expect tampered(state => { _ = state.products.update("soap", soap => soap.stock += 2) })
    == "the stock falls by the paid and free units"
  expect tampered(state => { _ = state.shops.update("anand", shop => shop.owes += 0.01) })
    == "a shop is charged for its paid packs"
  expect tampered(state => state.deliveries.remove((monday(), "anand")))
    == "every order is accounted for"
  expect tampered(state => state.evening = closed_evening().evening)
    == "a commit ends a closed evening"
}

test "the audit refuses a delivery past the credit limit" {
  var after = committed(closed_evening())
  _ = after.deliveries.update((monday(), "anand"), delivery => delivery.shop.credit_limit = 239.99)
  expect broken_rule(evening_with(30, 239.99), after) == "a delivery is within the credit limit"
}

test "the audit refuses a wrong shortage" {
  rule = "a shop's shortages are saved for its next order"
  expect with_bad_item(item => item.shortage.packs = each(0, 2)) == rule
  expect with_bad_item(item => item.shortage.empty_orders = 1) == rule
  expect tampered(state => {
    _ = state.shops.update("anand", shop => shop.last_evening = none)
  }) == rule

  // A cut for credit earns no favor.
  before = evening_with(39, 240)
  var after = committed(before)
  _ = after.deliveries.update((monday(), "anand"), it => it.items[0].shortage.packs = 1)
  expect broken_rule(before, after) == rule
}

const fourth_miss = Shortage { packs: 3, empty_orders: 4 }

// The closed evening with no soap, after a Sunday on which Anand ordered only this product.
fn after_sunday(product: Code, shortage: Shortage) -> State {
  var state = evening_with(0, 360)
  sunday = monday().plus_days(-1) else panic("that's a date")
  var last_time = committed(state).deliveries.get((monday(), "anand")) else panic("Anand ordered")
  last_time.items[0].product = product
  last_time.items[0].shortage = shortage
  state.deliveries.put((sunday, "anand"), last_time)
  _ = state.shops.update("anand", shop => shop.last_evening = sunday)
  state
}

test "the audit follows a run of orders that got nothing" {
  // The older shortage counts only if Sunday's order had no soap.
  (product, older_run) = each(("soap", 0), ("soap", 3), ("tea", 4))
  var before = after_sunday(product, fourth_miss)
  if older_run > 0 {
    before.older_shortages.put(("anand", "soap"), Shortage { packs: 1, empty_orders: older_run })
  }

  run = each(0, 1, 4, 5, 6)
  var after = committed(before)
  _ = after.deliveries.update((monday(), "anand"), it => it.items[0].shortage.empty_orders = run)
  expect broken_rule(before, after)
    == if run == 5 { "" } else { "a shop's shortages are saved for its next order" }
}

test "the audit refuses a commit that loses, invents or revives a shortage" {
  on_sunday = each(fourth_miss, Shortage {})
  var before = after_sunday("tea", on_sunday)
  for key in [("anand", "tea"), ("anand", "oil"), ("bala", "oil")] {
    before.older_shortages.put((key.0, key.1), Shortage { packs: 1 })
  }

  var after = committed(before)
  expect broken_rule(before, copy after) == ""
  match each(0..5) {
    0 => after.older_shortages = copy before.older_shortages
    1 => after.older_shortages.put(("anand", "tea"), Shortage { packs: 3 })
    2 => after.older_shortages.remove(("anand", "oil"))
    3 => after.older_shortages.remove(("bala", "oil"))
    else => after.older_shortages.put(("anand", "salt"), fourth_miss)
  }

  expect broken_rule(before, after) == "a shortage is kept until its product is next ordered"
}

test "nothing but a commit or a return changes a shop's favor" {
  var before = after_sunday("tea", fourth_miss)
  before.older_shortages.put(("anand", "oil"), fourth_miss)
  var after = copy before
  match each(0..4) {
    0 => after.older_shortages.remove(("anand", "oil"))
    1 => after.older_shortages.put(("anand", "soap"), fourth_miss)
    2 => after.shops.remove("anand")
    else => _ = after.shops.update("anand", shop => shop.last_evening = none)
  }

  expect broken_rule(before, after) == "only a commit or a return changes a shop's favor"
}

test "a return changes favor only for its own shop, and its missed or damaged products" {
  before = committed(closed_evening())
  missed = each(0, 1)
  var after = copy before
  _ = returning.record(edit after, monday(), "anand", "No.", [
    ReturnLine { product: "soap", refused: 1, missed },
  ])
  expect broken_rule(before, copy after) == ""

  (shop, product): (Code, Code) = each(("anand", "soap"), ("anand", "tea"), ("bala", "soap"))
  after.older_shortages.put((shop, product), fourth_miss)
  expect (broken_rule(before, after) == "") == ((shop, product, missed) == ("anand", "soap", 1))
}

test "a return doesn't bring back a shortage that an earlier version forgot" {
  var state = committed(closed_evening())
  tuesday = monday().plus_days(1) else panic("that's a date")
  state.products.put("tea", Product {
    name: "Tea",
    pack_size: 1,
    pack_price: 10,
    offer: none,
    stock: 1,
  })

  state.orders.put("anand", Order { lines: [OrderLine { product: "tea", packs: 1 }] })
  _ = committing.commit(edit state, tuesday, Commit { at: Moment.epoch(), by: "meera" })
  expect state.older_shortages.get(("anand", "soap")) == Shortage { packs: 1 }
  state.older_shortages.remove(("anand", "soap"))

  for missed in [0, 1, 0] {
    _ = returning.record(edit state, monday(), "anand", "No.", [
      ReturnLine { product: "soap", refused: 1, missed },
    ])
    expect (state.older_shortages.get(("anand", "soap"))?.packs else 0) == missed
  }
}

test "the audit refuses a commit that changes a return" {
  expect tampered(state => state.returns.put((monday(), "anand"), Return {
    note: "No.",
    items: [],
  })) == "a commit changes no return"
}

fn with_bad_shelves(tamper: fn(edit Shelves)) -> Text {
  tampered(state => {
    _ = state.shelves.update(monday(), shelves => tamper(edit shelves))
  })
}

test "the audit refuses wrong product totals" {
  rule = "the product totals are those of the deliveries"
  expect with_bad_shelves(shelves => shelves["soap"].ordered -= 12) == rule
  expect with_bad_shelves(shelves => shelves["soap"].paid += 1) == rule
  expect with_bad_shelves(shelves => shelves["soap"].free = 0) == rule
  expect with_bad_shelves(shelves => shelves["soap"].product.stock = 4) == rule
  expect with_bad_shelves(shelves => shelves["soap"].product.pack_price = 119) == rule
  expect with_bad_shelves(shelves => shelves.clear()) == rule
  expect with_bad_shelves(shelves => shelves["tea"] = Shelf { product: shelves["soap"].product })
    == rule
  expect tampered(state => state.shelves.remove(monday())) == rule
}

test "the audit refuses a delivery that misquotes its shop, or is on another van" {
  broken = tampered(state => {
    _ = state.deliveries.update((monday(), "anand"), delivery => match each(0..3) {
      0 => delivery.van = "van-2"
      1 => delivery.shop.credit_limit = 300
      else => delivery.shop.owes = 1
    })
  })

  expect broken == "a delivery has its shop's details and van"
}

test "the audit refuses a charge to a shop that didn't order" {
  var before = closed_evening()
  before.shops.put("bala", before.shops.get("anand") else panic("Anand is a shop"))
  var after = committed(before)
  _ = after.shops.update("bala", shop => shop.owes += 1)
  expect broken_rule(before, after) == "a shop that didn't order is left alone"
}

// The rule that keeps the closed evening's plan from being shown, once it's been tampered with.
fn with_bad_plan(tamper: fn(edit Plan)) -> Text {
  var plan = planning.plan(closed_evening(), monday())
  tamper(edit plan)
  audit.check_plan(closed_evening(), plan) catch broken { return broken.rule }
  ""
}

test "the audit refuses a wrong plan before it's committed" {
  expect with_bad_plan(_ => {}) == ""
  expect with_bad_plan(plan => plan.deliveries.clear()) == "every order is accounted for"
  expect with_bad_plan(plan => plan.deliveries.push(plan.deliveries[0]))
    == "every order is accounted for"
  expect with_bad_plan(plan => plan.deliveries[0].1.items[0].free_units = 3)
    == "free goods follow what's supplied"
  expect with_bad_plan(plan => plan.deliveries[0].1.items[0].stopped_by = :credit)
    == "a cut's reason is true"
  expect with_bad_plan(plan => plan.deliveries[0].1.value = 0)
    == "a shop is charged for its paid packs"
  expect with_bad_plan(plan => plan.shelves["soap"].free = 0)
    == "the product totals are those of the deliveries"
}

test "a committed evening never changes" {
  before = committed(closed_evening())
  var after = copy before
  match each(0..3) {
    0 => after.commits.remove(monday())
    1 => after.shelves.put(monday(), Map())
    else => _ = after.deliveries.update((monday(), "anand"), delivery => delivery.van = "van-2")
  }

  expect broken_rule(before, after) == "only a commit adds to the history, and nothing alters it"
}

test "a closed evening's orders don't change" {
  var after = closed_evening()
  after.orders.remove("anand")
  expect broken_rule(closed_evening(), after) == "orders change only while the evening takes them"
}

test "a depot has at most 3,000 shops" {
  var after = closed_evening()
  shop = after.shops.get("anand") else panic("Anand is a shop")
  count = each(3_000, 3_001)
  for number in 1..count { after.shops.put("shop-{number}", shop) }
  expect (broken_rule(closed_evening(), after) == "") == (count == 3_000)
}

test "no change gives a blank name, but one that's already saved may stay" {
  var after = closed_evening()
  if each(false, true) {
    _ = after.products.update("soap", soap => soap.name = " ")
  } else {
    _ = after.shops.update("anand", shop => shop.name = " ")
  }

  expect broken_rule(closed_evening(), copy after) == "no product or shop is given a blank name"
  expect broken_rule(after, committed(after)) == ""
}

test "no order outlasts its evening" {
  var after = closed_evening()
  after.evening = none
  expect broken_rule(closed_evening(), after) == "no order or adjustment outlasts its evening"
}

// Each shop already owes something, which may be more than its limit.
fn in_debt(depot: Depot, debts: [Few]) -> State {
  var state = depot.state()
  for at, code in shop_codes {
    _ = state.shops.update(code, shop => shop.owes = Rupees(debts[at]))
  }

  state
}

fn stock_of(state: State, code: Code) -> Int {
  (state.products.get(code) else panic("that's a product")).stock
}

test "any evening passes the audit, and the van holds just what left the shelves" (
  depot: Depot,
  debts: [Few; 3],
) {
  before = in_debt(depot, debts)
  (plan, after) = (planning.plan(before, monday()), committed(before))
  expect broken_rule(before, copy after) == ""

  load = loading.list_for(plan.deliveries, plan.shelves).load
  for code in before.products.all().keys() {
    loaded = load.sum(line => if line.product == code { line.units } else { 0 })
    expect loaded == stock_of(before, code) - stock_of(after, code)
  }
}

test "the books bear out every explanation" (depot: Depot, debts: [Few; 3]) {
  before = in_debt(depot, debts)
  (plan, after) = (planning.plan(before, monday()), committed(before))
  for (code, delivery) in plan.deliveries {
    shop = after.shops.get(code) else panic("that's a shop")
    for item in delivery.items {
      product = after.products.get(item.product) else panic("that's a product")
      explained = cuts.explain(item, delivery, plan.shelves)
      expect explained.sum(cut => cut.packs) == item.ordered - item.packs
      for cut in explained {
        expect match cut.reason {
          :manager =>
            before.adjustments.get((code, item.product))?.packs == item.ordered - cut.packs
          :credit => shop.owes + product.pack_price > shop.credit_limit
          :stock => product.stock < product.pack_size
          :free_goods => {
            offer = product.offer else panic("it has an offer")
            more = (item.packs + 1) * product.pack_size / offer.buy * offer.free - item.free_units
            paid = if offer.gift == item.product { product.pack_size } else { 0 }
            more > 0 and stock_of(after, offer.gift) < more + paid
          }
        }
      }
    }
  }
}
