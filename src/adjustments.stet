// The routes by which a manager fixes an order line's quantity. Those lines are dealt first, and
// the rest is shared again around them.
import error
import json { Json }
import time { Date }
import server/http { Request, Response, Staff }
import server/verbs { Verbs }
import ./catalog { Code, Packs }
import ./delivery { Deliveries, Plan }
import ./evening { Adjustment, Note, OrderedPacks, OrderLine }
import ./evenings
import ./paging { Paging }
import ./planning
import ./plans
import ./state { database, State }
import ./views

pub fn add_routes(edit router: http.Router<Text>) {
  router.read("GET /evenings/:date/adjustments", list)
  router.write("DELETE /evenings/:date/adjustments/:shop/:product", remove)
  router.with(plans.limits, group => {
    group.write("PUT /evenings/:date/adjustments/:shop/:product", save)
  })
}

data AdjustmentView is Json { shop: Code, product: Code, packs: Packs, note: Note }
data Adjustments is Json { adjustments: List<AdjustmentView>, next: Text? }

fn list(_: Staff<Text>, request: Request, date: Date, paging: Paging) -> Adjustments {
  database.read(request, state => {
    _ = evenings.under_way(state, date)
    page = state.adjustments.all().page(paging.from, paging.limit, ((shop, product), it) => {
      AdjustmentView { shop, product, packs: it.packs, note: it.note }
    })

    Adjustments { adjustments: page.items, next: page.next }
  })
}

data AdjustmentForm is Json { packs: Packs, note: Note }

// Replies with the shop's delivery as it now stands.
fn save(
  caller: Staff<Text>,
  request: Request,
  date: Date,
  shop: Code,
  product: Code,
  form: AdjustmentForm,
) -> Response {
  database.write(request, caller, (state, _) => {
    _ = evenings.under_way(state, date)
    plan = adjust(edit state, date, shop, product, form)
    (_, delivery) = plan.deliveries.first_where(((code, _)) => code == shop)
      else panic("every order has a delivery")
    http.json_of(200, views.of_delivery(shop, delivery, plan.shelves))
  })
}

// Saves the adjustment and returns the new plan. If it fails, the change has to be thrown away.
fn adjust(edit state: State, date: Date, shop: Code, product: Code, form: AdjustmentForm) -> Plan {
  AdjustmentForm { packs, note } = form
  order = error.found(state.orders.get(shop))
  line = error.found(order.lines.first_where(it => it.product == product))
  if packs > line.packs {
    fail error.conflict("The shop ordered only {line.packs}.", code: "more_than_ordered")
  }

  before = copy state
  state.adjustments.put((shop, product), Adjustment { packs, note, ordered_then: line.packs })
  plan = planning.plan(state, date)

  asks_for_more = packs > (before.adjustments.get((shop, product))?.packs else 0)
  if asks_for_more {
    check_fits((shop, product), plan.deliveries, () => planning.plan(before, date).deliveries)
    check_fits((shop, product), cut_in_full(state, date), () => cut_in_full(before, date))
  }

  plan
}

// The adjusted lines that would be cut if each were ordered at the manager's quantity, as one that
// has shrunk or gone may be again. They're dealt first, so the other lines make no difference.
fn cut_in_full(state: State, date: Date) -> Deliveries {
  var lines: planning.SupposedLines = Map()
  for row in state.adjustments.all() {
    packs = OrderedPacks.of(row.value().packs) else continue
    (shop, product) = row.key()
    lines.get_or_insert(shop, []).push(OrderLine { product, packs })
  }

  planning.stopped_items(state, date, lines)
}

// Fails unless these deliveries meet this line's adjustment, and take nothing from any other. Those
// may have been short already, as after a write-off, which mustn't block this one.
fn check_fits(line: (Code, Code), now: Deliveries, before: fn() -> Deliveries) {
  unmet = unmet_packs(now)
  if unmet.is_empty() { return }
  if not unmet.has(line) {
    already = unmet_packs(before())
    if unmet.all((other, packs) => packs <= (already.get(other) else 0)) { return }
  }

  fail error.conflict(
    "The stock or the shop's credit can't cover that, with the other adjustments. Those whose lines have shrunk or gone count in full until they're lowered or removed.",
    code: "does_not_fit",
  )
}

// By shop and product, how many of the packs that the manager asked for aren't given.
fn unmet_packs(deliveries: Deliveries) -> Map<(Code, Code), Int> {
  var unmet = Map<(Code, Code), Int>()
  for (shop, delivery) in deliveries {
    for item in delivery.items {
      if item.adjustment is not none and item.packs < item.wanted() {
        unmet[(shop, item.product)] = item.wanted() - item.packs
      }
    }
  }

  unmet
}

fn remove(
  caller: Staff<Text>,
  request: Request,
  date: Date,
  shop: Code,
  product: Code,
) -> Response {
  database.write(request, caller, (state, _) => {
    _ = evenings.under_way(state, date)
    _ = error.found(state.adjustments.get((shop, product)))
    state.adjustments.remove((shop, product))
    http.empty(204)
  })
}
