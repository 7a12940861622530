// The routes by which a manager reviews and commits the plan of the evening that's under way.
import error
import json { Json }
import time { Date }
import server/http { Request, Response, Staff }
import server/verbs { Verbs }
import ./catalog { Rupees }
import ./commit_lock
import ./committing
import ./delivery { Plan }
import ./evening { Commit }
import ./evenings
import ./paging { Paging }
import ./planning
import ./state { database }
import ./views { DeliveryView, ShelfView }

// For a route that works out a plan.
pub const limits = http.Options { time_limit: 120s, cpu: 60s }

pub fn add_routes(edit router: http.Router<Text>) {
  router.with(limits, group => {
    group.read("GET /evenings/:date/plan", show)

    // A commit may also keep a shortage for every line of each shop's order before this one.
    group.with(http.Options { memory: 1 << 30 }, larger => {
      larger.write("POST /evenings/:date/commit", commit)
    })
  })
}

data PlanView is Json {
  revision: Text,
  shelves: List<ShelfView>,
  deliveries: List<DeliveryView>,
  next: Text?,
}

// The plan isn't stored until it's committed, so it's never out of date. But two pages may then be
// of different plans, so the cursor has the first page's revision after the next shop's code. If
// that has changed, the manager can read on, but isn't given a revision that would commit.
fn show(_: Staff<Text>, request: Request, date: Date, paging: Paging) -> PlanView {
  database.read(request, state => {
    _ = evenings.under_way(state, date)
    Plan { shelves, deliveries } = planning.plan(state, date)
    (first_shop, carried) = paging.from.cut('.')
    began_at = carried else state.revision
    rest = deliveries[deliveries.partition_point(((shop, _)) => shop < first_shop)..]
    page = rest.first_items(paging.limit)
    PlanView {
      revision: if began_at == state.revision { state.revision } else { "stale" },
      shelves: views.of_shelves(shelves),
      deliveries: page.map(((shop, delivery)) => views.of_delivery(shop, delivery, shelves)),
      next: rest.get(paging.limit).map(((shop, _)) => "{shop}.{began_at}"),
    }
  })
}

data Approval is Json { revision: Text }
data Committed is Json { date: Date, shops: Int, value: Rupees }

fn commit(caller: Staff<Text>, request: Request, date: Date, approval: Approval) -> Response {
  commit_lock.hold(() => database.write(request, caller, (state, tx) => {
    if evenings.under_way(state, date).takes_orders {
      fail error.conflict("Close the evening to orders first.", code: "open")
    }

    if approval.revision != state.revision {
      fail error.conflict("Something has changed. Look at the plan again.", code: "stale")
    }

    shops = state.orders.size()
    value = committing.commit(edit state, date, Commit { at: tx.now, by: tx.user_id })
    http.json_of(200, Committed { date, shops, value })
  }))
}
