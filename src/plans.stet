// The routes by which a manager reviews the plan of the evening that's under way.
import json { Json }
import time { Date }
import server/http { Request, Staff }
import server/verbs { Verbs }
import ./delivery { Plan }
import ./evenings
import ./paging { Paging }
import ./planning
import ./state { database }
import ./views { DeliveryView, ShelfView }

pub fn add_routes(edit router: http.Router<Text>) { router.read("GET /evenings/:date/plan", show) }

data PlanView is Json { shelves: List<ShelfView>, deliveries: List<DeliveryView>, next: Text? }

// The plan isn't stored until it's committed, so it's never out of date.
fn show(_: Staff<Text>, request: Request, date: Date, paging: Paging) -> PlanView {
  database.read(request, state => {
    _ = evenings.under_way(state, date)
    Plan { shelves, deliveries } = planning.plan(state, date)
    rest = deliveries[deliveries.partition_point(((shop, _)) => shop < paging.from)..]
    page = rest.first_items(paging.limit)
    PlanView {
      shelves: views.of_shelves(shelves),
      deliveries: page.map(((shop, delivery)) => views.of_delivery(shop, delivery, shelves)),
      next: rest.get(paging.limit).map(((shop, _)) => Text(shop)),
    }
  })
}
