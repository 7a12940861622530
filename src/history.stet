// The routes that show a committed evening: each shop's delivery, and each van's lists.
import json { Json }
import time { Date }
import server/http { Request, SignedIn, Staff }
import server/verbs { Verbs }
import ./access
import ./catalog { Code }
import ./committed
import ./loading { LoadingList, UnloadingList }
import ./paging { Paging }
import ./state { database }
import ./views { DeliveryView, ShelfView }

pub fn add_routes(edit router: http.Router<Text>) {
  router.read("GET /evenings/:date", summarize)
  router.read("GET /evenings/:date/deliveries", list_deliveries)

  // One van may carry every line of the evening, and its list is written out in one stretch.
  router.with(http.Options { memory: 1 << 30, cpu: 10s }, group => {
    group.read("GET /evenings/:date/vans/:van", show_van)
    group.read("GET /evenings/:date/vans/:van/returns", show_van_returns)
  })
}

data Summary is Json { vans: List<Code>, shelves: List<ShelfView> }

fn summarize(_: Staff<Text>, request: Request, date: Date) -> Summary {
  database.read(request, state => {
    shelves = views.of_shelves(committed.shelves_on(state, date))
    var vans = Set<Code>()
    for row in state.deliveries.all().under(date) {
      delivery = row.value()
      if not delivery.is_empty() { vans.add(delivery.van) }
    }

    Summary { vans: vans.keys().sorted(), shelves }
  })
}

data Deliveries is Json { deliveries: List<DeliveryView>, next: Text? }

fn list_deliveries(
  caller: SignedIn<Text>,
  request: Request,
  date: Date,
  paging: Paging,
) -> Deliveries {
  database.read(request, state => {
    shelves = committed.shelves_on(state, date)
    viewer = access.viewer_for(caller)
    page = state.deliveries.all()
      .under(date)
      .page(paging.from, paging.limit, ((_, shop), delivery) => {
        _ = try viewer.shop(state, shop)
        views.of_delivery(shop, delivery, shelves)
      })

    Deliveries { deliveries: page.items, next: page.next }
  })
}

fn show_van(_: Staff<Text>, request: Request, date: Date, van: Code) -> LoadingList {
  database.read(request, state => {
    shelves = committed.shelves_on(state, date)
    loading.list_for(committed.carried_by(state, date, van), shelves)
  })
}

fn show_van_returns(_: Staff<Text>, request: Request, date: Date, van: Code) -> UnloadingList {
  database.read(request, state => {
    shelves = committed.shelves_on(state, date)
    items = committed.carried_by(state, date, van)
      .flat_map(((shop, _)) => state.returns.get((date, shop))?.items else [])
    loading.unloading_list(items, shelves)
  })
}
