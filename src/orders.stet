// The routes for uploading and withdrawing the evening's orders.
import error
import json { Json }
import time { Date }
import server/http { Request, Response, SignedIn }
import server/verbs { Verbs }
import ./access
import ./catalog { Code }
import ./commit_lock
import ./evening { Lines, Order, OrderLine }
import ./evenings
import ./mistakes
import ./paging { Paging }
import ./state { database, State }

pub fn add_routes(edit router: http.Router<Text>) {
  router.read("GET /evenings/:date/orders", list)
  router.with(http.Options { time_limit: commit_lock.time_limit }, group => {
    group.write("DELETE /evenings/:date/orders/:shop", withdraw)
    group.with(http.Options { max_body: 2_000_000, cpu: 2s }, larger => {
      larger.write("POST /evenings/:date/orders", upload)
    })
  })
}

data ShopOrder is Json { shop: Code, lines: Lines }
data Orders is Json { orders: List<ShopOrder>, next: Text? }

fn list(caller: SignedIn<Text>, request: Request, date: Date, paging: Paging) -> Orders {
  database.read(request, state => {
    _ = evenings.under_way(state, date)
    viewer = access.viewer_for(caller)
    page = state.orders.all().page(paging.from, paging.limit, (shop, order) => {
      _ = try viewer.shop(state, shop)
      ShopOrder { shop, lines: order.lines }
    })

    Orders { orders: page.items, next: page.next }
  })
}

data Upload is Json { orders: List<ShopOrder> }
data Receipt is Json { orders_saved: Int }

// Each order replaces the shop's earlier one, so an upload can safely be sent again. If any of them
// is wrong, none is saved.
fn upload(caller: SignedIn<Text>, request: Request, date: Date, sent: Upload) -> Response {
  commit_lock.give_way(() => database.write(request, caller, (state, tx) => {
    check_takes_orders(state, date)
    viewer = access.writer_for(tx)
    var seen = Set<Code>()
    for at, ShopOrder { shop, lines } in sent.orders {
      field = "orders[{at}].shop"
      _ = error.check_field(field, viewer.shop(state, shop), "isn't one of your shops")
      if seen.has(shop) { fail mistakes.repeated(field) }
      seen.add(shop)
      check_lines(state, lines, "orders[{at}].lines")
      state.orders.put(shop, Order { lines: lines.sorted_by(line => line.product[..]) })
    }

    http.json_of(200, Receipt { orders_saved: sent.orders.size })
  }))
}

fn check_lines(state: State, lines: [OrderLine], path: Str) {
  for at, line in lines {
    field = "{path}[{at}].product"
    _ = error.check_field(field, state.products.get(line.product), "isn't a product")
    if lines[..at].any(earlier => earlier.product == line.product) { fail mistakes.repeated(field) }
  }
}

fn withdraw(caller: SignedIn<Text>, request: Request, date: Date, shop: Code) -> Response {
  commit_lock.give_way(() => database.write(request, caller, (state, tx) => {
    check_takes_orders(state, date)
    _ = error.found(access.writer_for(tx).shop(state, shop))
    _ = error.found(state.orders.get(shop))
    state.orders.remove(shop)
    http.empty(204)
  }))
}

fn check_takes_orders(state: State, date: Date) {
  if not evenings.under_way(state, date).takes_orders {
    fail error.conflict("The evening is closed to orders.", code: "closed")
  }
}
