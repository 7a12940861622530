// The HTTP routes for the sales routes, their shops, and what each shop owes.
import error
import json { Json }
import server/http { Request, Response, SignedIn, Staff }
import server/verbs { Verbs }
import ./access
import ./books
import ./catalog {
  Balance, Code, Credit, CreditLimit, ExtraPacks, Name, NewName, Route, Rupees, Shop, Stop,
}
import ./paging { Paging }
import ./state { database }

pub fn add_routes(edit router: http.Router<Text>) {
  router.read("GET /routes", list_routes)
  router.write("PUT /routes/:code", save_route)
  router.read("GET /shops", list)
  router.write("PUT /shops/:code", save)
  router.write("POST /shops/:code/payments", record_payment)
  router.write("POST /shops/:code/charges", record_charge)
}

data RouteView is Json { code: Code, salesperson: Text, van: Code }
data Routes is Json { routes: List<RouteView>, next: Text? }

fn list_routes(caller: SignedIn<Text>, request: Request, paging: Paging) -> Routes {
  database.read(request, state => {
    viewer = access.viewer_for(caller)
    page = state.routes.all()
      .page(paging.from, paging.limit, (code, Route { salesperson, van }) => {
        if viewer.covers(state, code) { RouteView { code, salesperson, van } } else { none }
      })

    Routes { routes: page.items, next: page.next }
  })
}

data RouteForm is Json { salesperson: Text, van: Code }

fn save_route(caller: Staff<Text>, request: Request, code: Code, form: RouteForm) -> Response {
  database.write(request, caller, (state, tx) => {
    RouteForm { salesperson, van } = form
    _ = error.check_field("salesperson", tx.members.get(salesperson), "isn't a salesperson's id")
    state.routes.put(code, Route { salesperson, van })
    http.json_of(200, RouteView { code, salesperson, van })
  })
}

data ShopView is Json {
  code: Code,
  name: Name,
  route: Code,
  stop: Stop,
  credit_limit: CreditLimit,
  extra_packs: ExtraPacks,
  owes: Balance,
  credit_left: Credit,
}

fn view(code: Code, shop: Shop) -> ShopView {
  Shop { name, route, stop, credit_limit, extra_packs, owes, .. } = shop
  ShopView { code, name, route, stop, credit_limit, extra_packs, owes, credit_left: shop.credit() }
}

data Shops is Json { shops: List<ShopView>, next: Text? }

fn list(caller: SignedIn<Text>, request: Request, paging: Paging) -> Shops {
  database.read(request, state => {
    viewer = access.viewer_for(caller)
    page = state.shops.all().page(paging.from, paging.limit, (code, shop) => {
      if viewer.covers(state, shop.route) { view(code, shop) } else { none }
    })

    Shops { shops: page.items, next: page.next }
  })
}

data ShopForm is Json {
  name: NewName,
  route: Code,
  stop: Stop,
  credit_limit: CreditLimit,
  extra_packs: ExtraPacks = 0,
}

fn save(caller: Staff<Text>, request: Request, code: Code, form: ShopForm) -> Response {
  database.write(request, caller, (state, _) => {
    ShopForm { name, route, stop, credit_limit, extra_packs } = form
    _ = error.check_field("route", state.routes.get(route), "isn't a route")
    shop = match state.shops.get(code) {
      some(known) => Shop { ..known, name, route, stop, credit_limit, extra_packs }
      none => Shop { name, route, stop, credit_limit, extra_packs, owes: 0 }
    }

    state.shops.put(code, shop)
    http.json_of(200, view(code, shop))
  })
}

type Amount = Rupees where 0 < it <= 1_000_000_000
data Entry is Json { amount: Amount }

fn record_payment(caller: Staff<Text>, request: Request, code: Code, entry: Entry) -> Response {
  record_entry(caller, request, code, -entry.amount)
}

// For a debt that no evening here made, such as an opening balance or a bounced check.
fn record_charge(caller: Staff<Text>, request: Request, code: Code, entry: Entry) -> Response {
  record_entry(caller, request, code, entry.amount)
}

fn record_entry(caller: Staff<Text>, request: Request, code: Code, amount: Rupees) -> Response {
  database.write(request, caller, (state, _) => {
    http.json_of(200, view(code, books.add_debt(edit state, code, amount)))
  })
}
