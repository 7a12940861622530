// Who may see and do what. These tests find each route by themselves, including any that's added
// later.
import server/access_test { Customer }
import server/request_search
import server/scenarios { TestClient }
import server/two_worlds
import /src/main { with_server }
import ./steps {
  Staffed, adjust, all_back, commit, hire, log_in, monday, order, save_route, save_shop,
  set_up_depot, soap, take_orders, tuesday,
}

with scenarios

// A customer is one salesperson, with a route and a shop that has ordered on an open evening.
fn salesperson_with_order(name: Str) -> Customer { salesperson_on(monday, name) }

fn salesperson_on(evening: Str, name: Str) -> Customer {
  meera = log_in("meera")
  shop = "{name}-shop"
  _ = save_route(meera, "{name}-route", hire(meera, name), "van-1")
  _ = save_shop(meera, shop, "{name}-route", 1, 300)
  _ = meera.put("/products/soap", soap)
  _ = meera.post("/products/soap/stock", `{"units":26}`)
  _ = meera.post("{evening}/open", "")
  (seller, spare) = (log_in(name), log_in(name))
  _ = order(seller, evening, [(shop, "soap", 1)])
  _ = seller.delete("{evening}/orders/{shop}")
  _ = order(seller, evening, [(shop, "soap", 3)])
  adjustment = "{evening}/adjustments/{shop}/soap"
  _ = meera.put(adjustment, `{"packs":1,"note":"Kept back."}`)
  _ = meera.delete(adjustment)
  _ = meera.put(adjustment, `{"packs":2,"note":"Kept back."}`)
  Customer {
    people: [seller],
    staff: [meera],
    staff_only: [
      "/managers",
      "/salespeople/*",
      "PUT POST /products/*",
      "PUT /routes/*",
      "PUT POST /shops/*",
      "/evenings/:date",
      "/evenings/:date/open",
      "/evenings/:date/close",
      "/evenings/:date/plan",
      "/evenings/:date/commit",
      "/evenings/:date/adjustments/*",
      "/evenings/:date/vans/*",
      "/evenings/:date/returns/:shop",
    ],
    leavers: [(spare, spare.new_request("POST", "/logout", ""))],
  }
}

// The same, after that evening has been committed, and a pack has come back.
fn salesperson_with_delivery(name: Str) -> Customer {
  evening = if name == access_test.names[0] { monday } else { tuesday }
  customer = salesperson_on(evening, name)
  meera = customer.staff[0]
  _ = meera.get("{evening}/adjustments")
  commit(meera, evening)
  return_soap(meera, evening, name)
  _ = meera.post("/evenings/2027-03-03/open", "")
  _ = meera.delete("/evenings/2027-03-03")
  customer
}

fn return_soap(manager: TestClient, evening: Str, name: Str) {
  path = "{evening}/returns/{name}-shop"
  expect manager.put(path, all_back("missed")).status() == 200
  expect manager.delete(path).status() == 204
  expect manager.put(path, `{"note":"Wet.","lines":[{"product":"soap","damaged":1}]}`).status()
    == 200
}

// The access tests above show that a salesperson is refused all of these.
const managers_writes: List<Str> = [
  "POST /salespeople",
  "POST /salespeople/:id/disable",
  "PUT /salespeople/:id/password",
  "PUT /products/:code",
  "POST /products/:code/stock",
  "PUT /routes/:code",
  "PUT /shops/:code",
  "POST /shops/:code/payments",
  "POST /shops/:code/charges",
  "POST /evenings/:date/open",
  "POST /evenings/:date/close",
  "DELETE /evenings/:date",
  "POST /evenings/:date/commit",
  "PUT /evenings/:date/adjustments/:shop/:product",
  "DELETE /evenings/:date/adjustments/:shop/:product",
  "PUT /evenings/:date/returns/:shop",
  "DELETE /evenings/:date/returns/:shop",
]

// Each of these two covers the routes that the other lists as untested.
test "salespeople are kept apart while orders come in" {
  set_time_limit(5m)
  access_test.run(with_server, salesperson_with_order, [
    :shared("GET /products"),
    :shared("GET /evenings"),
    :untested("/evenings/:date/deliveries"),
    :untested("/evenings/:date/commit"),
    :untested("/evenings/:date/returns/*"),
  ])
}

test "salespeople are kept apart after a commit" {
  set_time_limit(5m)
  access_test.run(with_server, salesperson_with_delivery, [
    :shared("GET /products"),
    :shared("GET /evenings"),
    :untested("/evenings/:date/orders/*"),
  ])
}

test "no sequence of requests breaks a rule" (seed: request_search.Seed) {
  set_time_limit(5m)
  request_search.run(
    with_server,
    seed,
    name => {
      if name == access_test.names[0] {
        meera = salesperson_on(monday, "uma").staff[0]
        commit(meera, monday)
        return_soap(meera, monday, "uma")
        _ = meera.post("{tuesday}/open", "")
        _ = meera.delete(tuesday)
      }

      customer = salesperson_on(tuesday, name)
      Customer { ..customer, people: customer.staff + customer.people }
    },
    except: ["PUT /me/password"],
  )
}

// These play a scene with a secret and without it, and compare all that an outsider is sent.
test "a salesperson can't tell that another has a shop or an order" {
  set_time_limit(5m)
  has_ordered = each(false, true)
  two_worlds.run(with_server, worlds => {
    Staffed { meera, ravi, sita } = set_up_depot(100)
    _ = meera.post("{monday}/open", "")
    _ = order(ravi, monday, [("anand", "soap", 9), ("bala", "soap", 9)])
    _ = worlds.secretly(owner: sita, outsiders: [ravi], () => {
      if has_ordered { return order(sita, monday, [("chand", "soap", 9)]) }
      save_shop(meera, "dev", "south", 2, 500)
    })

    for shop in ["chand", "dev"] {
      _ = order(ravi, monday, [(shop, "soap", 1)])
      _ = ravi.delete("{monday}/orders/{shop}")
    }

    worlds.also_get(["/shops?limit=2", "{monday}/orders?limit=2"])
  }, except: managers_writes)
}

test "a salesperson can't tell how the manager has adjusted a plan that isn't committed" {
  set_time_limit(5m)
  two_worlds.run(with_server, worlds => {
    Staffed { meera, ravi, .. } = take_orders(stock: 100)
    _ = worlds.secretly(owner: meera, outsiders: [ravi], () => adjust(meera, "anand", 1))
    _ = order(ravi, monday, [("anand", "soap", 2)])
  }, except: managers_writes)
}
