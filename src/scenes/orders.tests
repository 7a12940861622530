// Opening and closing an evening, and uploading its orders.
import tasks
import server/scenarios
import /src/main { with_server }
import ./steps { Staffed, monday, order, orders_json, packs_in, set_up_depot, tuesday }

with scenarios

test "one evening is under way at a time, and takes orders only while it's open" {
  with_server(() => {
    Staffed { meera, ravi, .. } = set_up_depot(0)
    expect order(ravi, monday, [("anand", "soap", 1)]).status() == 404
    expect meera.post("{monday}/open", "").text_at("status") == "open"
    expect meera.post("{tuesday}/open", "").text_at("error") == "evening_under_way"
    expect ravi.get("/evenings").text_at("current.date") == "2027-03-01"
    expect order(ravi, monday, [("anand", "soap", 1)]).status() == 200

    expect meera.post("{monday}/close", "").text_at("status") == "closed"
    expect order(ravi, monday, [("bala", "soap", 1)]).text_at("error") == "closed"
    expect ravi.delete("{monday}/orders/anand").text_at("error") == "closed"
    expect meera.delete(monday).text_at("error") == "has_orders"

    expect meera.post("{monday}/open", "").status() == 200
    expect ravi.delete("{monday}/orders/anand").status() == 204
    expect meera.delete(monday).status() == 204
    expect meera.post("{tuesday}/open", "").status() == 200
  })
}

test "an order replaces the shop's earlier one, and is hidden from other salespeople" {
  with_server(() => {
    Staffed { meera, ravi, sita } = set_up_depot(0)
    _ = meera.post("{monday}/open", "")
    expect order(ravi, monday, [("anand", "soap", 1), ("bala", "soap", 2)]).int_at("orders_saved")
      == 2
    expect order(ravi, monday, [("anand", "soap", 7)]).int_at("orders_saved") == 1
    expect sita.delete("{monday}/orders/anand").status() == 404
    expect sita.get("{monday}/orders").int_at("orders.size") == 0
    expect ravi.get("{monday}/orders").body
      == orders_json([("anand", "soap", 7), ("bala", "soap", 2)])
  })
}

test "an upload with a mistake saves nothing, and says where the mistake is" {
  with_server(() => {
    Staffed { meera, ravi, .. } = set_up_depot(0)
    _ = meera.post("{monday}/open", "")
    (good, bad, field) = each(
      ("bala", "chand", "orders[1].shop"),
      ("bala", "nobody", "orders[1].shop"),
      ("bala", "anand", "orders[1].shop"),
      (":2", ":0", "orders[1].lines[0].packs"),
      (":2", ":1001", "orders[1].lines[0].packs"),
      (`soap","packs":2`, `comb","packs":2`, "orders[1].lines[0].product"),
      (":2}", `:2},{"product":"soap","packs":1}`, "orders[1].lines[1].product"),
    )

    sound = orders_json([("anand", "soap", 1), ("bala", "soap", 2)])
    reply = ravi.post("{monday}/orders", sound.replace(good, bad))
    expect reply.status() == 400 and reply.text_at("field") == field
    expect meera.get("{monday}/orders").int_at("orders.size") == 0
  })
}

test "when uploads race the close, the plan has just those that were acknowledged" {
  with_server(() => {
    Staffed { meera, ravi, sita } = set_up_depot(100)
    _ = meera.post("{monday}/open", "")
    calls = [
      (ravi, "orders", orders_json([("anand", "soap", 1)])),
      (sita, "orders", orders_json([("chand", "soap", 2)])),
      (meera, "close", ""),
    ]

    statuses = simulate(only: [], () => {
      tasks.map(calls, ((client, path, body)) => client.post("{monday}/{path}", body).status())
    })

    expect statuses[2] == 200 and statuses.all(status => status is 200 | 409)
    expect packs_in(meera.get("{monday}/plan"))
      == [1, 2].filter(packs => statuses[packs - 1] == 200)
  })
}
