#!/usr/bin/env python3
"""Opens data that was saved before an adjustment recorded its order, when a name could be blank.

That program wrote before_raised_orders.tar.gz. Oil and Bala's shop are each named with three spaces,
and there were 100 oil. On two evenings Bala ordered 5, which were fixed at 5, and then raised his
order to 20. The first evening was committed, and the second is open.
"""
from harness import MONDAY, TUESDAY, Server, commit, first_items, restore

OLD_CUT = {"packs": 15, "reason": "manager", "explanation": "Filled in full, as promised."}


def cuts(server, path):
    return first_items(server, path)[0]["cuts"]


restore("before_raised_orders")
with Server() as server:
    server.log_in()
    assert cuts(server, f"{MONDAY}/deliveries") == cuts(server, f"{TUESDAY}/plan") == [OLD_CUT]
    assert commit(server, TUESDAY)["value"] == 50

with Server() as server:
    server.log_in()
    assert cuts(server, f"{TUESDAY}/deliveries") == [OLD_CUT]
    oil = server.call("POST", "/products/oil/stock", {"units": 7})
    assert (oil["name"], oil["stock"]) == ("   ", 97)
    bala = server.call("POST", "/shops/bala/payments", {"amount": 30})
    assert (bala["name"], bala["owes"]) == ("   ", 70)
    assert server.call("GET", f"{TUESDAY}/vans/van-1")["load"][0]["packs"] == 5
