#!/usr/bin/env python3
"""Opens data that was saved before an adjustment recorded its order, when a name could be blank.

That program wrote before_raised_orders.tar.gz. Oil and Bala's shop are each named with three spaces,
and there were 100 oil. On two evenings Bala ordered 5, which were fixed at 5, and then raised his
order to 20. The first evening was committed, and the second is open.
"""
import os
import tarfile

from harness import Server

MONDAY, TUESDAY = "/evenings/2027-03-01", "/evenings/2027-03-02"
OLD_CUT = {"packs": 15, "reason": "manager", "explanation": "Filled in full, as promised."}


def cuts(server, path):
    return server.call("GET", path)["deliveries"][0]["items"][0]["cuts"]


with tarfile.open(os.path.join(os.path.dirname(__file__), "before_raised_orders.tar.gz")) as saved:
    saved.extractall()

with Server() as server:
    server.log_in()
    assert cuts(server, f"{MONDAY}/deliveries") == cuts(server, f"{TUESDAY}/plan") == [OLD_CUT]
    server.call("POST", f"{TUESDAY}/close")
    revision = server.call("GET", f"{TUESDAY}/plan")["revision"]
    assert server.call("POST", f"{TUESDAY}/commit", {"revision": revision})["value"] == 50

with Server() as server:
    server.log_in()
    assert cuts(server, f"{TUESDAY}/deliveries") == [OLD_CUT]
    oil = server.call("POST", "/products/oil/stock", {"units": 7})
    assert (oil["name"], oil["stock"]) == ("   ", 97)
    bala = server.call("POST", "/shops/bala/payments", {"amount": 30})
    assert (bala["name"], bala["owes"]) == ("   ", 70)
    assert server.call("GET", f"{TUESDAY}/vans/van-1")["load"][0]["packs"] == 5
