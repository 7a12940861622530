#!/usr/bin/env python3
"""Opens data that was saved before shops had extra packs.

That program wrote before_extra_packs.tar.gz. Oil is sold singly, and there's none. On its one
evening, Anand alone ordered, and got none of 1 oil.
"""
from harness import MONDAY, TUESDAY, Server, order, restore, shares, take_orders


def extra_packs(server):
    return [shop["extra_packs"] for shop in server.call("GET", "/shops")["shops"]]


restore("before_extra_packs")
with Server() as server:
    server.log_in()
    assert extra_packs(server) == [0, 0]
    server.call("POST", "/products/oil/stock", {"units": 5})
    take_orders(server, TUESDAY, [order(shop, ["oil"], 10) for shop in ["anand", "bala"]])
    assert shares(server, f"{TUESDAY}/plan") == [3, 2]

    anand = {"name": "Anand", "route": "north", "stop": 1, "credit_limit": 5_000, "extra_packs": 2}
    server.call("PUT", "/shops/anand", anand)
    assert shares(server, f"{TUESDAY}/plan") == [4, 1]

with Server() as server:
    server.log_in()
    assert extra_packs(server) == [2, 0]
    assert shares(server, f"{MONDAY}/deliveries") == [0]
