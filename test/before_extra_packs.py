#!/usr/bin/env python3
"""Opens data that was saved before shops had extra packs.

That program wrote before_extra_packs.tar.gz. Oil is sold singly, and there's none. On its one
evening, Anand alone ordered, and got none of 1 oil.
"""
import os
import tarfile

from harness import Server

MONDAY, TUESDAY = "/evenings/2027-03-01", "/evenings/2027-03-02"


def extra_packs(server):
    return [shop["extra_packs"] for shop in server.call("GET", "/shops")["shops"]]


def shares(server, path):
    return [delivery["items"][0]["packs"] for delivery in server.call("GET", path)["deliveries"]]


with tarfile.open(os.path.join(os.path.dirname(__file__), "before_extra_packs.tar.gz")) as saved:
    saved.extractall()

with Server() as server:
    server.log_in()
    assert extra_packs(server) == [0, 0]
    server.call("POST", "/products/oil/stock", {"units": 5})
    server.call("POST", f"{TUESDAY}/open")
    lines = [{"product": "oil", "packs": 10}]
    orders = [{"shop": shop, "lines": lines} for shop in ["anand", "bala"]]
    server.call("POST", f"{TUESDAY}/orders", {"orders": orders})
    assert shares(server, f"{TUESDAY}/plan") == [3, 2]

    anand = {"name": "Anand", "route": "north", "stop": 1, "credit_limit": 5_000, "extra_packs": 2}
    server.call("PUT", "/shops/anand", anand)
    assert shares(server, f"{TUESDAY}/plan") == [4, 1]

with Server() as server:
    server.log_in()
    assert extra_packs(server) == [2, 0]
    assert shares(server, f"{MONDAY}/deliveries") == [0]
