#!/usr/bin/env python3
"""Records a return on an evening that was committed before returns could be recorded.

That program wrote before_returns.tar.gz. Anand got 5 packs of soap and 5 of tea, with 5 soap and 2
mugs free, and owes all of his limit of Rs 1,100. That left 8 mugs, 35 soap and 50 tea.
"""
from harness import MONDAY, TUESDAY, Server, first_items, order, restore, shares, take_orders


def history(server):
    return [server.call("GET", MONDAY + part) for part in ["", "/deliveries", "/vans/van-1"]]


def books(server):
    stocks = [product["stock"] for product in server.call("GET", "/products")["products"]]
    return stocks, server.call("GET", "/shops")["shops"][0]["owes"]


def planned(server):
    """Anand's packs and free units, and his cuts."""
    item = first_items(server, f"{TUESDAY}/plan")[0]
    cuts = [(cut["packs"], cut["reason"]) for cut in item["cuts"]]
    return item["packs"], item["free"]["units"], cuts


restore("before_returns")
with Server() as server:
    server.log_in()
    committed = history(server)
    take_orders(server, TUESDAY, [order("anand", ["soap"], 3)])
    assert planned(server) == (0, 0, [(3, "credit")])

    lines = [{"product": "soap", "refused": 1, "damaged": 1}, {"product": "tea", "refused": 1}]
    reply = server.call("PUT", f"{MONDAY}/returns/anand", {"note": "Wet.", "lines": lines})
    assert reply["credit"] == 340

with Server() as server:
    server.log_in()
    assert planned(server) == (2, 2, [(1, "credit")])
    assert books(server) == ([9, 49, 60], 760)
    assert history(server) == committed

    # Such a return earns favor too. Of the 7 packs, Anand gets two a round, and Bala one.
    server.call("PUT", f"{MONDAY}/returns/anand", {"note": "It never came.", "all": "missed"})
    take_orders(server, TUESDAY, [order(shop, ["soap"], 9) for shop in ["anand", "bala"]])
    assert shares(server, f"{TUESDAY}/plan") == [5, 2]
