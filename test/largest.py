#!/usr/bin/env python3
"""Runs four evenings of the largest size through the built server, and kills it after the first.

Every one of 3,000 shops orders 100 of 5,000 products, and all of it goes on one van.
"""
import os
from itertools import islice

from harness import MONDAY, TUESDAY, Server, add_route, commit, order, take_orders

SHOPS, PRODUCTS, LINES = 3_000, 5_000, 100
PACKS = int(os.environ.get("PACKS", 10))  # slow/most_packs.sh raises this to the limit
RETURNS = int(os.environ.get("RETURNS", 500))  # and this to every shop

# The names that take the most bytes in memory, and the most in JSON.
WIDEST, MOST_ESCAPED = "\U0001f9fc" * 100, "\x01" * 100


def code(number):
    """The longest code that's allowed."""
    return f"{number:032}"


def save_products(server, name):
    """No shop orders any of its own gifts, so each drop has 200 kinds of goods."""
    for n in range(PRODUCTS):
        offer = {"buy": 12, "free": 1, "gift": code((n - LINES) % PRODUCTS)}
        product = {"name": name, "pack_size": 5, "pack_price": 10, "offer": offer}
        server.call("PUT", f"/products/{code(n)}", product)


def set_up(server):
    add_route(server)
    for n in range(PRODUCTS - LINES, PRODUCTS):  # the first products' gifts
        server.call("PUT", f"/products/{code(n)}", {"name": "New", "pack_size": 5, "pack_price": 9})
    save_products(server, WIDEST)
    for n in range(PRODUCTS):
        # That's nearly enough for both evenings' orders, were there no offers.
        server.call("POST", f"/products/{code(n)}/stock", {"units": 2 * 59 * PACKS * 5})
    for n in range(SHOPS):
        shop = {"name": WIDEST, "route": "north", "stop": n + 1, "credit_limit": 1_900 * PACKS}
        server.call("PUT", f"/shops/{code(n)}", shop)


def orders(shops=SHOPS, shift=0):
    """The first shops each order a run of products, which `shift` moves along."""
    return [
        order(code(shop), [code((shop * LINES + shift + n) % PRODUCTS) for n in range(LINES)], PACKS)
        for shop in range(shops)
    ]


def read_list(server, path):
    """Reads all of a list, in the largest pages."""
    cursor = ""
    while cursor is not None:
        page = server.call("GET", f"{path}?limit=500&from={cursor}")
        yield from page[path.split("/")[-1]]
        cursor = page.get("next")


def check_list(server, path, size):
    seen = sum(1 for _ in read_list(server, path))
    assert seen == size, (path, seen)


def adjust_after_write_off(server, evening):
    """This takes the most memory, since the plan is worked out with the adjustment and without."""
    stock = server.call("GET", "/products?limit=1")["products"][0]["stock"]
    server.call("POST", f"/products/{code(0)}/stock", {"units": -stock})
    server.call("PUT", f"{evening}/adjustments/{code(0)}/{code(2)}", {"packs": 6, "note": "No."})
    server.call("POST", f"/products/{code(0)}/stock", {"units": stock})


def run_evening(server, evening):
    """Returns the shelves of the plan that was committed."""
    take_orders(server, evening, orders())
    check_list(server, f"{evening}/orders", SHOPS)
    server.call("POST", f"{evening}/close")
    server.call("PUT", f"{evening}/adjustments/{code(0)}/{code(0)}", {"packs": 7, "note": "No."})
    adjust_after_write_off(server, evening)
    plan = server.call("GET", f"{evening}/plan?limit=500")
    committed = server.call("POST", f"{evening}/commit", {"revision": plan["revision"]})
    assert committed["shops"] == SHOPS
    return plan["shelves"]


def order_other_products(server, evening):
    """This is the largest commit, since it also keeps the shortages of all the earlier lines."""
    take_orders(server, evening, orders(shift=LINES))
    assert commit(server, evening)["shops"] == SHOPS


def stock_and_debt(server):
    units = sum(product["stock"] for product in read_list(server, "/products"))
    return units, sum(shop["owes"] for shop in read_list(server, "/shops"))


def check_returns(server, evening):
    """Whole deliveries come back, and the books move by what's counted off the van."""
    units, debt = stock_and_debt(server)
    for n in range(RETURNS):
        server.call("PUT", f"{evening}/returns/{code(n)}", {"note": WIDEST * 2, "all": "missed"})
    server.call("DELETE", f"{evening}/returns/{code(0)}")
    check_list(server, f"{evening}/returns", RETURNS - 1)
    van = server.call("GET", f"{evening}/vans/van-1/returns")
    units_back = sum(line["to_stock"] for line in van["goods"])
    assert units_back > 0 and stock_and_debt(server) == (units + units_back, debt - van["credit"])


def correct_older_return(server, evening):
    """This changes 100 of the older shortages each time."""
    path = f"{evening}/returns/{code(1)}"
    for reason in ["refused", "missed"]:
        assert len(server.call("PUT", path, {"note": "No.", "all": reason})["items"]) == LINES


def deal_extra_packs(server, first, second):
    """Each product gets a shop with 9 extra packs, whose order is filled on the first evening.

    On the second, those would pass the shorted shops, so the plan has to be dealt again.
    """
    big_shops = PRODUCTS // LINES
    for product in list(read_list(server, "/products")):
        units = 60 * PACKS * 5 - product["stock"]
        server.call("POST", f"/products/{product['code']}/stock", {"units": units})
    for n in range(SHOPS):
        shop = {"name": WIDEST, "route": "north", "stop": n + 1, "credit_limit": 9_000 * PACKS}
        server.call("PUT", f"/shops/{code(n)}", dict(shop, extra_packs=9 if n < big_shops else 0))

    take_orders(server, first, orders(big_shops))
    assert commit(server, first)["value"] == PRODUCTS * PACKS * 10
    take_orders(server, second, orders())
    assert commit(server, second)["shops"] == SHOPS

    deliveries = list(islice(read_list(server, f"{second}/deliveries"), big_shops + 1))
    for big, shorted in zip(deliveries[0]["items"], deliveries[big_shops]["items"]):
        assert big["product"] == shorted["product"] and 0 < big["packs"] <= shorted["packs"]
    assert any(item["packs"] < PACKS for item in deliveries[0]["items"])


def check_evening(server, evening, shelves):
    assert server.call("GET", evening) == {"vans": ["van-1"], "shelves": shelves}
    assert len(server.call("GET", f"{evening}/deliveries?limit=500")["deliveries"]) > 0
    van = server.call("GET", f"{evening}/vans/van-1")
    assert len(van["drops"]) == SHOPS
    assert [line["units"] for line in van["load"]] == [s["stock"] - s["left"] for s in shelves]
    assert all(shelf["left"] >= 0 for shelf in shelves)


with Server() as server:
    server.log_in()
    set_up(server)
    monday = run_evening(server, MONDAY)

with Server() as server:
    server.log_in()
    check_evening(server, MONDAY, monday)
    if "ESCAPES" in os.environ:  # slow/most_packs.sh sets this
        save_products(server, MOST_ESCAPED)
    tuesday = run_evening(server, TUESDAY)
    check_evening(server, TUESDAY, tuesday)
    check_list(server, "/evenings/2027-03-02/deliveries", SHOPS)
    check_list(server, "/shops", SHOPS)
    check_list(server, "/products", PRODUCTS)
    assert [shelf["stock"] for shelf in tuesday] == [shelf["left"] for shelf in monday]
    check_returns(server, TUESDAY)
    order_other_products(server, "/evenings/2027-03-03")
    correct_older_return(server, TUESDAY)
    server.process.terminate()
    assert server.process.wait(30) == 0, "the server didn't stop cleanly"

with Server() as server:
    server.log_in()
    deal_extra_packs(server, "/evenings/2027-03-04", "/evenings/2027-03-05")
