"""Sets up an evening on which 60 shops order 1,000 packs of each product, for the scripts here.

Run those with PROGRAM set to the built server, and PORT to a free port.
"""
import os
import sys
import tempfile
from contextlib import chdir, contextmanager

sys.path.insert(0, os.path.join(os.path.dirname(os.path.abspath(__file__)), "..", "test"))
from harness import MONDAY, TUESDAY, add_route, commit, order, take_orders


@contextmanager
def new_folder():
    with tempfile.TemporaryDirectory() as folder, chdir(folder):
        yield


def save_shop(server, code, extra_packs):
    limit = 33 if code == "anand" else 10_000_000
    shop = {"name": code, "route": "north", "stop": 1, "credit_limit": limit}
    server.call("PUT", f"/shops/{code}", dict(shop, extra_packs=extra_packs))


def set_up(server, extra_packs, shorted, stock):
    """Takes Tuesday's orders. The first `shorted` of s0, s1 and so on got nothing on Monday.

    So did Bala. Holding back Anand's extra oil leaves him the credit to pass Bala on salt, so the
    plan is dealt three times, which is the most.
    """
    products = [f"p{n}" for n in range(len(extra_packs) // 60 * 100)]
    add_route(server)
    for code in products + ["oil", "salt"]:
        product = {"name": code, "pack_size": 1, "pack_price": 1 if code == "salt" else 10}
        server.call("PUT", f"/products/{code}", product)
    for n, number in enumerate(extra_packs):
        save_shop(server, f"s{n}", number)
    save_shop(server, "anand", 2)
    save_shop(server, "bala", 0)

    def orders(shops, packs):
        return [order(f"s{n}", products[100 * n % len(products) :][:100], packs) for n in range(shops)]

    take_orders(server, MONDAY, orders(shorted, 1) + [order("bala", ["oil", "salt"], 1)])
    commit(server, MONDAY)
    for code, units in [(code, stock) for code in products] + [("oil", 5), ("salt", 9)]:
        server.call("POST", f"/products/{code}/stock", {"units": units})
    small = [order(shop, ["oil", "salt"], 10) for shop in ["anand", "bala"]]
    take_orders(server, TUESDAY, orders(len(extra_packs), 1_000) + small)
