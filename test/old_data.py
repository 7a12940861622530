#!/usr/bin/env python3
"""Opens data that was saved when a shortage lasted only until the shop's next order.

That program wrote old_data.tar.gz. Oil and tea are sold singly, and there's no oil. On three
evenings, Chand got none of 4 oil, Chand got 1 tea, and Anand got none of 4 oil.
"""
import os
import shutil
import tarfile

from harness import Server


def restore():
    shutil.rmtree("data", ignore_errors=True)
    with tarfile.open(os.path.join(os.path.dirname(__file__), "old_data.tar.gz")) as saved:
        saved.extractall()


def run_evening(server, day, wanted):
    """Uploads each order by itself, commits them, and returns what each shop gets."""
    evening = f"/evenings/2027-03-0{day}"
    server.call("POST", f"{evening}/open")
    for shop, product, packs in wanted:
        order = {"shop": shop, "lines": [{"product": product, "packs": packs}]}
        server.call("POST", f"{evening}/orders", {"orders": [order]})
    server.call("POST", f"{evening}/close")
    revision = server.call("GET", f"{evening}/plan")["revision"]
    server.call("POST", f"{evening}/commit", {"revision": revision})
    deliveries = server.call("GET", f"{evening}/deliveries")["deliveries"]
    return [delivery["items"][0]["packs"] for delivery in deliveries]


def share_six_oil(shops, after=None):
    """What two shops get for 6 oil each, on the old data, after any evening of other orders."""
    restore()
    with Server() as server:
        server.log_in()
        if after:
            assert run_evening(server, 4, after) == [1]
        server.call("POST", "/products/oil/stock", {"units": 6})
        return run_evening(server, 5, [(shop, "oil", 6) for shop in shops])


# Anand keeps his favor, even past an order for oil that he replaces by one for tea.
assert share_six_oil(["anand", "bala"]) == [4, 2]
assert share_six_oil(["anand", "bala"], after=[("anand", "oil", 4), ("anand", "tea", 1)]) == [4, 2]

# Chand's had been forgotten, and doesn't come back.
assert share_six_oil(["bala", "chand"]) == [3, 3]
