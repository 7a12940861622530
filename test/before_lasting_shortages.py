#!/usr/bin/env python3
"""Opens data that was saved when a shortage lasted only until the shop's next order.

That program wrote before_lasting_shortages.tar.gz. Oil and tea are sold singly, and there's no oil.
On three evenings, Chand got none of 4 oil, Chand got 1 tea, and Anand got none of 4 oil.
"""
from harness import Server, commit, order, restore, shares, take_orders


def run_evening(server, day, wanted):
    """Uploads each order by itself, commits them, and returns what each shop gets."""
    evening = f"/evenings/2027-03-0{day}"
    for shop, product, packs in wanted:
        take_orders(server, evening, [order(shop, [product], packs)])
    commit(server, evening)
    return shares(server, f"{evening}/deliveries")


def share_six_oil(shops, after=None):
    """What two shops get for 6 oil each, on the old data, after any evening of other orders."""
    restore("before_lasting_shortages")
    with Server() as server:
        server.log_in()
        if after:
            assert run_evening(server, 4, after) == [1]
        server.call("POST", "/products/oil/stock", {"units": 6})
        return run_evening(server, 5, [(shop, "oil", 6) for shop in shops])


# Anand keeps his favor, even past an order for oil that he replaces by one for tea.
assert share_six_oil(["anand", "bala"]) == [4, 2]
assert share_six_oil(["anand", "bala"], after=[("anand", "oil", 4), ("anand", "tea", 1)]) == [4, 2]

# Chand's had been forgotten, and doesn't come back.
assert share_six_oil(["bala", "chand"]) == [3, 3]
