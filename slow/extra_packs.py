#!/usr/bin/env python3
"""Times a very large evening with extra packs, and without. It takes about two minutes."""
import shutil
import time

from crowded import TUESDAY, Server, new_folder, revision, save_shop, set_up


def time_plan_and_commit(server):
    began = time.monotonic()
    approval = {"revision": revision(server, TUESDAY)}
    planned = time.monotonic()
    server.call("POST", f"{TUESDAY}/commit", approval)
    return planned - began, time.monotonic() - planned


def compare(**evening):
    """Returns the first deliveries of the evening as it was with extra packs."""
    with new_folder():
        with Server() as server:
            server.log_in()
            set_up(server, **evening)
            shops = ["anand"] + [f"s{n}" for n in range(len(evening["extra_packs"]))]
        shutil.copytree("data", "copy")

        with Server() as server:
            server.log_in()
            with_extras = time_plan_and_commit(server)
            deliveries = server.call("GET", f"{TUESDAY}/deliveries?limit=3")["deliveries"]
        shutil.rmtree("data")
        shutil.move("copy", "data")

        with Server() as server:
            server.log_in()
            for code in shops:
                save_shop(server, code, 0)
            without = time_plan_and_commit(server)

    ratios = [slow / fast for slow, fast in zip(with_extras, without)]
    print(f"The plan took {ratios[0]:.1f} times as long, and the commit {ratios[1]:.1f}.", flush=True)
    assert max(ratios) <= 5
    return deliveries


first = compare(extra_packs=[0] * 49 + [9] * 2_891, shorted=49, stock=57_000)
anand, bala, s0 = ([item["packs"] for item in delivery["items"]] for delivery in first)
assert (anand, bala, s0[0]) == ([2, 4], [3, 5], 950)
