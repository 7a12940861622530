#!/usr/bin/env python3
"""Times large evenings with extra packs, and without. It takes about three minutes.

Each of the drawn ones prints its seed. Set SEED to begin from that one.
"""
import os
import random
import shutil
import time

from crowded import new_folder, save_shop, set_up  # This also puts test/ on the path.
from harness import TUESDAY, Server, close_and_review


def time_plan_and_commit(server):
    began = time.monotonic()
    approval = close_and_review(server, TUESDAY)
    planned = time.monotonic()
    server.call("POST", f"{TUESDAY}/commit", approval)
    return planned - began, time.monotonic() - planned


def compare(**evening):
    """Returns the first deliveries of the evening as it was with extra packs."""
    with new_folder():
        with Server() as server:
            server.log_in()
            set_up(server, **evening)
            shops = ["anand"] + [f"s{n}" for n in range(len(evening["extra_packs"]))]
        shutil.copytree("data", "copy")

        with Server() as server:
            server.log_in()
            with_extras = time_plan_and_commit(server)
            deliveries = server.call("GET", f"{TUESDAY}/deliveries?limit=3")["deliveries"]
        shutil.rmtree("data")
        shutil.move("copy", "data")

        with Server() as server:
            server.log_in()
            for code in shops:
                save_shop(server, code, 0)
            without = time_plan_and_commit(server)

    ratios = [slow / fast for slow, fast in zip(with_extras, without)]
    print(f"The plan took {ratios[0]:.1f} times as long, and the commit {ratios[1]:.1f}.", flush=True)
    assert max(ratios) <= 5
    return deliveries


def compare_drawn(seed):
    """Few or many shops were shorted, and their extra packs hold back none or all of the others'."""
    rng = random.Random(seed)
    shorted = rng.choice([1, 10, 10, 300])
    theirs = rng.choice([[0], [0], [4], range(10)])
    others = rng.choice([[9], [9], [0, 9], range(10)])
    stock = rng.choice([20_000, 57_000, 57_000, 60_000])
    print(f"Seed {seed}: {shorted} shorted with {theirs}, others with {others}, stock {stock}")
    extra_packs = [rng.choice(theirs if n < shorted else others) for n in range(600)]
    compare(extra_packs=extra_packs, shorted=shorted, stock=stock)


first_seed = int(os.environ.get("SEED", random.randrange(1_000_000)))
for seed in range(first_seed, first_seed + 10):
    compare_drawn(seed)

first = compare(extra_packs=[0] * 49 + [9] * 2_891, shorted=49, stock=57_000)
anand, bala, s0 = ([item["packs"] for item in delivery["items"]] for delivery in first)
assert (anand, bala, s0[0]) == ([2, 4], [3, 5], 950)
