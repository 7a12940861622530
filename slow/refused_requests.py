#!/usr/bin/env python3
"""Commits a very large evening while requests are being refused. It takes about three minutes."""
import http.client
import json
import os
import shutil
import threading
import time
import uuid
from concurrent.futures import ThreadPoolExecutor

from crowded import new_folder, set_up  # This also puts test/ on the path.
from harness import MONDAY, PASSWORD, TUESDAY, Server, close_and_review, order

LATE = {"orders": [order("bala", ["oil"], 1)]}
TOO_LATE = {(409, "closed"), (409, "committed")}


def send(method, path, body=None, token=None, key=None):
    """Returns the status and the reply, from a connection of its own."""
    headers = {"content-type": "application/json"}
    if token:
        headers["authorization"] = f"Bearer {token}"
    if key:
        headers["idempotency-key"] = key
    connection = http.client.HTTPConnection("127.0.0.1", int(os.environ["PORT"]), timeout=200)
    connection.request(method, path, body and json.dumps(body), headers)
    reply = connection.getresponse()
    return reply.status, json.loads(reply.read() or "{}")


def log_in(name, password=PASSWORD):
    return send("POST", "/login", {"name": name, "password": password})


def commit_during(approval, requests, pause, times=1_000):
    """Sends each of the requests over and over, with this pause, and without waiting for replies.

    Each comes with the statuses and errors that it may get.
    """
    shutil.rmtree("data")
    shutil.copytree("closed", "data")
    with Server("nina", SHUT_OUT_MANAGER="meera") as server, ThreadPoolExecutor(2_000) as pool:
        server.log_in()
        is_over, sent = threading.Event(), []

        def keep_sending():
            for _ in range(times):
                if is_over.wait(pause):
                    return
                sent.extend((pool.submit(request), allowed) for request, allowed in requests)

        sender = pool.submit(keep_sending)
        time.sleep(3)
        began = time.monotonic()
        try:
            server.call("POST", f"{TUESDAY}/commit", approval)
        finally:
            is_over.set()
        assert time.monotonic() - began > 12, "the commit was too quick to be stopped by anything"

        sender.result()
        for reply, allowed in sent:
            status, body = reply.result()
            assert (status, body.get("error")) in allowed, (status, body, allowed)
        bala = server.call("GET", f"{TUESDAY}/deliveries?limit=2")["deliveries"][1]
        assert [item["ordered_packs"] for item in bala["items"]] == [10, 10]


def upload(token, body=LATE, key=None, evening=TUESDAY):
    return send("POST", f"{evening}/orders", body, token, key)


def withdraw(token, shop, key=None):
    return send("DELETE", f"{TUESDAY}/orders/{shop}", None, token, key)


def guess_and_log_in():
    """The guesses hold up the right password, which is sent before the commit and checked in it."""
    for _ in range(6):
        assert log_in("meera", "a wrong password")[0] == 401
    return log_in("meera")


with new_folder():
    with Server() as server:
        server.log_in()
        set_up(server, extra_packs=[0] * 49 + [9] * 2_891, shorted=49, stock=57_000)
        server.call("POST", "/salespeople", {"name": "sita", "password": PASSWORD})
        meera, ravi, sita = (log_in(name)[1] for name in ["meera", "ravi", "sita"])
        server.call("POST", f"/salespeople/{sita['id']}/disable")
        meera, ravi, sita = (member["token"] for member in [meera, ravi, sita])

        in_time = {"orders": [order("bala", ["oil", "salt"], 10)]}
        assert upload(ravi, in_time, key="used")[0] == 200
        approval = close_and_review(server, TUESDAY)
    shutil.copytree("data", "closed")

    old_password = (lambda: log_in("meera"), {(403, "shut_out")})
    commit_during(approval, [old_password, (lambda: upload(ravi), TOO_LATE)], pause=1)

    # Every way to be refused, and often enough that some are under way as the commit begins.
    signed_out = {(401, "bad_key")}
    every_kind = [
        old_password,
        (lambda: log_in("sita"), {(403, "shut_out")}),
        (lambda: upload(meera), signed_out),
        (lambda: upload(sita), signed_out),
        (lambda: send("POST", "/logout", None, meera), signed_out),
        (lambda: upload(ravi, key=str(uuid.uuid4())), TOO_LATE),
        (lambda: upload(ravi, key="used"), {(409, "key_reused")}),
        (lambda: upload(ravi, in_time, key="used"), {(200, None)}),  # A repeat gets its first reply.
        (lambda: upload(ravi, evening=MONDAY), {(409, "committed")}),
        (lambda: upload(ravi, evening="/evenings/2027-03-09"), {(404, "not_found")}),
        (lambda: withdraw(ravi, "bala"), TOO_LATE),
        (lambda: withdraw(ravi, "nobody", key=str(uuid.uuid4())), TOO_LATE),
    ]
    commit_during(approval, every_kind, pause=0.2)

    commit_during(approval, [(guess_and_log_in, {(403, "shut_out")})], pause=0.5, times=1)
