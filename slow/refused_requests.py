#!/usr/bin/env python3
"""Commits a very large evening while requests are being refused. It takes about two minutes."""
import http.client
import json
import os
import shutil
import threading
import time
from concurrent.futures import ThreadPoolExecutor

from crowded import PASSWORD, TUESDAY, Server, new_folder, order, revision, set_up

LATE = {"orders": [order("bala", ["oil"], 1)]}
TOO_LATE = {(409, "closed"), (409, "committed")}


def send(method, path, body=None, token=None):
    """Returns the status and the reply, from a connection of its own."""
    headers = {"content-type": "application/json"}
    if token:
        headers["authorization"] = f"Bearer {token}"
    connection = http.client.HTTPConnection("127.0.0.1", int(os.environ["PORT"]), timeout=200)
    connection.request(method, path, body and json.dumps(body), headers)
    reply = connection.getresponse()
    return reply.status, json.loads(reply.read() or "{}")


def log_in(name, password=PASSWORD):
    return send("POST", "/login", {"name": name, "password": password})


def commit_during(approval, requests, pause):
    """Sends each of the requests over and over, with this pause, and without waiting for replies.

    Each comes with the statuses and errors that it may get.
    """
    shutil.rmtree("data")
    shutil.copytree("closed", "data")
    with Server("nina", SHUT_OUT_MANAGER="meera") as server, ThreadPoolExecutor(2_000) as pool:
        server.log_in()
        is_over, sent = threading.Event(), []

        def keep_sending():
            while not is_over.wait(pause):
                sent.extend((pool.submit(request), allowed) for request, allowed in requests)

        sender = pool.submit(keep_sending)
        time.sleep(2)
        began = time.monotonic()
        try:
            server.call("POST", f"{TUESDAY}/commit", approval)
        finally:
            is_over.set()
        assert time.monotonic() - began > 12, "the commit was too quick to be stopped by anything"

        sender.result()
        for reply, allowed in sent:
            status, body = reply.result()
            assert (status, body.get("error")) in allowed, (status, body, allowed)
        bala = server.call("GET", f"{TUESDAY}/deliveries?limit=2")["deliveries"][1]
        assert [item["ordered_packs"] for item in bala["items"]] == [10, 10]


with new_folder():
    with Server() as server:
        server.log_in()
        set_up(server, extra_packs=[0] * 49 + [9] * 2_891, shorted=49, stock=57_000)
        ravi = log_in("ravi")[1]["token"]
        approval = {"revision": revision(server, TUESDAY)}
    shutil.copytree("data", "closed")

    old_password = (lambda: log_in("meera"), {(403, "shut_out")})
    late_upload = (lambda: send("POST", f"{TUESDAY}/orders", LATE, ravi), TOO_LATE)
    commit_during(approval, [old_password, late_upload], pause=1)
