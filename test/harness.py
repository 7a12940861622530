"""Starts the built server in the current folder, and runs evenings on it as its manager."""
import http.client
import json
import os
import shutil
import subprocess
import tarfile
import time

PASSWORD = "a long password"
MONDAY, TUESDAY = "/evenings/2027-03-01", "/evenings/2027-03-02"


class Server:
    def __init__(self, manager="meera", **more_settings):
        self.manager = manager
        settings = dict(os.environ, MANAGER_NAME=manager, MANAGER_PASSWORD=PASSWORD, **more_settings)
        self.process = subprocess.Popen(
            [os.environ["PROGRAM"]], env=settings, stdout=subprocess.PIPE, stderr=open("log", "a")
        )
        assert self.process.stdout.readline(), "the server didn't start"
        self.connection = http.client.HTTPConnection("127.0.0.1", int(os.environ["PORT"]))
        self.headers = {"content-type": "application/json"}

    def log_in(self):
        token = self.call("POST", "/login", {"name": self.manager, "password": PASSWORD})["token"]
        self.headers["authorization"] = f"Bearer {token}"

    def call(self, method, path, body=None):
        began = time.monotonic()
        self.connection.request(method, path, body and json.dumps(body), self.headers)
        reply = self.connection.getresponse()
        text = reply.read()
        took = time.monotonic() - began
        if took > 0.3:
            print(f"{took:.1f} s, {len(text):,} bytes: {method} {path}", flush=True)
        assert reply.status < 300, (method, path, reply.status, text[:300])
        return json.loads(text) if text else None

    def __enter__(self):
        return self

    def __exit__(self, *_):
        self.process.kill()
        self.process.wait()


def restore(name):
    """Replaces data/ with what an earlier version saved, which is in test/NAME.tar.gz."""
    shutil.rmtree("data", ignore_errors=True)
    with tarfile.open(os.path.join(os.path.dirname(__file__), f"{name}.tar.gz")) as saved:
        saved.extractall()


def add_route(server):
    """Ravi sells on the route `north`, which `van-1` delivers to."""
    seller = server.call("POST", "/salespeople", {"name": "ravi", "password": PASSWORD})["id"]
    server.call("PUT", "/routes/north", {"salesperson": seller, "van": "van-1"})


def order(shop, products, packs):
    return {"shop": shop, "lines": [{"product": code, "packs": packs} for code in products]}


def take_orders(server, evening, orders):
    """Opens the evening, if it isn't open, and sends the orders in uploads of under 2 MB."""
    server.call("POST", f"{evening}/open")
    for first in range(0, len(orders), 300):
        server.call("POST", f"{evening}/orders", {"orders": orders[first : first + 300]})


def close_and_review(server, evening):
    """Returns the body of a commit of the plan as it stands."""
    server.call("POST", f"{evening}/close")
    return {"revision": server.call("GET", f"{evening}/plan?limit=1")["revision"]}


def commit(server, evening):
    return server.call("POST", f"{evening}/commit", close_and_review(server, evening))


def first_items(server, path):
    """Each shop's first item, in a plan or a list of deliveries."""
    return [delivery["items"][0] for delivery in server.call("GET", path)["deliveries"]]


def shares(server, path):
    return [item["packs"] for item in first_items(server, path)]
