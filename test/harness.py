"""Starts the built server in the current folder, and calls it as its manager."""
import http.client
import json
import os
import subprocess
import time

PASSWORD = "a long password"


class Server:
    def __init__(self, manager="meera", **more_settings):
        self.manager = manager
        settings = dict(os.environ, MANAGER_NAME=manager, MANAGER_PASSWORD=PASSWORD, **more_settings)
        self.process = subprocess.Popen(
            [os.environ["PROGRAM"]], env=settings, stdout=subprocess.PIPE, stderr=open("log", "a")
        )
        assert self.process.stdout.readline(), "the server didn't start"
        self.connection = http.client.HTTPConnection("127.0.0.1", int(os.environ["PORT"]))
        self.headers = {"content-type": "application/json"}

    def log_in(self):
        token = self.call("POST", "/login", {"name": self.manager, "password": PASSWORD})["token"]
        self.headers["authorization"] = f"Bearer {token}"

    def call(self, method, path, body=None):
        began = time.monotonic()
        self.connection.request(method, path, body and json.dumps(body), self.headers)
        reply = self.connection.getresponse()
        text = reply.read()
        took = time.monotonic() - began
        if took > 0.3:
            print(f"{took:.1f} s, {len(text):,} bytes: {method} {path}", flush=True)
        assert reply.status < 300, (method, path, reply.status, text[:300])
        return json.loads(text) if text else None

    def __enter__(self):
        return self

    def __exit__(self, *_):
        self.process.kill()
        self.process.wait()
