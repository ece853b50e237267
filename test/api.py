"""Starts the built server and calls it, for the scripts here. PROGRAM and PORT say what to run, and where."""
import contextlib
import http.client
import json
import os
import subprocess
import tempfile
import time

PASSWORD = "a long password"
slowest = {}


@contextlib.contextmanager
def serving(data):
    settings = {"DATA": data, "ENGINEER_NAME": "eve", "ENGINEER_PASSWORD": PASSWORD}
    server = subprocess.Popen(
        [os.environ["PROGRAM"]], env=os.environ | settings, stdout=subprocess.PIPE, stderr=subprocess.DEVNULL
    )
    try:
        assert server.stdout.readline(), "the server didn't start"
        yield
    finally:
        server.kill()
        server.wait()


def call(token, method, route, *params, body=None, status=200):
    connection = http.client.HTTPConnection("127.0.0.1", int(os.environ["PORT"]), timeout=300)
    headers = {"Content-Type": "application/json"} | ({"Authorization": f"Bearer {token}"} if token else {})
    sent = None if body is None else json.dumps(body, separators=(",", ":"))
    began = time.monotonic()
    connection.request(method, route.format(*params), sent, headers)
    response = connection.getresponse()
    text = response.read()
    key = f"{method} {route}"
    slowest[key] = max(slowest.get(key, (0, 0)), (time.monotonic() - began, len(sent or "")))
    assert response.status in (status if isinstance(status, tuple) else [status]), (key, response.status, text[:300])
    return json.loads(text) if text else None


def log_in(name):
    return call(None, "POST", "/login", body={"name": name, "password": PASSWORD})["token"]


def run_each(*checks):
    """Runs each on a fresh server, and prints how long it took."""
    for check in checks:
        began = time.monotonic()
        with tempfile.TemporaryDirectory() as data, serving(data):
            check()
        print(f"{time.monotonic() - began:7.2f} s  {check.__name__}")
