"""Starts the built server and calls it, for the scripts beside this file."""
import contextlib
import http.client
import json
import os
import subprocess
import time
from decimal import Decimal

ADMIN_TOKEN = "the-admin-token-for-scripts"


def call(method, path, body=None, expect=(200, 201, 204)):
    """Returns the status and the reply, with its numbers exact."""
    connection = http.client.HTTPConnection("127.0.0.1", int(os.environ["PORT"]), timeout=60)
    headers = {"authorization": f"Bearer {ADMIN_TOKEN}", "content-type": "application/json"}
    text = None if body is None else json.dumps(body, default=float, separators=(",", ":"))
    with contextlib.closing(connection):
        connection.request(method, path, text, headers)
        response = connection.getresponse()
        reply = response.read()
    assert response.status in expect, (method, path, response.status, reply[:300])
    return response.status, json.loads(reply, parse_float=Decimal) if reply else None


def get(path):
    return call("GET", path)[1]


@contextlib.contextmanager
def server():
    process = subprocess.Popen([os.environ["PROGRAM"]], env={**os.environ, "ADMIN_TOKEN": ADMIN_TOKEN})
    try:
        deadline = time.monotonic() + 60
        while True:
            try:
                get("/ponds")
                break
            except ConnectionError:
                assert process.poll() is None and time.monotonic() < deadline, "it didn't start"
                time.sleep(0.1)
        yield process
    finally:
        process.terminate()
        process.wait()
