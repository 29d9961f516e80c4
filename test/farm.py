"""Starts the built server and calls it, for the scripts in test/ and slow/."""
import contextlib
import http.client
import json
import os
import subprocess
import time
from collections import namedtuple
from decimal import Decimal
from urllib.parse import quote

ADMIN_TOKEN = "the-admin-token-for-scripts"
PORT = int(os.environ["PORT"])
ANY_STATUS = range(600)

Answer = namedtuple("Answer", "status reply seconds")
Account = namedtuple("Account", "id role token")


def as_json(value):
    return float(value) if isinstance(value, Decimal) else str(value)


def call(method, path, body=None, expect=(200, 201, 204), token=ADMIN_TOKEN, key=None, port=PORT):
    """Returns an Answer, whose reply has its numbers exact."""
    start = time.monotonic()
    connection = http.client.HTTPConnection("127.0.0.1", port, timeout=130)
    headers = {"authorization": f"Bearer {token}", "content-type": "application/json"}
    if key:
        headers["idempotency-key"] = key
    text = None if body is None else json.dumps(body, default=as_json, separators=(",", ":"))
    with contextlib.closing(connection):
        connection.request(method, path, text, headers)
        response = connection.getresponse()
        reply = response.read()
    assert response.status in expect, (method, path, response.status, reply[:300])
    return Answer(response.status, json.loads(reply, parse_float=Decimal) if reply else None, time.monotonic() - start)


def get(path, token=ADMIN_TOKEN):
    return call("GET", path, token=token).reply


def get_all(path, token=ADMIN_TOKEN):
    """Returns the items of every page of a list."""
    first = f"{path}{'&' if '?' in path else '?'}limit=50"
    page = get(first, token)
    items = page["items"]
    while page.get("next"):
        page = get(f"{first}&after={quote(page['next'])}", token)
        items += page["items"]
    return items


def add_account(role):
    id = call("POST", "/accounts", {"name": role, "role": role}).reply["id"]
    return Account(id, role, call("POST", f"/accounts/{id}/token").reply["token"])


def usual_run(pond_id, day, boat=1):
    """The body of a run that lands 4 sacks."""
    return {
        "pond_id": pond_id, "day": day, "boat": boat, "traps": 400, "sacks": 4,
        "bait": "shad", "bait_pounds": 92, "fuel_gallons": 6, "labor_hours": 2,
    }


def fill(statements):
    subprocess.run(["psql", "-q", "-v", "ON_ERROR_STOP=1", os.environ["DATABASE_URL"]], input=statements, text=True, check=True)


@contextlib.contextmanager
def server(port=PORT):
    process = subprocess.Popen([os.environ["PROGRAM"]], env={**os.environ, "ADMIN_TOKEN": ADMIN_TOKEN, "PORT": str(port)})
    try:
        deadline = time.monotonic() + 60
        while True:
            try:
                call("GET", "/ponds", port=port)
                break
            except ConnectionError:
                assert process.poll() is None and time.monotonic() < deadline, "it didn't start"
                time.sleep(0.1)
        yield process
    finally:
        process.terminate()
        process.wait()
