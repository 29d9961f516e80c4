#!/usr/bin/env python3
"""Checks on the built server that no read or check can crowd out a write. A lock on the tables
that it reads makes it last for as long as the test likes. Needs psql."""
import contextlib
import os
import re
import subprocess
import sys
import time
from concurrent.futures import ThreadPoolExecutor
from pathlib import Path

sys.dont_write_bytecode = True
from farm import ADMIN_TOKEN, PORT, add_account, call, server, usual_run

LONG_READS = ["/reports/ponds", "/reports/season", "/reports/groups", "/reports/rent", "/runs?unsold=true", "/loads?pond_id=1"]
# These are found in the source, so that a route that's added later is tried too.
EVERY_READ = sorted(
    path.replace(":id", "1") for file in Path(__file__).parent.glob("../src/*.stet")
    for path in re.findall(r'"GET (/[^"]*)"', file.read_text())
)
ALL_BUT_ACCOUNTS = "pond, price, run, load, load_line, share, lease, payment"
CONNECTIONS = 16
PSQL = ["psql", "-qAt", "-v", "ON_ERROR_STOP=1", os.environ["DATABASE_URL"]]


@contextlib.contextmanager
def locked(tables):
    with subprocess.Popen(PSQL, stdin=subprocess.PIPE, stdout=subprocess.PIPE, text=True) as psql:
        print(f"begin; lock table {tables}; select 'locked';", file=psql.stdin, flush=True)
        assert psql.stdout.readline() == "locked\n"
        yield


def wait_until_no_more_begin():
    count = """select count(*) from pg_locks join pg_database on pg_database.oid = database
        where not granted and datname = current_database()"""
    before = 0
    for _ in range(60):
        time.sleep(0.3)
        now = int(subprocess.check_output(PSQL + ["-c", count]))
        if 0 < now == before:
            return
        before = now
    raise AssertionError("no read reached the database")


@contextlib.contextmanager
def stalled(reads, tables="share"):
    """Holds up these pairs of a path and a token. All of them have to be answered afterward."""
    with ThreadPoolExecutor(len(reads)) as pool:
        with locked(tables):
            replies = [pool.submit(call, "GET", path, token=token) for path, token in reads]
            wait_until_no_more_begin()
            yield
            assert not any(reply.done() for reply in replies), "they ended before the others got in"
        assert all(reply.result()[0] == 200 for reply in replies)


def write_promptly(method, path, body, token=ADMIN_TOKEN):
    assert call(method, path, body, token=token).seconds < 2, f"{method} {path} was kept waiting"


with server():
    offices = [add_account("office").token for _ in range(CONNECTIONS)]
    landowner = add_account("landowner").token
    lessor = add_account("landowner").id
    call("POST", "/ponds", {"name": "North", "landowner_id": lessor})
    call("POST", "/leases", {"pond_id": 1, "landowner_id": lessor, "first_day": "2026-03-01", "last_day": "2026-03-31"})

    # However many people ask for them, other reads and writes go on.
    for paths in [[path] for path in LONG_READS] + [LONG_READS]:
        with stalled([(path, token) for path in paths for token in offices]):
            call("PUT", "/prices/fuel/2026-01-01", {"price": 3})
            call("GET", "/ponds", token=landowner)

    # A landowner's list of loads is such a read too, and the office's whole list doesn't wait for it.
    with stalled([("/loads", add_account("landowner").token) for _ in range(CONNECTIONS)]):
        call("PUT", "/prices/fuel/2026-01-01", {"price": 3})
        call("GET", "/loads", token=offices[0])

    # One person can't keep another from their report. This one has no ponds, so reads no shares.
    with stalled([(path, offices[0]) for path in LONG_READS] * CONNECTIONS):
        call("GET", "/reports/season", token=landowner)

    # Whatever is being read, someone can sign in and write. A run's tables are among those that are
    # locked, so adding an account stands in for logging one.
    for item in ["shad", "labor"]:
        call("PUT", f"/prices/{item}/2026-01-01", {"price": 1})
    call("POST", "/runs", usual_run(1, "2026-03-10"))
    call("POST", "/loads", {
        "day": "2026-03-10", "buyer": "Guidry", "runs": [{"run_id": 1, "sacks": 4}],
        "grades": [{"grade": "large", "pounds": 140, "price": 3}],
    })
    farmers = [add_account("farmer").token for _ in range(CONNECTIONS)]
    reads = [path for path in sorted({*EVERY_READ, *LONG_READS}) if path != "/accounts"]
    assert {"/runs", "/reports/runs", "/loads/1"} < set(reads)
    for paths in [[path] for path in reads] + [reads * 4]:
        with stalled([(path, token) for path in paths for token in farmers], ALL_BUT_ACCOUNTS):
            write_promptly("POST", "/accounts", {"name": "Hal", "role": "hand"}, farmers[0])

    # Only ADMIN_TOKEN signs in while the accounts are locked.
    with stalled([("/accounts", ADMIN_TOKEN)] * CONNECTIONS, "account"):
        write_promptly("PUT", "/prices/fuel/2026-01-01", {"price": 3})

    # A hand can still look up the ponds and the baits while others wait for runs, loads and reports.
    hand = add_account("hand").token
    with stalled([(path, token) for path in ["/runs", "/reports/runs", *LONG_READS] for token in offices]):
        for path in ["/ponds", "/baits"]:
            call("GET", path, token=hand)

    # Nor do checks hold up a write, even on top of every kind of read. Those that were entered first
    # are saved first, whoever entered the later ones.
    call("PATCH", "/leases/1", {"percent": 50})
    check = {"landowner_id": lessor, "day": "2026-03-31", "amount": 1}
    with ThreadPoolExecutor(3 * CONNECTIONS) as pool:
        with stalled([(path, token) for path in reads for token in farmers], ALL_BUT_ACCOUNTS):
            earlier = [pool.submit(call, "POST", "/payments", check, token=offices[0]) for _ in offices]
            time.sleep(2)
            later = [pool.submit(call, "POST", "/payments", check, token=token) for token in offices + farmers]
            time.sleep(1)
            write_promptly("POST", "/accounts", {"name": "Hal", "role": "hand"}, farmers[0])
            call("POST", "/payments", check, [403], hand)
    earlier_ids, later_ids = ([reply.result()[1]["id"] for reply in replies] for replies in [earlier, later])
    assert max(earlier_ids) < min(later_ids), (earlier_ids, later_ids)

    # Two copies of the server have each begun to read what's owed. Only one of them pays it out.
    [statement] = [found for found in call("GET", "/reports/rent")[1]["landowners"] if found["landowner_id"] == lessor]
    with server(PORT + 1), ThreadPoolExecutor(2) as pool:
        with locked("share"):
            whole = {**check, "amount": statement["balance"]}
            replies = [pool.submit(call, "POST", "/payments", whole, [201, 409], port=port) for port in [PORT, PORT + 1]]
            wait_until_no_more_begin()
        paid, refused = sorted((reply.result() for reply in replies), key=lambda reply: reply[0])
    assert paid[0] == 201 and refused[1].get("code") == "more_than_owed", (paid, refused)
