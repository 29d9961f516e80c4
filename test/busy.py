#!/usr/bin/env python3
"""Checks on the built server that no read whose work grows with the farm can crowd out other
requests. A lock on the shares makes each such read last for as long as the test likes. Needs psql."""
import contextlib
import os
import subprocess
import sys
import time
from concurrent.futures import ThreadPoolExecutor

sys.dont_write_bytecode = True
from farm import call, server

LONG_READS = ["/reports/ponds", "/reports/season", "/reports/groups", "/reports/rent", "/runs?unsold=true", "/loads?pond_id=1"]
CONNECTIONS = 16
PSQL = ["psql", "-qAt", "-v", "ON_ERROR_STOP=1", os.environ["DATABASE_URL"]]


@contextlib.contextmanager
def shares_locked():
    with subprocess.Popen(PSQL, stdin=subprocess.PIPE, stdout=subprocess.PIPE, text=True) as psql:
        print("begin; lock table share; select 'locked';", file=psql.stdin, flush=True)
        assert psql.stdout.readline() == "locked\n"
        yield


def wait_until_no_more_begin():
    count = """select count(*) from pg_locks join pg_database on pg_database.oid = database
        where not granted and datname = current_database()"""
    before = 0
    for _ in range(60):
        time.sleep(0.3)
        now = int(subprocess.check_output(PSQL + ["-c", count]))
        if 0 < now == before:
            return
        before = now
    raise AssertionError("no read reached the database")


@contextlib.contextmanager
def stalled(reads):
    """Holds up these pairs of a path and a token. All of them have to be answered afterward."""
    with ThreadPoolExecutor(len(reads)) as pool:
        with shares_locked():
            replies = [pool.submit(call, "GET", path, token=token) for path, token in reads]
            wait_until_no_more_begin()
            yield
            assert not any(reply.done() for reply in replies), "they ended before the others got in"
        assert all(reply.result()[0] == 200 for reply in replies)


def add_person(role):
    id = call("POST", "/accounts", {"name": role, "role": role})[1]["id"]
    return call("POST", f"/accounts/{id}/token")[1]["token"]


with server():
    call("POST", "/ponds", {"name": "North"})
    offices = [add_person("office") for _ in range(CONNECTIONS)]
    landowner = add_person("landowner")
    lessor = call("POST", "/accounts", {"name": "Ann", "role": "landowner"})[1]["id"]
    call("POST", "/leases", {"pond_id": 1, "landowner_id": lessor, "first_day": "2026-03-01", "last_day": "2026-03-31"})

    # However many people ask for them, other reads and writes go on.
    for paths in [[path] for path in LONG_READS] + [LONG_READS]:
        with stalled([(path, token) for path in paths for token in offices]):
            call("PUT", "/prices/fuel/2026-01-01", {"price": 3})
            call("GET", "/ponds", token=landowner)

    # A landowner's list of loads is such a read too, and the office's whole list doesn't wait for it.
    with stalled([("/loads", add_person("landowner")) for _ in range(CONNECTIONS)]):
        call("PUT", "/prices/fuel/2026-01-01", {"price": 3})
        call("GET", "/loads", token=offices[0])

    # One person can't keep another from their report. This one has no ponds, so reads no shares.
    with stalled([(path, offices[0]) for path in LONG_READS] * CONNECTIONS):
        call("GET", "/reports/season", token=landowner)
