#!/usr/bin/env python3
"""Tests on the built server that no read or payment can crowd out a write. A lock on the tables
that it reads makes it last for as long as a trial likes. Each trial adds the people that it needs,
and none depends on another. Needs psql."""
import contextlib
import os
import re
import subprocess
import sys
import time
from concurrent.futures import ThreadPoolExecutor
from pathlib import Path

sys.dont_write_bytecode = True
from farm import ADMIN_TOKEN, PORT, add_account, call, get, server, usual_run

# Every read takes a turn. These take the kinds other than `quick` (see src/turns.stet), and all of
# them read the shares.
SLOW_READS = [
    "/reports/ponds", "/reports/season", "/reports/groups", "/reports/rent",
    "/runs", "/reports/runs", "/runs?unsold=true", "/loads?pond_id=1",
]
# These are found in the source, so that a route that's added later is tried too.
ROUTES = {
    path.replace(":id", "1") for file in Path(__file__).parent.glob("../src/*.stet")
    for path in re.findall(r'"GET (/[^"]*)"', file.read_text())
}
assert {"/runs", "/reports/runs", "/loads/1"} < ROUTES
READS_BUT_ACCOUNTS = sorted({*ROUTES, *SLOW_READS} - {"/accounts"})
ALL_BUT_ACCOUNTS = "pond, price, run, load, load_line, share, lease, payment"
CONNECTIONS = 16
PSQL = ["psql", "-qAt", "-v", "ON_ERROR_STOP=1", os.environ["DATABASE_URL"]]


@contextlib.contextmanager
def locked(tables):
    with subprocess.Popen(PSQL, stdin=subprocess.PIPE, stdout=subprocess.PIPE, text=True) as psql:
        print(f"begin; lock table {tables}; select 'locked';", file=psql.stdin, flush=True)
        assert psql.stdout.readline() == "locked\n"
        yield


def wait_until_no_more_begin():
    count = """select count(*) from pg_locks join pg_database on pg_database.oid = database
        where not granted and datname = current_database()"""
    before = 0
    for _ in range(60):
        time.sleep(0.3)
        now = int(subprocess.check_output(PSQL + ["-c", count]))
        if 0 < now == before:
            return
        before = now
    raise AssertionError("no read reached the database")


@contextlib.contextmanager
def stalled(paths, tokens, tables="share"):
    """Holds up a read of each path with each token. All of them have to be answered afterward."""
    reads = [(path, token) for path in paths for token in tokens]
    with ThreadPoolExecutor(len(reads)) as pool:
        with locked(tables):
            replies = [pool.submit(call, "GET", path, token=token) for path, token in reads]
            wait_until_no_more_begin()
            yield
            assert not any(reply.done() for reply in replies), "they ended before the others got in"
        assert all(reply.result().status == 200 for reply in replies)


def add_crowd(role):
    """Returns the tokens of as many new people as the server has connections."""
    return [add_account(role).token for _ in range(CONNECTIONS)]


def add_landowner_with_rent_due():
    """They get a pond, a lease, a run and a load, and are owed $210."""
    landowner = add_account("landowner")
    pond_id = call("POST", "/ponds", {"name": f"Pond of {landowner.id}", "landowner_id": landowner.id}).reply["id"]
    call("POST", "/leases", {
        "pond_id": pond_id, "landowner_id": landowner.id, "first_day": "2026-03-01", "last_day": "2026-03-31", "percent": 50,
    })
    run_id = call("POST", "/runs", usual_run(pond_id, "2026-03-10")).reply["id"]
    call("POST", "/loads", {
        "day": "2026-03-10", "buyer": "Guidry", "runs": [{"run_id": run_id, "sacks": 4}],
        "grades": [{"grade": "large", "pounds": 140, "price": 3}],
    })
    return landowner


def payment_to(landowner, amount):
    return {"landowner_id": landowner.id, "day": "2026-03-31", "amount": amount}


def call_promptly(method, path, *args, **options):
    assert call(method, path, *args, **options).seconds < 2, f"{method} {path} was kept waiting"


def set_a_price():
    call_promptly("PUT", "/prices/fuel/2026-01-01", {"price": 3})


def add_a_hand(farmer):
    """This stands in for logging a run while a run's tables are locked."""
    call_promptly("POST", "/accounts", {"name": "Hal", "role": "hand"}, token=farmer)


# ## Trials

def writes_and_quick_reads_go_on_amid_slow_reads():
    offices, landowner, hand = add_crowd("office"), add_account("landowner"), add_account("hand")
    for paths in [[path] for path in SLOW_READS] + [SLOW_READS]:
        with stalled(paths, offices):
            set_a_price()
            get("/ponds", landowner.token)
            for path in ["/ponds", "/baits"]:
                get(path, hand.token)


def the_whole_list_of_loads_does_not_wait_for_landowners_lists():
    office = add_account("office")
    with stalled(["/loads"], add_crowd("landowner")):
        set_a_price()
        get("/loads", office.token)


def one_person_cannot_keep_another_from_their_report():
    office, landowner = add_account("office"), add_account("landowner")
    with stalled(SLOW_READS * CONNECTIONS, [office.token]):
        # They have no ponds, so this reads no shares.
        get("/reports/season", landowner.token)


def someone_can_sign_in_and_write_amid_any_reads():
    farmers = add_crowd("farmer")
    for paths in [[path] for path in READS_BUT_ACCOUNTS] + [READS_BUT_ACCOUNTS * 4]:
        with stalled(paths, farmers, ALL_BUT_ACCOUNTS):
            add_a_hand(farmers[0])


def a_write_goes_on_amid_lists_of_accounts():
    # Only ADMIN_TOKEN signs in while the accounts are locked.
    with stalled(["/accounts"] * CONNECTIONS, [ADMIN_TOKEN], "account"):
        set_a_price()


def payments_go_in_order_and_hold_up_no_write_even_amid_every_read():
    offices, farmers, hand = add_crowd("office"), add_crowd("farmer"), add_account("hand")
    payment = payment_to(add_landowner_with_rent_due(), 1)
    with ThreadPoolExecutor(3 * CONNECTIONS) as pool:
        with stalled(READS_BUT_ACCOUNTS, farmers, ALL_BUT_ACCOUNTS):
            earlier = [pool.submit(call, "POST", "/payments", payment, token=offices[0]) for _ in offices]
            time.sleep(2)
            later = [pool.submit(call, "POST", "/payments", payment, token=token) for token in offices + farmers]
            time.sleep(1)
            add_a_hand(farmers[0])
            call("POST", "/payments", payment, [403], hand.token)
    earlier_ids, later_ids = ([reply.result().reply["id"] for reply in replies] for replies in [earlier, later])
    assert max(earlier_ids) < min(later_ids), (earlier_ids, later_ids)


def a_repeated_or_bad_payment_is_answered_without_reading_what_is_owed():
    payment = payment_to(add_landowner_with_rent_due(), 1)
    call("POST", "/payments", payment, key="once")
    with locked("share"):
        call_promptly("POST", "/payments", payment, [201], key="once")
        call_promptly("POST", "/payments", {**payment, "day": "2999-12-31"}, [400])


def of_two_servers_that_are_reading_what_is_owed_only_one_pays_it():
    whole = payment_to(add_landowner_with_rent_due(), 210)
    with server(PORT + 1), ThreadPoolExecutor(2) as pool:
        with locked("share"):
            replies = [pool.submit(call, "POST", "/payments", whole, [201, 409], port=port) for port in [PORT, PORT + 1]]
            wait_until_no_more_begin()
        paid, refused = sorted((reply.result() for reply in replies), key=lambda answer: answer.status)
    assert paid.status == 201 and refused.reply.get("code") == "more_than_owed", (paid, refused)


with server():
    # All that the trials share: the prices, and pond 1 and load 1 for their reads to find.
    for item in ["shad", "fuel", "labor"]:
        call("PUT", f"/prices/{item}/2026-01-01", {"price": 3})
    add_landowner_with_rent_due()

    writes_and_quick_reads_go_on_amid_slow_reads()
    the_whole_list_of_loads_does_not_wait_for_landowners_lists()
    one_person_cannot_keep_another_from_their_report()
    someone_can_sign_in_and_write_amid_any_reads()
    a_write_goes_on_amid_lists_of_accounts()
    payments_go_in_order_and_hold_up_no_write_even_amid_every_read()
    a_repeated_or_bad_payment_is_answered_without_reading_what_is_owed()
    of_two_servers_that_are_reading_what_is_owed_only_one_pays_it()
