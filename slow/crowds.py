#!/usr/bin/env python3
"""Has hands log runs on a farm of 2,500 runs a day, while crowds of reads and then of payments keep
the built server busy. It takes about seven minutes, and needs psql, the built server in PROGRAM, a
free port in PORT and an empty database in DATABASE_URL."""
import itertools
import os
import sys
import time
import uuid
from collections import Counter
from concurrent.futures import ThreadPoolExecutor

sys.dont_write_bytecode = True
sys.path.insert(0, os.path.join(os.path.dirname(__file__), "..", "test"))
from farm import ANY_STATUS, add_account, call, fill, get, server, usual_run

# Accounts 2 to 51 have two each of ponds 401 to 500, which are rested in the second season.
FILL = """
insert into pond (name, landowner_id)
  select 'Pond ' || n, case when n > 400 then (n - 397) / 2 end from generate_series(1, 500) n;
insert into price select item, '2024-09-01', 1 from unnest(array['shad', 'fuel', 'labor']) item;
insert into run (pond_id, day, boat, traps, sacks, bait, bait_pounds, fuel_gallons, labor_hours, logged_by)
  select id, date '2024-09-01' + n, boat, 400, 4, 'shad', 92, 6, 2, 1
  from generate_series(0, 729) n, pond, generate_series(1, 5) boat
  where id <= 400 or n < 365 order by n, id, boat;
analyze;
"""

boats_to_log = itertools.product(range(1, 21), range(1, 501))


def tell(what, answers):
    statuses = dict(Counter(answer.status for answer in answers))
    print(f"{max(answer.seconds for answer in answers):6.2f} s at most  {what}  {statuses}", flush=True)


def was_busy(answer):
    return answer.status == 503 and answer.reply["code"] == "busy" and answer.seconds >= 60


def log_run(hand, key=None):
    boat, pond_id = next(boats_to_log)
    return call("POST", "/runs", usual_run(pond_id, "2026-09-01", boat), ANY_STATUS, hand.token, key)


def hands_log_runs():
    """From half a second on, each logs a run, two seconds after the last."""
    def log(at):
        time.sleep(0.5 + 2 * at)
        return log_run(hands[at])

    with ThreadPoolExecutor(len(hands)) as pool:
        answers = list(pool.map(log, range(len(hands))))
    tell("POST /runs", answers)
    assert all(answer.status == 201 and answer.seconds < 2 for answer in answers), answers


def read_in_a_crowd(path):
    """Each landowner asks 20 times at once, and gets what they would have alone."""
    alone = {token: get(path, token) for token in landowners}
    assert all(page["items"] for page in alone.values())
    readers = landowners * 20
    with ThreadPoolExecutor(len(readers)) as pool:
        pending = pool.map(lambda token: call("GET", path, expect=ANY_STATUS, token=token), readers)
        hands_log_runs()
        answers = list(pending)
    tell(f"GET {path}", answers)
    for token, answer in zip(readers, answers):
        assert answer.reply == alone[token] or was_busy(answer), answer


def lease_out(landowner, pond_ids):
    """Gives them these ponds, with a lease for both seasons, so that they're owed $6,000."""
    for pond_id in pond_ids:
        call("PATCH", f"/ponds/{pond_id}", {"landowner_id": landowner.id})
        call("POST", "/leases", {
            "pond_id": pond_id, "landowner_id": landowner.id, "first_day": "2024-09-01", "last_day": "2026-08-31", "percent": 20,
        })
    [run] = get(f"/runs?pond_id={pond_ids[0]}&to=2026-08-31&limit=1")["items"]
    call("POST", "/loads", {
        "day": "2026-08-31", "buyer": "Guidry", "runs": [{"run_id": run["id"], "sacks": 4}],
        "grades": [{"grade": "large", "pounds": 10_000, "price": 3}],
    })


def pay(landowner, key=None):
    return call("POST", "/payments", {"landowner_id": landowner.id, "day": "2026-08-31", "amount": 1}, ANY_STATUS, key=key)


def balance(landowner):
    return get("/reports/rent?as_of=2026-08-31", landowner.token)["landowners"][0]["balance"]


def pay_amid_other_payments(ann, bo):
    """Bo is paid every second, from before her payment is entered until it's answered."""
    with ThreadPoolExecutor(130) as pool:
        his = [pool.submit(pay, bo)]
        time.sleep(0.5)
        hers = pool.submit(pay, ann)
        while not hers.done():
            time.sleep(0.5)
            his.append(pool.submit(pay, bo))
            time.sleep(0.5)
    tell("POST /payments", [hers.result()])
    assert all(payment.result().status == 201 for payment in [hers, *his]), hers.result()
    assert (balance(ann), balance(bo)) == (5_999, 6_000 - len(his))


def pay_amid(ann, what, write):
    """Another write is made five times a second, until her payment is answered."""
    others = []
    with ThreadPoolExecutor(1) as pool:
        hers = pool.submit(pay, ann, key=str(uuid.uuid4()))
        while not hers.done():
            others.append(write())
            time.sleep(0.2)
    tell("POST /payments", [hers.result()])
    tell(what, others)
    assert hers.result().status == 201, hers.result()
    assert all(other.status < 300 and other.seconds < 1 for other in others), others


def pay_in_a_crowd(ann):
    before = balance(ann)
    with ThreadPoolExecutor(25) as pool:
        pending = pool.map(pay, [ann] * 25)
        hands_log_runs()
        answers = list(pending)
    tell("POST /payments", answers)
    assert all(answer.status == 201 or was_busy(answer) for answer in answers), answers
    assert balance(ann) == before - sum(answer.status == 201 for answer in answers)


with server():
    landowners = [add_account("landowner").token for _ in range(50)]
    hands = [add_account("hand") for _ in range(6)]
    fill(FILL)
    read_in_a_crowd("/reports/runs")
    read_in_a_crowd("/runs")

    ann, bo = add_account("landowner"), add_account("landowner")
    lease_out(ann, range(1, 226))
    lease_out(bo, [226])
    pay_amid_other_payments(ann, bo)
    pay_in_a_crowd(ann)
    pay_amid(ann, "POST /runs with a key", lambda: log_run(hands[0], key=str(uuid.uuid4())))
    mistakes = [pay(bo).reply["id"] for _ in range(600)]
    pay_amid(ann, "DELETE /payments", lambda: call("DELETE", f"/payments/{mistakes.pop()}"))
