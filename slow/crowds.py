#!/usr/bin/env python3
"""Has hands log runs on a farm of 2,500 runs a day, while a crowd keeps the built server busy.
It takes about seven minutes, and needs psql, the built server in PROGRAM, a free port in PORT and an
empty database in DATABASE_URL."""
import itertools
import os
import sys
import time
from collections import Counter, namedtuple
from concurrent.futures import ThreadPoolExecutor

sys.dont_write_bytecode = True
sys.path.insert(0, os.path.join(os.path.dirname(__file__), "..", "test"))
from farm import ADMIN_TOKEN, add_account, call, fill, get, server

# Accounts 2 to 51 have two each of ponds 401 to 500, which are rested in the second season.
FILL = """
insert into pond (name, landowner_id)
  select 'Pond ' || n, case when n > 400 then (n - 397) / 2 end from generate_series(1, 500) n;
insert into price select item, '2024-09-01', 1 from unnest(array['shad', 'fuel', 'labor']) item;
insert into run (pond_id, day, boat, traps, sacks, bait, bait_pounds, fuel_gallons, labor_hours, logged_by)
  select id, date '2024-09-01' + n, boat, 400, 4, 'shad', 92, 6, 2, 1
  from generate_series(0, 729) n, pond, generate_series(1, 5) boat
  where id <= 400 or n < 365 order by n, id, boat;
analyze;
"""

Answer = namedtuple("Answer", "status reply seconds")
ponds_to_run = itertools.count(301)


def timed(method, path, body=None, token=ADMIN_TOKEN):
    start = time.monotonic()
    return Answer(*call(method, path, body, range(600), token), time.monotonic() - start)


def tell(what, answers):
    statuses = dict(Counter(answer.status for answer in answers))
    print(f"{max(answer.seconds for answer in answers):6.2f} s at most  {what}  {statuses}", flush=True)


def was_busy(answer):
    return answer.status == 503 and answer.reply["code"] == "busy" and answer.seconds >= 60


def hands_log_runs():
    """From half a second on, each logs a run, two seconds after the last."""
    def log(at):
        time.sleep(0.5 + 2 * at)
        return timed("POST", "/runs", {
            "pond_id": next(ponds_to_run), "day": "2026-09-01", "traps": 400, "sacks": 4,
            "bait": "shad", "bait_pounds": 92, "fuel_gallons": 6, "labor_hours": 2,
        }, hands[at])

    with ThreadPoolExecutor(len(hands)) as pool:
        answers = list(pool.map(log, range(len(hands))))
    tell("POST /runs", answers)
    assert all(answer.status == 201 and answer.seconds < 2 for answer in answers), answers


def read_in_a_crowd(path):
    """Each landowner asks 20 times at once, and gets what they would have alone."""
    alone = {token: get(path, token) for token in landowners}
    assert all(page["items"] for page in alone.values())
    readers = landowners * 20
    with ThreadPoolExecutor(len(readers)) as pool:
        pending = pool.map(lambda token: timed("GET", path, token=token), readers)
        hands_log_runs()
        answers = list(pending)
    tell(f"GET {path}", answers)
    for token, answer in zip(readers, answers):
        assert answer.reply == alone[token] or was_busy(answer), answer


with server():
    landowners = [add_account("landowner")[1] for _ in range(50)]
    hands = [add_account("hand")[1] for _ in range(6)]
    fill(FILL)
    read_in_a_crowd("/reports/runs")
    read_in_a_crowd("/runs")
