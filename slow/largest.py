#!/usr/bin/env python3
"""Runs a farm of the most ponds that the limits allow through the built server: 500, each run every
day for two seasons, and then five of them by all 20 boats. Last, one landowner leases them all,
and is given all but one.
It takes about six minutes, and needs psql, the built server in PROGRAM, a free port in PORT and an empty database in DATABASE_URL."""
import os
import sys
import time
from concurrent.futures import ThreadPoolExecutor

sys.dont_write_bytecode = True
sys.path.insert(0, os.path.join(os.path.dirname(__file__), "..", "test"))
from farm import add_account, call, fill, get, server, usual_run

# Each day's runs go into one load, except the last three days', which are unsold.
FILL = """
insert into pond (name) select 'Pond ' || n from generate_series(1, 500) n;
insert into price select item, day, 1 from unnest(array['shad', 'fuel', 'labor']) item,
  generate_series(date '2024-09-01', '2026-08-31', '7 days') day;
insert into run (pond_id, day, traps, sacks, bait, bait_pounds, fuel_gallons, labor_hours, water_f, logged_by)
  select id, date '2024-09-01' + n, 400, 4, 'shad', 92, 6, 2, 50 + n % 30, 1
  from generate_series(0, 729) n, pond order by n, id;
analyze pond, price, run, load, load_line, share;
begin;
insert into load (day, buyer, pounds, revenue)
  select date '2024-09-01' + n, 'Guidry', 70000, 140000 from generate_series(0, 726) n order by n;
insert into load_line select id, 'field_run', 70000, 2 from load;
insert into share select load.id, run.id, 4, 140, 280 from load join run using (day);
analyze pond, price, run, load, load_line, share;
commit;
"""

MORE_BOATS = """
insert into run (pond_id, day, boat, traps, sacks, bait, bait_pounds, fuel_gallons, labor_hours, logged_by)
  select pond_id, date '2024-09-01' + n, boat, 100000, 0, 'shad', 92, 6, 2, 1
  from generate_series(0, 729) n, generate_series(1, 5) pond_id, generate_series(2, 20) boat;
analyze run;
"""

# Each pond gets a lease for every month of both seasons, from the one landowner.
LEASES = """
insert into lease (pond_id, landowner_id, first_day, last_day, percent, per_pound)
  select pond.id, account.id, month, month + interval '1 month - 1 day', 10, 0.05
  from pond, account, generate_series(date '2024-09-01', '2026-08-01', '1 month') month
  where account.role = 'landowner';
analyze lease;
"""


def show(method, path, *args, **options):
    """Makes a call, prints how long it took, and returns the reply."""
    answer = call(method, path, *args, **options)
    print(f"{answer.seconds:6.2f} s  {method} {path}", flush=True)
    return answer.reply


with server():
    fill(FILL)
    assert show("POST", "/ponds", {"name": "One more"}, [409])["code"] == "too_many_ponds"

    unsold = show("GET", "/runs?unsold=true&limit=100")["items"]
    assert len(unsold) == 100
    assert len(show("GET", "/reports/runs?limit=100")["items"]) == 100
    assert show("DELETE", "/prices/fuel/2025-08-31") is None
    assert show("GET", "/runs?unsold=true&to=2026-08-28")["items"] == []

    # The 1,500 unsold runs go into one load, which has the most of every grade at the top price.
    grades = ["jumbo", "large", "medium", "peeler", "field_run"]
    load = show("POST", "/loads", {
        "day": "2026-08-31", "buyer": "Guidry",
        "grades": [{"grade": grade, "pounds": 100_000, "price": 1_000} for grade in grades],
        "runs": [{"run_id": run_id, "sacks": 4} for run_id in range(363_501, 365_001)],
    })
    assert sum(share["pounds"] for share in load["runs"]) == 500_000

    total = show("GET", "/reports/season?as_of=2026-08-31")["total"]
    assert total["last_season_whole"]["totals"]["margin"] == 500 * 365 * 180
    assert total["this_season"]["totals"]["pounds"] == 362 * 70_000 + 500_000

    ponds = show("GET", "/reports/ponds?as_of=2026-08-31")["ponds"]
    assert [pond["best_interval_days"] for pond in ponds] == [1] * 500

    groups = show("GET", "/reports/groups?as_of=2026-08-31")["groups"]
    assert sum(group["totals"]["runs"] for group in groups) == 500 * 365

    # Sixteen people open the season's report at once. All get it, and a run is logged meanwhile.
    tokens = [add_account("office").token for _ in range(16)]
    with ThreadPoolExecutor(len(tokens)) as pool:
        reports = [pool.submit(get, "/reports/season?as_of=2026-08-31", token) for token in tokens]
        time.sleep(2)
        show("POST", "/runs", usual_run(1, "2026-09-01"))
        assert not any(report.done() for report in reports)
        assert all(report.result()["total"] == total for report in reports)

    # A report holds one pond's runs at a time, and these five have as many as a pond can.
    fill(MORE_BOATS)
    season_runs = (500 + 5 * 19) * 365
    total = show("GET", "/reports/season?as_of=2026-08-31")["total"]
    assert total["this_season"]["totals"]["runs"] == total["last_season_whole"]["totals"]["runs"] == season_runs

    ponds = show("GET", "/reports/ponds?as_of=2026-08-31")["ponds"]
    assert [pond["recent"]["totals"]["runs"] for pond in ponds].count(20 * 30) == 5
    assert [[interval["runs"] for interval in pond["intervals"]] for pond in ponds] == [[30]] * 500

    groups = show("GET", "/reports/groups?as_of=2026-08-31")["groups"]
    assert sum(group["totals"]["runs"] for group in groups) == season_runs

    ann = add_account("landowner")
    fill(LEASES)
    assert len(show("GET", "/leases?limit=100")["items"]) == 100
    assert len(show("GET", "/reports/runs?limit=100")["items"]) == 100
    total = show("GET", "/reports/season?as_of=2026-08-31")["total"]
    [statement] = show("GET", "/reports/rent?as_of=2026-08-31")["landowners"]
    assert len(statement["ponds"]) == 500
    assert statement["brought_forward"] == total["last_season_whole"]["totals"]["rent"] == 500 * 365 * 35
    assert statement["rent"] == total["this_season"]["totals"]["rent"]

    # A payment reads all of its landowner's runs. Of four at once for the whole balance, one is
    # accepted, though runs are being logged meanwhile.
    payment = {"landowner_id": ann.id, "day": "2026-09-01", "amount": statement["balance"]}
    assert show("POST", "/payments", {**payment, "amount": payment["amount"] + 1}, [409])["code"] == "more_than_owed"
    with ThreadPoolExecutor(4) as pool:
        payments = [pool.submit(show, "POST", "/payments", payment, [201, 409]) for _ in range(4)]
        for pond_id in range(2, 7):
            time.sleep(1)
            show("POST", "/runs", usual_run(pond_id, "2026-09-01"))
        assert sorted(reply.result().get("code", "accepted") for reply in payments) == ["accepted"] + ["more_than_owed"] * 3

    # With no ponds, a landowner's list may look at every share. With 499, each load has the most to add up.
    assert show("GET", "/loads?limit=100", token=ann.token)["items"] == []
    fill(f"update pond set landowner_id = {ann.id} where id < 500; analyze pond;")
    for query in ["", "&pond_id=1"]:
        page = show("GET", f"/loads?limit=100{query}", token=ann.token)["items"]
        assert [heading["pounds"] for heading in page[1:]] == [499 * 140] * 99
    assert show("GET", "/loads?pond_id=500", token=ann.token)["items"] == []
    assert len(show("GET", "/loads?limit=100&pond_id=1")["items"]) == 100
    part = show("GET", f"/loads/{load['id']}", token=ann.token)
    assert len(part["runs"]) == 1_497
    assert part["pounds"] == sum(line["pounds"] for line in part["grades"]) == sum(share["pounds"] for share in part["runs"])
