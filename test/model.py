#!/usr/bin/env python3
"""Works two random seasons through the built server, corrects them, and checks what each role is
told against a plain model that's written from SPEC.md and NOTES.md. This covers the SQL that feeds
the proved functions."""
import math
import random
import sys
from collections import Counter, defaultdict
from concurrent.futures import ThreadPoolExecutor
from datetime import date, timedelta
from decimal import Decimal
from fractions import Fraction

sys.dont_write_bytecode = True
from farm import add_account, call, get, get_all, server

VERDICTS = ["worth_running", "too_few_runs", "not_paying"]
DIMENSIONS = ["pond", "bait", "water", "days"]
GRADES = ["jumbo", "large", "medium", "peeler", "field_run"]
BOATS = [1, 2, 20]
# Every lease has either long ended or lasts until this day, so it doesn't matter what today is.
FOR_GOOD = date(2999, 12, 31)

rng = random.Random(2027)
ponds, prices, runs, loads, leases, payments = {}, {}, {}, {}, {}, {}


def amount(low, high, places=2):
    return Decimal(rng.randint(int(low * 10**places), int(high * 10**places))).scaleb(-places)


def rounded(value, places):
    units = math.floor(abs(Fraction(value)) * 10**places + Fraction(1, 2))
    return Decimal(units if value >= 0 else -units).scaleb(-places)


def season(day):
    return day.year + (day.month >= 9)


def sacks_left():
    """Each run's unsold sacks, by its id."""
    left = {run_id: run["sacks"] for run_id, run in runs.items()}
    for load in loads.values():
        for part in load["runs"]:
            left[part["run_id"]] -= part["sacks"]
    return left


def untouched_runs():
    """The ids of those that have had none of their sacks sold."""
    return [run_id for run_id, sacks in sacks_left().items() if sacks == runs[run_id]["sacks"]]


def someone(*roles):
    return rng.choice([person for person in people if person.role in roles])


def send(person, method, path, body, status):
    return call(method, path, body, [status], person.token).reply


def set_prices(day):
    for item, low, high in [("shad", 0.3, 0.7), ("pellets", 0.2, 0.4), ("fuel", 2.5, 4), ("labor", 12, 20)]:
        prices[item, day] = amount(low, high, 3)
        send(someone("office"), "PUT", f"/prices/{item}/{day}", {"price": prices[item, day]}, 204)


def draw_run(pond_id, day, boat):
    return {
        "pond_id": pond_id, "day": day, "boat": boat, "traps": rng.randint(50, 600),
        "sacks": rng.randint(0, 2 * pond_id), "bait": rng.choice(["shad", "pellets"]),
        "bait_pounds": amount(20, 200), "fuel_gallons": amount(1, 8), "labor_hours": amount(1, 5),
        "water_f": rng.choice([None, 54, 55, 59, 60, 71]),
    }


def log_runs(first_day):
    trips = []
    for pond_id in ponds:
        day = first_day
        while day < first_day + timedelta(70):
            trips += [(pond_id, day, boat) for boat in rng.sample(BOATS, rng.choice([1, 1, 1, 2, 3]))]
            day += timedelta(rng.choice([1, 2, 2, 3, 4]))
    rng.shuffle(trips)
    for trip in trips:
        hand, run = someone("hand"), draw_run(*trip)
        runs[send(hand, "POST", "/runs", run, 201)["id"]] = {**run, "logged_by": hand.id}


def draw_load(parts):
    sacks, is_dead = sum(part["sacks"] for part in parts), rng.random() < 0.1
    return {
        "day": max(runs[part["run_id"]]["day"] for part in parts), "buyer": "Guidry", "runs": parts,
        "grades": [
            {"grade": grade, "pounds": amount(10 * sacks, 20 * sacks), "price": 0 if is_dead or rng.random() < 0.05 else amount(0.5, 2.5, 3)}
            for grade in rng.sample(["jumbo", "large", "medium", "peeler"], 2)
        ],
    }


def sell_until(runs_left):
    for _ in range(400):
        left = {run_id: sacks for run_id, sacks in sacks_left().items() if sacks}
        if len(left) < runs_left:
            return
        load = draw_load([
            {"run_id": run_id, "sacks": rng.choice([1, left[run_id], left[run_id]])}
            for run_id in rng.sample(list(left), rng.randint(1, 7))
        ])
        loads[send(someone("office"), "POST", "/loads", load, 201)["id"]] = load
        if rng.random() < 0.1:
            removed = rng.choice(list(loads))
            send(someone("office"), "DELETE", f"/loads/{removed}", None, 204)
            del loads[removed]


def draw_lease():
    first_day = date(rng.choice([2025, 2026]), 8, 1) + timedelta(rng.randint(-10, 70))
    last_day = rng.choice([first_day + timedelta(rng.randint(0, 30))] * 4 + [FOR_GOOD])
    return {
        "pond_id": rng.choice(list(ponds)), "landowner_id": someone("landowner").id,
        "first_day": first_day, "last_day": last_day,
        "percent": rng.choice([0, amount(0, 30)]), "per_pound": rng.choice([0, amount(0, 0.2, 3)]),
    }


# ## Corrections
# Each is made in the model first. The server has to refuse just those that break a rule there.

def broken_rule():
    if len({(run["pond_id"], run["day"], run["boat"]) for run in runs.values()}) < len(runs):
        return "two runs in a day"
    for load in loads.values():
        for part in load["runs"]:
            if part["run_id"] not in runs:
                return "a sold run is gone"
            if load["day"] < runs[part["run_id"]]["day"]:
                return "sold before it was landed"
    if min(sacks_left().values()) < 0:
        return "sold twice"
    for run in runs.values():
        if not {run["bait"], "fuel", "labor"} <= {item for item, day in prices if day <= run["day"]}:
            return "no price"
    return broken_lease_rule(list(leases.values()))


def broken_lease_rule(all_leases):
    for at, lease in enumerate(all_leases):
        if lease["last_day"] == FOR_GOOD and lease["landowner_id"] != ponds[lease["pond_id"]]["landowner_id"]:
            return "hasn't ended, and is with someone else"
        for other in all_leases[:at]:
            share_a_day = max(lease["first_day"], other["first_day"]) <= min(lease["last_day"], other["last_day"])
            if other["pond_id"] == lease["pond_id"] and share_a_day:
                return "two leases in a day"


def is_in_wrong_name(lease, request):
    """For a lease that's new, or whose pond or landowner has changed."""
    is_former = request.get("former_landowner") and lease["last_day"] != FOR_GOOD
    return lease["landowner_id"] != ponds[lease["pond_id"]]["landowner_id"] and not is_former


def draw_former():
    return rng.choice([{}, {"former_landowner": False}] + [{"former_landowner": True}] * 3)


def attempt(person, method, path, body, table, key, new):
    """Sets table[key] to `new`, or removes it if that's None. Returns what came of it."""
    old = table.pop(key)
    if new is not None:
        table[key] = new
    refusal = broken_rule()
    send(person, method, path, body, 409 if refusal else 204 if method == "DELETE" else 200)
    if refusal:
        table[key] = old
    return refusal or f"{method} {path.split('/')[1]} as {person.role}"


def correct_run():
    untouched = untouched_runs()
    person, run_id = someone("hand", "office"), rng.choice(rng.choice([list(runs), untouched or list(runs)]))
    run = runs[run_id]
    if rng.random() < 0.15:
        method, changes, new = "DELETE", None, None
    else:
        other = draw_run(rng.choice(list(ponds)), run["day"] + timedelta(rng.randint(-3, 3)), rng.choice(BOATS))
        changes = dict(rng.sample(list(other.items()), 3))
        method, new = "PATCH", {**run, **changes}
    if person.role == "hand" and (run["logged_by"] != person.id or run_id not in untouched):
        send(person, method, f"/runs/{run_id}", changes, 403)
        return "not theirs to correct"
    return attempt(person, method, f"/runs/{run_id}", changes, runs, run_id, new)


def correct_load():
    load_id = rng.choice(list(loads))
    sacks = {part["run_id"]: part["sacks"] for part in loads[load_id]["runs"] if rng.random() < 0.8}
    for run_id in rng.sample(list(sacks), min(len(sacks), 1)):
        sacks[run_id] = max(1, sacks[run_id] + rng.choice([-1, 0, 1]))
    left = {run_id: count for run_id, count in sacks_left().items() if count}
    for run_id in rng.sample(list(left), 1) if left else [rng.choice(list(runs))]:
        sacks[run_id] = sacks.get(run_id, 0) + left.get(run_id, 1)
    load = draw_load([{"run_id": run_id, "sacks": count} for run_id, count in sacks.items()])
    load["day"] += timedelta(rng.randint(-1, 5))
    return attempt(someone("office"), "PUT", f"/loads/{load_id}", load, loads, load_id, load)


def remove_price():
    item, day = rng.choice(list(prices))
    return attempt(someone("office"), "DELETE", f"/prices/{item}/{day}", None, prices, (item, day), None)


def add_lease():
    lease = draw_lease()
    request = {**lease, **draw_former()}
    wrong_name = is_in_wrong_name(lease, request)
    refusal = "added in the wrong name" if wrong_name else broken_lease_rule([*leases.values(), lease])
    reply = send(someone("farmer"), "POST", "/leases", request, 409 if refusal else 201)
    assert (reply.get("code") == "not_the_landowner") == wrong_name, reply
    if not refusal:
        leases[reply["id"]] = lease
    return refusal or "POST leases as farmer"


def correct_lease():
    farmer, id = someone("farmer"), rng.choice(list(leases))
    if rng.random() < 0.15:
        return attempt(farmer, "DELETE", f"/leases/{id}", None, leases, id, None)
    changes = dict(rng.sample(list(draw_lease().items()), 2))
    new = {**leases[id], **changes}
    changes.update(draw_former())
    if new["last_day"] < new["first_day"]:
        send(farmer, "PATCH", f"/leases/{id}", changes, 400)
        return "ends before it begins"
    if any(new[name] != leases[id][name] for name in ["pond_id", "landowner_id"]) and is_in_wrong_name(new, changes):
        assert send(farmer, "PATCH", f"/leases/{id}", changes, 409)["code"] == "not_the_landowner"
        return "corrected to the wrong name"
    return attempt(farmer, "PATCH", f"/leases/{id}", changes, leases, id, new)


def change_landowners():
    """Every pond passes to the next of the landowners, or to the farm itself, once its lease is ended."""
    owners = [None] + [person.id for person in people if person.role == "landowner"]
    for pond_id, pond in ponds.items():
        pond["landowner_id"] = owners[(owners.index(pond["landowner_id"]) + 1) % len(owners)]
        for id, lease in leases.items():
            if lease["pond_id"] == pond_id and lease["last_day"] == FOR_GOOD:
                call("PATCH", f"/ponds/{pond_id}", {"landowner_id": pond["landowner_id"]}, [409])
                lease["last_day"] = date(2026, 11, 30)
                call("PATCH", f"/leases/{id}", {"last_day": lease["last_day"]})
        call("PATCH", f"/ponds/{pond_id}", {"landowner_id": pond["landowner_id"]})


# ## Payments
# These go by the rent that `work_out_runs` last found.

def owed(landowner_id):
    rent = total([run for run in runs.values() if run["owed_to"] == landowner_id], "rent")
    return rent - total([paid for paid in payments.values() if paid["landowner_id"] == landowner_id], "amount")


def pay(landowner_id, amount):
    """Returns the status."""
    day = rng.choice([date(2025, 8, 22), date(2026, 8, 22)]) + timedelta(rng.randint(0, 20))
    payment = {"landowner_id": landowner_id, "day": day, "amount": amount}
    status, reply, _ = call("POST", "/payments", payment, [201, 409], someone("farmer", "office").token)
    if status == 201:
        payments[reply["id"]] = payment
    else:
        assert reply["code"] == "more_than_owed", reply
    return status


def pay_landowners():
    """Takes back half of each one's payments, and then pays exactly what they're owed."""
    cent = Decimal("0.01")
    for id in [person.id for person in people if person.role == "landowner"]:
        for payment_id in [key for key, paid in payments.items() if paid["landowner_id"] == id][::2]:
            send(someone("office"), "DELETE", f"/payments/{payment_id}", None, 204)
            del payments[payment_id]
        if owed(id) >= 1:
            assert pay(id, owed(id) + cent) == 409
            # There's enough for just three of these twelve.
            with ThreadPoolExecutor(12) as pool:
                payment = {"landowner_id": id, "day": date(2026, 9, 1), "amount": rounded(owed(id) * 3 / 10, 2)}
                answers = list(pool.map(lambda _: call("POST", "/payments", payment, [201, 409]), range(12)))
            assert sorted(answer.status for answer in answers) == [201] * 3 + [409] * 9, answers
            payments.update(sorted((answer.reply["id"], payment) for answer in answers if answer.status == 201))
            for _ in range(4):
                assert pay(id, rounded(owed(id) / 3, 2)) == 201
            assert pay(id, owed(id)) == 201
        assert pay(id, max(owed(id), 0) + cent) == 409


# ## What the server should say

def shares(whole, parts):
    """Largest remainders, in hundredths, with ties to the run that was logged first."""
    sacks = sum(part["sacks"] for part in parts)
    exact = {part["run_id"]: Fraction(whole) * 100 * part["sacks"] / sacks for part in parts}
    units = {run_id: math.floor(value) for run_id, value in exact.items()}
    by_loss = sorted(exact, key=lambda run_id: (units[run_id] - exact[run_id], run_id))
    for run_id in by_loss[: int(whole * 100) - sum(units.values())]:
        units[run_id] += 1
    return {run_id: Decimal(value).scaleb(-2) for run_id, value in units.items()}


def ticket_totals(load):
    lines = load["grades"]
    return sum(line["pounds"] for line in lines), sum(rounded(line["pounds"] * line["price"], 2) for line in lines)


def work_out_runs():
    left = sacks_left()
    for run_id, run in runs.items():
        run.update(pounds=0, dead_pounds=0, revenue=0, rent=0, owed_to=None, unsold_sacks=left[run_id])
        for cost, item, used in [("bait", run["bait"], "bait_pounds"), ("fuel", "fuel", "fuel_gallons"), ("labor", "labor", "labor_hours")]:
            since = max(day for name, day in prices if name == item and day <= run["day"])
            run[f"{cost}_cost"] = rounded(prices[item, since] * run[used], 2)
        gaps = [
            (run["day"] - other["day"]).days for other in runs.values()
            if other["pond_id"] == run["pond_id"] and other["day"] < run["day"]
            and season(other["day"]) == season(run["day"])
        ]
        run["days"] = min(gaps, default=None)
    for load in loads.values():
        for name, whole in zip(["pounds", "revenue"], ticket_totals(load)):
            for run_id, share in shares(whole, load["runs"]).items():
                runs[run_id][name] += share
                if name == "pounds" and ticket_totals(load)[1] == 0:
                    runs[run_id]["dead_pounds"] += share
    for run in runs.values():
        for lease in leases.values():
            if lease["pond_id"] == run["pond_id"] and lease["first_day"] <= run["day"] <= lease["last_day"]:
                run["owed_to"] = lease["landowner_id"]
                run["rent"] = rounded(Fraction(run["revenue"] * lease["percent"]) / 100, 2)
                run["rent"] += rounded((run["pounds"] - run["dead_pounds"]) * lease["per_pound"], 2)
        run["margin"] = run["revenue"] - run["bait_cost"] - run["fuel_cost"] - run["labor_cost"] - run["rent"]


def total(some, name):
    return sum(run[name] for run in some)


def trap_days(some):
    return sum(run["traps"] * run["days"] for run in some)


def figures(some):
    def rate(above, below):
        return rounded(Fraction(above) / below, 4) if below else None

    settled = [run for run in some if run["unsold_sacks"] == 0]
    timed, both = [run for run in some if run["days"]], [run for run in settled if run["days"]]
    names = "traps sacks unsold_sacks pounds revenue bait_cost fuel_cost labor_cost rent margin".split()
    return {
        "totals": {"runs": len(some), **{name: total(some, name) for name in names}},
        "settled_runs": len(settled),
        "rates": {
            "sacks_per_trap": rate(total(some, "sacks"), total(some, "traps")),
            "pounds_per_trap": rate(total(settled, "pounds"), total(settled, "traps")),
            "margin_per_trap": rate(total(settled, "margin"), total(settled, "traps")),
            "days_in_water": rate(trap_days(timed), total(timed, "traps")),
            "pounds_per_trap_day": rate(total(both, "pounds"), trap_days(both)),
            "margin_per_trap_day": rate(total(both, "margin"), trap_days(both)),
        },
    }


def this_season(some, as_of):
    return [run for run in some if season(run["day"]) == season(as_of) and run["day"] <= as_of]


def comparison(some, as_of):
    this = this_season(some, as_of)
    last = [run for run in some if season(run["day"]) == season(as_of) - 1]
    to_date = [run for run in last if run["day"] <= as_of.replace(year=as_of.year - 1)]
    change = {name: total(this, name) - total(to_date, name) for name in ["sacks", "pounds", "revenue", "margin"]}
    return {
        "this_season": figures(this), "last_season_to_date": figures(to_date), "last_season_whole": figures(last),
        "change": {"runs": len(this) - len(to_date), **change},
    }


def one_a_day(some):
    """Adds together the runs of each day."""
    by_day = defaultdict(list)
    for run in some:
        by_day[run["day"], run["days"]].append(run)
    return [
        {"day": day, "days": days, **{name: total(boats, name) for name in ["traps", "sacks", "unsold_sacks", "margin"]}}
        for (day, days), boats in by_day.items()
    ]


def standing(some, as_of):
    recent = [run for run in some if 0 <= (as_of - run["day"]).days < 30]
    combined = one_a_day(recent)
    settled = [run for run in combined if run["unsold_sacks"] == 0]
    intervals, paying = [], []
    for days in sorted({run["days"] for run in settled} - {None}):
        tried = [run for run in settled if run["days"] == days]
        margin = total(tried, "margin")
        pay = Fraction(margin) / trap_days(tried)
        intervals.append({"days": days, "runs": len(tried), "margin": margin, "margin_per_trap_day": rounded(pay, 4)})
        its_latest = sorted(tried, key=lambda run: run["day"])[-3:]
        if len(tried) >= 3 and margin >= 0 and total(its_latest, "margin") >= 0:
            paying.append((pay, days))
    latest = sorted(settled, key=lambda run: run["day"])[-3:]
    caught = [run for run in combined if run["sacks"]]
    if len(settled) < 3 or len([run for run in caught if run["unsold_sacks"]]) > len(caught) / 2:
        verdict = "too_few_runs"
    else:
        verdict = "worth_running" if total(latest, "margin") >= 0 else "not_paying"
    return {
        "verdict": verdict, "best_interval_days": max(paying)[1] if paying and verdict == "worth_running" else None,
        "intervals": intervals, "recent": figures(recent), "season": figures(this_season(some, as_of)),
    }


def place(pond):
    margin = pond["recent"]["rates"]["margin_per_trap"]
    return VERDICTS.index(pond["verdict"]), math.inf if margin is None else -margin, pond["pond_id"]


def groups(some, by):
    members = defaultdict(list)
    for run in some:
        # Zero stands for what isn't known, which comes first.
        facts = {"pond": run["pond_id"], "bait": run["bait"], "water": (run["water_f"] or 0) // 5 * 5, "days": run["days"] or 0}
        members[tuple((name, value) for name, value in facts.items() if name in by)].append(run)

    def field(name, value):
        if name == "water":
            return "water_f", {"from": value, "to": value + 4} if value else None
        return {"pond": "pond_id", "bait": "bait", "days": "days_in_water"}[name], value or None

    return [{**dict(field(*part) for part in key), **figures(members[key])} for key in sorted(members)]


def statement(landowner, as_of):
    theirs = [run for run in runs.values() if run["owed_to"] == landowner.id]
    their_payments = [paid for paid in payments.values() if paid["landowner_id"] == landowner.id]
    earlier_runs, earlier_payments = ([row for row in rows if season(row["day"]) < season(as_of)] for rows in [theirs, their_payments])
    brought_forward = total(earlier_runs, "rent") - total(earlier_payments, "amount")
    so_far, paid = this_season(theirs, as_of), total(this_season(their_payments, as_of), "amount")
    lines = [
        {"pond_id": id, "name": ponds[id]["name"], **{
            name: total([run for run in so_far if run["pond_id"] == id], name)
            for name in ["unsold_sacks", "pounds", "revenue", "rent"]
        }}
        for id in sorted({run["pond_id"] for run in so_far})
    ]
    return {
        "landowner_id": landowner.id, "name": landowner.role, "brought_forward": brought_forward, "ponds": lines,
        "rent": total(so_far, "rent"), "paid": paid, "balance": brought_forward + total(so_far, "rent") - paid,
    }


def compare(where, reply, expected):
    """Fails at the first part of a reply that isn't exactly what the model expects."""
    if isinstance(reply, dict) and isinstance(expected, dict) and reply.keys() == expected.keys():
        for name in expected:
            compare(f"{where} {name}", reply[name], expected[name])
    elif isinstance(reply, list) and isinstance(expected, list) and len(reply) == len(expected):
        for at, item in enumerate(expected):
            compare(f"{where} {at}", reply[at], item)
    else:
        assert reply == expected, (where, reply, expected)


def runs_of(pond_ids):
    return [run for run in runs.values() if run["pond_id"] in pond_ids]


def ponds_of(person):
    return [id for id, pond in ponds.items() if person.role != "landowner" or pond["landowner_id"] == person.id]


def sees_account(person, landowner_id):
    return person.role != "landowner" or person.id == landowner_id


def check_lists(person):
    def check(path, expected):
        compare(f"{person.role} {path}", get_all(path, person.token), expected)

    def fields(run, names):
        return {"day": str(run["day"]), **{name: run[name] for name in f"pond_id boat traps sacks bait water_f {names}".split()}}

    visible = ponds_of(person)
    latest = sorted((id for id in runs if runs[id]["pond_id"] in visible), key=lambda id: (runs[id]["day"], id))[::-1]
    check("/ponds", [{"id": id, **ponds[id]} for id in visible])
    check("/runs", [
        {"id": id, "sacks_sold": runs[id]["sacks"] - runs[id]["unsold_sacks"], **fields(runs[id], "bait_pounds fuel_gallons labor_hours logged_by")}
        for id in latest
    ])
    if person.role != "hand":
        money = "unsold_sacks pounds revenue bait_cost fuel_cost labor_cost rent margin"
        check("/reports/runs", [{"run_id": id, "days_in_water": runs[id]["days"], **fields(runs[id], money)} for id in latest])
        check("/leases", [
            {"id": id, **lease, "first_day": str(lease["first_day"]), "last_day": str(lease["last_day"])}
            for id, lease in sorted(leases.items()) if sees_account(person, lease["landowner_id"])
        ])
        check("/payments", [
            {"id": id, **payments[id], "day": str(payments[id]["day"])}
            for id in sorted(payments, key=lambda id: (payments[id]["day"], id))[::-1]
            if sees_account(person, payments[id]["landowner_id"])
        ])


def grades_of(load, pounds):
    """The ticket's lines in proportion, by largest remainders, with ties to the earlier grade."""
    lines = sorted(load["grades"], key=lambda line: GRADES.index(line["grade"]))
    parts = shares(pounds, [{"run_id": at, "sacks": int(line["pounds"] * 100)} for at, line in enumerate(lines)])
    return [{**line, "pounds": parts[at]} for at, line in enumerate(lines) if parts[at]]


def check_loads(person):
    visible, headings, shown = ponds_of(person), [], []
    for id in sorted(loads, key=lambda id: (loads[id]["day"], id))[::-1]:
        load = loads[id]
        pounds, revenue = (shares(whole, load["runs"]) for whole in ticket_totals(load))
        theirs = [
            {**part, "pounds": pounds[part["run_id"]], "revenue": revenue[part["run_id"]]}
            for part in sorted(load["runs"], key=lambda part: part["run_id"])
            if runs[part["run_id"]]["pond_id"] in visible
        ]
        reply = send(person, "GET", f"/loads/{id}", None, 200 if theirs else 404)
        if theirs:
            heading = {"id": id, "day": str(load["day"]), "buyer": load["buyer"], **{name: total(theirs, name) for name in ["pounds", "revenue"]}}
            compare(f"{person.role} load {id}", reply, {**heading, "grades": grades_of(load, heading["pounds"]), "runs": theirs})
            headings.append(heading)
            shown += reply["runs"]

    compare(f"{person.role} /loads", get_all("/loads", person.token), headings)
    for pond_id in ponds:
        compare(f"{person.role} loads of pond {pond_id}", get_all(f"/loads?pond_id={pond_id}", person.token), [
            heading for heading in headings
            if pond_id in visible and any(runs[part["run_id"]]["pond_id"] == pond_id for part in loads[heading["id"]]["runs"])
        ])

    # Without the model: the shares that they were shown account for all that their report says was sold.
    for run in get_all("/reports/runs", person.token):
        its = [share for share in shown if share["run_id"] == run["run_id"]]
        assert [total(its, name) for name in ["sacks", "pounds", "revenue"]] == [run["sacks"] - run["unsold_sacks"], run["pounds"], run["revenue"]], run


def check_reports(person, as_of):
    """Returns the verdicts that came up."""
    def check(report, query="", **expected):
        path = f"/reports/{report}?as_of={as_of}{query}"
        compare(f"{person.role} {path}", get(path, person.token), {"season": season(as_of), "as_of": str(as_of), **expected})

    def for_each_pond(work_out):
        return [{"pond_id": id, "name": ponds[id]["name"], **work_out(runs_of([id]), as_of)} for id in visible]

    visible = ponds_of(person)
    check("season", total=comparison(runs_of(visible), as_of), ponds=for_each_pond(comparison))

    ranked = sorted(for_each_pond(standing), key=place)
    check("ponds", ponds=ranked)

    landowners = [other for other in people if other.role == "landowner" and sees_account(person, other.id)]
    check("rent", landowners=[statement(landowner, as_of) for landowner in landowners])

    so_far = this_season(runs_of(visible), as_of)
    by, pond_id = rng.sample(DIMENSIONS, rng.randint(1, 3)), rng.choice(list(ponds))
    check("groups", groups=groups(so_far, DIMENSIONS))
    check("groups", "".join(f"&by={name}" for name in by), groups=groups(so_far, by))
    check("groups", f"&pond_id={pond_id}", groups=groups([run for run in so_far if run["pond_id"] == pond_id], DIMENSIONS))
    return {pond["verdict"] for pond in ranked}


def check_everything():
    work_out_runs()
    pay_landowners()
    for person in people:
        check_lists(person)
        if person.role != "hand":
            check_loads(person)
    days = [start + timedelta(n) for start in [date(2025, 8, 2), date(2026, 8, 2)] for n in range(0, 100, 5)]
    seen = set()
    for as_of in days:
        seen |= check_reports(someone("farmer", "office"), as_of) | check_reports(someone("landowner"), as_of)
    assert seen == set(VERDICTS) and payments, seen


with server():
    people = [add_account(role) for role in ["farmer", "office", "hand", "hand", "landowner", "landowner"]]
    for n, owner in enumerate([None, people[4].id, people[5].id, people[4].id, None]):
        pond = {"name": f"Pond {n}", "landowner_id": owner}
        ponds[call("POST", "/ponds", pond).reply["id"]] = pond
    set_prices(date(2025, 1, 1))
    # These stretches cross the start of a season, where mistakes are likeliest.
    log_runs(date(2025, 8, 1))
    log_runs(date(2026, 8, 1))
    for _ in range(60):
        add_lease()
    # First the office is behind with its loads, and then it catches up.
    sell_until(len(runs) / 2)
    check_everything()
    sell_until(20)
    for day in [date(2025, 9, 10), date(2026, 8, 20), date(2026, 9, 15)]:
        set_prices(day)
    for run_id in untouched_runs()[::4]:
        call("DELETE", f"/runs/{run_id}")
        del runs[run_id]
    check_everything()

    outcomes = Counter()
    for _ in range(2):
        steps = {correct_run: 30, correct_load: 10, remove_price: 1, add_lease: 5, correct_lease: 8}
        outcomes.update(step() for step in rng.choices(list(steps), steps.values(), k=400))
        change_landowners()
        check_everything()

    # The draws have to reach every kind of correction, and every reason to refuse one.
    assert set(outcomes) == {
        "PATCH runs as hand", "PATCH runs as office", "DELETE runs as hand", "DELETE runs as office",
        "PUT loads as office", "DELETE prices as office", "not theirs to correct", "two runs in a day",
        "a sold run is gone", "sold before it was landed", "sold twice", "no price",
        "POST leases as farmer", "PATCH leases as farmer", "DELETE leases as farmer",
        "two leases in a day", "hasn't ended, and is with someone else", "ends before it begins",
        "added in the wrong name", "corrected to the wrong name",
    }, outcomes
