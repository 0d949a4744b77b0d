#!/usr/bin/env python3
# Runs the built program on the example, on a large campus, with every figure at its limit and on
# the widest search.
import csv, datetime, io, json, os, subprocess
from decimal import Decimal

EXAMPLE = os.path.join(os.path.dirname(os.path.abspath(__file__)), "..", "examples", "campus.json")


def helium(site, command, *options):
    with open("site.json", "w") as file:
        json.dump(site, file)
    words = [os.environ["PROGRAM"], command, "site.json", *options]
    return subprocess.run(words, check=True, stdout=subprocess.PIPE, text=True).stdout


def rows(site, command, *options):
    return list(csv.DictReader(io.StringIO(helium(site, command, "--csv", *options))))


def example():
    with open(EXAMPLE) as file:
        return json.load(file)


def check_balance(site, plan):
    """Adds up each day's printed figures, and compares them with what the site file began with."""
    opening = sum(vessel["level"] for vessel in site["magnets"] + site["experiments"])
    opening += sum(kind["count"] * kind["level"] for kind in site["campus_flasks"])
    opening += sum(sum(supplier.get("on_hand", [])) for supplier in site["suppliers"])
    opening += site["recovery"]["in_cylinders"]
    days = rows(site, "trace", "--plan", plan)
    assert len(days) == site["days"]
    for day in days:
        held = [text for name, text in day.items() if name not in ("date", "reserve_days", "bought")]
        assert sum(map(Decimal, held)) == opening + Decimal(day["bought"]), day["date"]


def check_example():
    site = example()
    check_balance(site, "backup")
    results = rows(site, "compare", "--seed", "7")
    assert results == rows(site, "compare", "--seed", "7")
    assert results != rows(site, "compare", "--seed", "8")
    assert {row["plan"] for row in results if row["recommended"] == "yes"} == {"backup"}

    # Tracing the worst run shows the same run that compare saw.
    for row in results:
        days = rows(site, "trace", "--plan", row["plan"], "--scenario", row["scenario"],
                    "--seed", "7", "--run", row["worst_run"])
        assert min(int(day["reserve_days"]) for day in days) == int(row["reserve_at_worst"]), row


def check_backup_supplier():
    """A supplier that's half a year late leaves the labs about as idle as one that sends nothing."""
    site = example()
    site["scenarios"] = [{"name": "late", "suppliers": ["National"], "late_days": 180},
                         {"name": "nothing", "suppliers": ["National"], "flasks_per_month": 0}]
    site["plans"] = [plan for plan in site["plans"] if plan["name"] == "backup"]
    _, late, nothing = [Decimal(row["idle_days"]) for row in rows(site, "compare", "--confirm", "0")]
    assert late < nothing + 5, (late, nothing)


def check_fill_days():
    # A candidate keeps to the fill days too. Number 14 was the search's choice when this was written.
    # It still suits: its stagger of 2 days calls the MRI on Sundays, and run 1 tides no magnet over.
    site = example()
    days = rows(site, "trace", "--plan", "backup", "--candidate", "14")
    filled_on = {datetime.date.fromisoformat(day["date"]).isoweekday()
                 for before, day in zip(days, days[1:]) for name in day
                 if name.startswith("level of") and Decimal(day[name]) > Decimal(before[name])}
    assert max(filled_on) <= 5, filled_on

    # Leaving fill_days out is the same as listing all seven. README.md quotes the 844 L.
    site["fill_days"] += ["Saturday", "Sunday"]
    page = helium(site, "compare", "--confirm", "0")
    assert "staggered  137,342   2,344  2,320       844  1,608     24.5        11  12.8" in page
    del site["fill_days"]
    assert helium(site, "compare", "--confirm", "0") == page


def check_large_campus():
    site = example()
    site["days"] = 3660
    for kind in ("magnets", "experiments"):
        site[kind] = [dict(vessel, name=f"{vessel['name']} {copy}")
                      for copy in range(50) for vessel in site[kind]]
    site["suppliers"][0]["max_flasks"] = 1000
    site["plans"] = [{"name": "large", "stagger_days": 1, "orders": [
        {"supplier": "National", "first": site["start"], "every_days": 7, "top_up_to": 40000}]}]
    check_balance(site, "large")
    assert len(rows(site, "compare", "--runs", "4", "--confirm", "4")) == 4


def check_limits():
    site = example()
    most, dearest = 100_000, 1_000_000_000
    site.update(days=3660, reserve_days=3660, urgent_days=3660, scenarios=[])
    for magnet in site["magnets"]:
        magnet.update(capacity=most, level=most, minimum=1, boil_off_per_day=most - 1,
                      transfer_loss_percent=99)
    site["suppliers"][0].update(flask_litres=most, flask_boil_off_per_day=most, max_flasks=1000,
                                price_per_litre=dearest, delivery_fee=dearest, lead_days=0,
                                rent_per_flask_day=0, on_hand=[], delays=None)
    site["recovery"]["liquefier"]["cost_per_litre"] = 0
    site["plans"] = [{"name": "limits", "orders": [
        {"supplier": "National", "first": site["start"], "every_days": 1, "flasks": 1000}]}]
    check_balance(site, "limits")
    assert "Total accounted for" in helium(site, "trace", "--plan", "limits")
    [row] = rows(site, "compare", "--runs", "2", "--confirm", "2")
    assert Decimal(row["cost"]) == 3660 * (1000 * most * dearest + dearest), row


def check_example_search():
    """Writes the recommended candidate out from its printed values, and compares it by itself."""
    site = example()
    found = [row for row in rows(site, "search", "--plan", "backup") if row["recommended"] == "yes"]
    assert [row["plan"] for row in found] == ["backup #38"] * 4  # As README.md shows.

    [plan] = [plan for plan in site["plans"] if plan["name"] == "backup"]
    del plan["vary"]
    plan.update(name="backup #38", stagger_days=int(found[0]["stagger_days"]))
    for number, order in enumerate(plan["orders"], 1):
        for field in order.pop("vary"):
            order[field] = json.loads(found[0][f"order {number} {field}"])
    site["plans"] = [plan]
    for compared, searched in zip(rows(site, "compare"), found, strict=True):
        assert compared.items() <= searched.items(), compared


def check_widest_search():
    site = example()
    site["days"] = 90
    site["limits"] = {"max_idle_days": 0}
    site["plans"][1]["orders"][0]["vary"] = {"top_up_to": [tenths / 10 for tenths in range(10_000)]}
    results = rows(site, "search", "--plan", "top-up", "--runs", "2", "--confirm", "0")
    assert len(results) == 4 * 10_001
    assert (results[-1]["plan"], results[-1]["order 1 top_up_to"]) == ("top-up #10000", "999.9")

    failed = {row["plan"] for row in results if row["failed_runs"] != "0"}
    passed = [row for row in results[:10_001]
              if row["plan"] not in failed and Decimal(row["idle_days"]) == 0]
    assert min(passed, key=lambda row: Decimal(row["cost"]))["recommended"] == "yes"


check_example()
check_example_search()
check_backup_supplier()
check_fill_days()
check_widest_search()
check_large_campus()
check_limits()
