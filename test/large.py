#!/usr/bin/env python3
"""Bills and then refunds decades of a busy facility, and checks the totals.

An argument sets the number of days.
"""
import datetime, json, os, subprocess, sys
from decimal import Decimal

DAYS = int(sys.argv[1]) if len(sys.argv) > 1 else 2500
BEAMLINES = ["north", "east", "south", "west"]


def at(day, clock):
    return f"{datetime.date(2020, 1, 1) - datetime.timedelta(days=day)}T{clock}:00Z"


def booking(beamline, day, start, end):
    return {"beamline": beamline, "start": at(day, start), "end": at(day, end)}


def run(*arguments):
    command = [os.environ["PROGRAM"], *arguments, "--ledger", "ledger.json"]
    return subprocess.run(command, check=True, stdout=subprocess.PIPE).stdout


def issue(records, day):
    with open("records.json", "w") as file:
        json.dump(records, file)
    output = run("issue", "records.json", "--on", day, "--json")
    return json.loads(output, parse_float=Decimal)["issued"]


# Each day, each beamline has an hour of setup for three sessions, and a fault that takes 10 minutes
# of the setup and 5 of the first session.
records = {"rate_tables": [], "sessions": [], "shared_time": [], "faults": [], "publications": []}
for beamline in BEAMLINES:
    rates = {"beam": 600, "setup": 120, "calibration": 180}
    records["rate_tables"].append({"beamline": beamline, "from": at(DAYS, "00:00"), **rates})
    for day in range(DAYS):
        ids = [f"{beamline}-{day}-{i}" for i in range(3)]
        for name, start, end in zip(ids, ["09:00", "10:00", "11:00"], ["10:00", "11:00", "12:00"]):
            datasets = [{"id": name, "deadline": "2021-01-01"}]
            session = {"id": name, "team": f"team-{day % 300}", "datasets": datasets}
            records["sessions"].append({**session, **booking(beamline, day, start, end)})
        setup = {"id": f"{beamline}-{day}", "work": "setup", "sessions": ids}
        records["shared_time"].append({**setup, **booking(beamline, day, "08:00", "09:00")})
        records["faults"].append({"cause": "facility", **booking(beamline, day, "08:50", "09:05")})

full_cost = DAYS * len(BEAMLINES) * (175 * 10 + 50 * 2)

run("init")
invoices = issue(records, "2021-01-02")
assert [it["type"] for it in invoices] == ["invoice"] * len(records["sessions"])
assert sum(it["bill"]["total"] for it in invoices) == full_cost
assert issue(records, "2021-01-03") == []

records["publications"] = [
    {"id": it["id"], "published_on": "2021-02-01", "datasets": [it["id"]]} for it in records["sessions"]
]
refunds = issue(records, "2021-02-01")
assert [it["type"] for it in refunds] == ["refund"] * len(invoices)
assert [it["bill"] for it in refunds] == [it["bill"] for it in invoices]
