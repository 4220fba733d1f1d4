#!/usr/bin/env python3
"""Checks that the time to bill grows with the size of the records, and not with its square."""
import datetime, json, os, resource, subprocess

SMALL, GROWTH = 3000, 16

# Work that grew with the square would take 256 times as long.
LIMIT = 64


def at(minute):
    return (datetime.datetime(2000, 1, 1) + datetime.timedelta(minutes=minute)).isoformat() + "Z"


def span(i, start, end):
    """Some minutes of the i-th slot of 100."""
    return {"beamline": "north", "start": at(100 * i + start), "end": at(100 * i + end)}


def rates(i):
    return {"beamline": "north", "from": at(100 * i), "beam": 600, "setup": 120, "calibration": 180}


def session(i):
    datasets = [{"id": f"d{i}", "deadline": "2020-01-01"}]
    return {"id": f"s{i}", "team": "ada", "datasets": datasets, **span(i, 0, 60)}


def setup(i, served):
    return {"id": f"x{i}", "work": "setup", "sessions": [f"s{j}" for j in served], **span(i, 60, 90)}


# Each shape is another part of the records that grows along with the n sessions.
def short_faults(n):
    return {"faults": [{"cause": "facility", **span(i, 10, 20)} for i in range(n)]}


def long_faults_everywhere(n):
    return {"faults": [{"cause": "facility", **span(i, 0, 50 * n), "beamline": None} for i in range(n)]}


def rate_tables(n):
    return {"rate_tables": [rates(i) for i in range(n)]}


def setups_for_one_session(n):
    return {"shared_time": [setup(i, [0]) for i in range(n)]}


def one_setup_for_all(n):
    return {"shared_time": [setup(0, range(n))]}


def publications(n):
    papers = [{"id": f"p{i}", "published_on": "2020-01-01", "datasets": [f"d{i}"]} for i in range(n)]
    return {"publications": papers}


SHAPES = [
    short_faults, long_faults_everywhere, rate_tables, setups_for_one_session, one_setup_for_all,
    publications,
]


def seconds_to_bill(n, shape):
    """Processor time, which other scripts that run alongside hardly change."""
    records = {"rate_tables": [rates(0)], "sessions": [session(i) for i in range(n)], **shape(n)}
    with open("records.json", "w") as file:
        json.dump(records, file)
    before = resource.getrusage(resource.RUSAGE_CHILDREN)
    command = [os.environ["PROGRAM"], "preview", "records.json", "--on", "2021-01-01"]
    subprocess.run(command, check=True, stdout=subprocess.DEVNULL)
    after = resource.getrusage(resource.RUSAGE_CHILDREN)
    return after.ru_utime + after.ru_stime - before.ru_utime - before.ru_stime


too_slow = []
for shape in SHAPES:
    ratio = seconds_to_bill(SMALL * GROWTH, shape) / seconds_to_bill(SMALL, shape)
    print(f"{shape.__name__}: {GROWTH} times the records took {ratio:.0f} times as long")
    if ratio > LIMIT:
        too_slow.append(shape.__name__)
assert not too_slow, too_slow
