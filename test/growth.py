#!/usr/bin/env python3
"""Checks that the time to bill grows with the size of the records, and not with its square."""
import datetime, json, os, resource, subprocess

SMALL, GROWTH = 3000, 16

# Work that grew with the square would take 256 times as long.
LIMIT = 64


def at(minute):
    return (datetime.datetime(2000, 1, 1) + datetime.timedelta(minutes=minute)).isoformat() + "Z"


def span(i, start, end):
    """Some minutes of the i-th slot of 100."""
    return {"beamline": "north", "start": at(100 * i + start), "end": at(100 * i + end)}


def rates(i):
    return {"beamline": "north", "from": at(100 * i), "beam": 600, "setup": 120, "calibration": 180}


def session(i):
    datasets = [{"id": f"d{i}", "deadline": "2020-01-01"}]
    return {"id": f"s{i}", "team": "ada", "datasets": datasets, **span(i, 0, 60)}


def setup(i, served):
    return {"id": f"x{i}", "work": "setup", "sessions": [f"s{j}" for j in served], **span(i, 60, 90)}


# Each shape is another part of the records that grows along with the n sessions.
def short_faults(n):
    return {"faults": [{"cause": "facility", **span(i, 10, 20)} for i in range(n)]}


def long_faults_everywhere(n):
    """Each covers a tenth of the slots, which at the larger size is nearly the year that's allowed."""
    return {"faults": [{"cause": "facility", **span(i, 0, 10 * n), "beamline": None} for i in range(n)]}


def rate_tables(n):
    return {"rate_tables": [rates(i) for i in range(n)]}


def setups_for_one_session(n):
    return {"shared_time": [setup(i, [0]) for i in range(n)]}


def one_setup_for_all(n):
    return {"shared_time": [setup(0, range(n))]}


def publications(n):
    papers = [{"id": f"p{i}", "published_on": "2020-01-01", "datasets": [f"d{i}"]} for i in range(n)]
    return {"publications": papers}


def stretch(i, start, end):
    return {"start": at(100 * i + start), "end": at(100 * i + end)}


def one_long_session(n, datasets):
    """A session that fills all of the slots, and has a fault in each."""
    return {"sessions": [{**session(0), **span(0, 0, 100 * n), "datasets": datasets}], **short_faults(n)}


def overdue(i, *taken):
    return {"id": f"d{i}", "deadline": "2020-01-01", "taken": list(taken) or None}


def awaited(i):
    return {"id": f"d{i}", "deadline": "2030-01-01"}


def stretches_in_one_dataset(n):
    return one_long_session(n, [overdue(0, *(stretch(i, 15, 40) for i in reversed(range(n)))), awaited(1)])


def long_overlapping_datasets(n):
    datasets = [overdue(i, stretch(0, i, 50 * n + i)) for i in range(n)]
    return one_long_session(n, datasets + [awaited(n)])


def datasets_without_stretches(n):
    return one_long_session(n, [overdue(i) for i in range(n)])


def lost_datasets(n):
    """Each is lost to a long run of faults that only touch."""
    faults = [{"cause": "facility", **span(i, 0, 100)} for i in range(n - 1)]
    datasets = [overdue(i, stretch(0, i, 50 * n + i)) for i in range(n)]
    return {**one_long_session(n, datasets + [overdue(n, stretch(n - 1, 0, 9))]), "faults": faults}


def half_published(n):
    """Only the last to be published has minutes of its own, so all are tried for the refund."""
    datasets = [overdue(i, stretch(i // 2, 0, 60 if i == n - 1 else 30)) for i in range(n)]
    paper = {"id": "p", "published_on": "2021-01-01", "datasets": [f"d{i}" for i in range(1, n, 2)]}
    return {**one_long_session(n, datasets), "publications": [paper]}


SHAPES = [
    short_faults, long_faults_everywhere, rate_tables, setups_for_one_session, one_setup_for_all,
    publications, stretches_in_one_dataset, long_overlapping_datasets, datasets_without_stretches,
    lost_datasets,
]


def run(*arguments):
    return subprocess.run([os.environ["PROGRAM"], *arguments], check=True, stdout=subprocess.PIPE).stdout


def write_records(n, shape):
    empty = {"shared_time": [], "faults": [], "publications": []}
    records = {"rate_tables": [rates(0)], "sessions": [session(i) for i in range(n)], **empty, **shape(n)}
    with open("records.json", "w") as file:
        json.dump(records, file)


def seconds_to_preview(*options, refunds_a_part):
    """Processor time, which other scripts that run alongside hardly change."""
    before = resource.getrusage(resource.RUSAGE_CHILDREN)
    output = run("preview", "records.json", "--on", "2021-01-01", *options)
    after = resource.getrusage(resource.RUSAGE_CHILDREN)
    assert (b"part of the data has been published" in output) == refunds_a_part
    return after.ru_utime + after.ru_stime - before.ru_utime - before.ru_stime


def seconds_to_bill(n, shape):
    write_records(n, shape)
    return seconds_to_preview(refunds_a_part=False)


def seconds_to_refund(n, shape):
    """The records are invoiced first, on a day before their publication."""
    write_records(n, shape)
    ledger = ["--ledger", f"ledger-{n}.json"]
    run("init", *ledger)
    run("issue", "records.json", "--on", "2020-06-01", *ledger)
    return seconds_to_preview(*ledger, refunds_a_part=True)


TRIALS = [(seconds_to_bill, shape) for shape in SHAPES] + [(seconds_to_refund, half_published)]

too_slow = []
for seconds, shape in TRIALS:
    ratio = seconds(SMALL * GROWTH, shape) / seconds(SMALL, shape)
    print(f"{shape.__name__}: {GROWTH} times the records took {ratio:.0f} times as long")
    if ratio > LIMIT:
        too_slow.append(shape.__name__)
assert not too_slow, too_slow
