#!/usr/bin/env python3
"""One server and its real workers go through quiet spells, trickles, an outage and restarts.

This takes about two minutes. Run it in an empty folder, with PROGRAM and PORT set.
"""
import collections
import contextlib
import pathlib
import sys
import threading
import time

sys.path.insert(0, str(pathlib.Path(__file__).parent.parent / "test"))
from support.finder import Client, server, wait_until
from support.producers import trickle_until
from support.workers import Fleet, unless_poisoned

THREE = ["ann", "bob", "cat"]
EIGHT = THREE + ["dan", "eve", "fay", "gus", "hal"]

EndedJob = collections.namedtuple("EndedJob", "ids is_confirmed time")

fleet = Fleet(EIGHT, wait_ms=3_600_000)
jobs = {}  # What the workers saw, by batch.
outage = threading.Event()


def process(job, has_accident=False):
    meets_outage = outage.is_set() and not fleet.confirmed.issuperset(job.bodies)
    is_confirmed = unless_poisoned(job) and not meets_outage and not has_accident
    jobs[job.batch] = EndedJob(list(job.bodies), is_confirmed, time.monotonic())
    return is_confirmed


def work_once(name, has_accident=False):
    return fleet.work_once(name, lambda job: process(job, has_accident)).batch


@contextlib.contextmanager
def working(names):
    """The workers keep asking for work. They have to be idle by the end."""
    with fleet.working(process, names):
        yield
        time.sleep(1)


def put(*bodies):
    return int(operator.put(bodies).removeprefix("OK "))


def are_done(ids):
    return all(operator.status(id) == "OK done" for id in ids)


def is_quarantined(id):
    return operator.status(id).startswith("OK quarantined")


def has_used(id, retries):
    return operator.status(id).endswith(f" retries_used={retries}")


def history(id):
    return operator.listing("HISTORY " + operator.status(id).split("case=")[1].split()[0])


with server():
    operator = Client()
    for name in THREE[:2]:
        put(b"good")
        work_once(name)

    with working(THREE[:2]):
        # In a quiet queue, poison stays a suspect.
        assert put(b"poison") == 3
        time.sleep(30)
        assert operator.status(3) == "OK suspect case=1 retries_used=0"
        assert operator.ask("QUARANTINED") == "OK 0"
        assert sum(not job.is_confirmed for job in jobs.values()) <= 4

        # A trickle gets it quarantined.
        trickle_until(operator, lambda: operator.status(3) == "OK quarantined case=1", seconds=120)
        strikes = [line for line in history(3) if "strike" in line]
        assert sorted(line["worker"] for line in strikes) == ["ann", "bob"]
        new_work = [jobs[line["strike"].split(",")[1]] for line in strikes]
        assert all(min(job.ids) > 3 for job in new_work)
        assert new_work[0].time < jobs[strikes[1]["batch"]].time
        assert operator.ask("DISCARD 1") == "OK"

    with working(THREE):
        # Good messages wait out an outage.
        first = put(*[b"good"] * 300)
        wait_until(lambda: are_done(range(first, first + 300)))
        outage.set()
        first = put(*[b"good"] * 300)
        time.sleep(30)
        waiting = range(first, first + 300)
        assert all(has_used(id, 0) for id in waiting)
        outage.clear()
        trickle_until(operator, lambda: are_done(waiting), seconds=120)
        assert operator.ask("QUARANTINED") == "OK 0"

        poison = put(b"poison")
        wait_until(lambda: has_used(poison, 0) and history(poison)[-1]["kind"] == "trial")

with server():
    # A lost trial outlasts a restart.
    operator = Client()
    witness = history(poison)[-1]["worker"]
    assert has_used(poison, 0)
    put(b"good")
    work_once(witness)
    assert has_used(poison, 1)

    # An accident cancels one.
    second = next(name for name in THREE if name != witness)
    trial = work_once(second)
    assert jobs[trial].ids == [poison] and jobs[work_once(second)].is_confirmed
    assert [put(b"good")] == jobs[work_once(second, has_accident=True)].ids
    assert jobs[work_once(second)].is_confirmed
    good = put(b"good")
    while good not in fleet.confirmed:
        work_once(second)
    assert has_used(poison, 1)
    with working(THREE):
        trickle_until(operator, lambda: is_quarantined(poison), seconds=120)
    assert ["strike" in line for line in history(poison) if line["batch"] == trial] == [False]

    with working(EIGHT):
        # Idle workers don't keep a trickle from the witnesses.
        poison = put(b"poison")
        trickle_until(operator, lambda: is_quarantined(poison), seconds=120)

        # With no traffic, companions are finished, and trials keep to their schedule.
        thousand = ([b"good"] * 99 + [b"poison"]) * 10
        first = put(*thousand)
        put(*thousand)
        wait_until(lambda: operator.ask("STATS").startswith("OK ready=0 out=0 suspect=20 "))
        time.sleep(55)
        for id in range(first + 99, first + 2_000, 100):
            sent = [jobs[line["batch"]].time for line in history(id) if line["kind"] == "trial"]
            assert has_used(id, 0) and len(sent) == 2 and sent[1] - sent[0] >= 40, (id, sent)

with server("--trust-checks"), working(EIGHT):
    operator = Client()
    poison = put(b"poison")
    wait_until(lambda: is_quarantined(poison), seconds=30)
    wait_until(lambda: " suspect=0 " in operator.ask("STATS"), seconds=30)
