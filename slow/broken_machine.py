#!/usr/bin/env python3
"""A machine that fails on all new work is rested, and sound ones that meet poison aren't slowed.

This takes about three minutes. Run it in an empty folder, with PROGRAM and PORT set.
"""
import pathlib
import random
import sys
import threading
import time

sys.path.insert(0, str(pathlib.Path(__file__).parent.parent / "test"))
from support.finder import Client, server, wait_until
from support.producers import put_all, trickle_until
from support.workers import Fleet, numbered, unless_poisoned

with server("--data", "broken"):
    operator, fleet = Client(), Fleet(numbered(8))
    mended, back_at_work = threading.Event(), threading.Event()

    def skip_repeats(job):
        new = sum(id not in fleet.confirmed for id in job.bodies)
        if job.worker == "w0" and new and not mended.is_set():
            return False
        time.sleep(0.005 * new)
        if job.worker == "w0" and new == 100:
            back_at_work.set()
        return True

    def is_healthy():
        return operator.listing("WORKERS")[0]["health"] == "healthy"

    def put_and_pause():
        put_all(operator, [b"good"] * 3_000)
        time.sleep(5)

    fleet.warm()
    with fleet.working(skip_repeats):
        for _ in range(12):
            put_and_pause()
        time.sleep(5)
        print("the broken machine lost", fleet.losses["w0"])
        assert operator.is_all_done(), operator.stats()
        assert fleet.losses["w0"] <= 40 and not is_healthy()

        mended.set()
        deadline = time.monotonic() + 90
        while not (back_at_work.is_set() and is_healthy()):
            put_and_pause()
            assert time.monotonic() < deadline

with server("--data", "always-poisoned"):
    operator, fleet = Client(), Fleet(numbered(4))
    fleet.warm()
    with fleet.working(unless_poisoned):
        for _ in range(30):
            put_all(operator, [b"good"] * 20 + [b"poison"])
            time.sleep(1)
        time.sleep(4)
        assert len(fleet.confirmed) == 400 + 600 and operator.stats()["suspect"] == 30

with server("--data", "sometimes-poisoned"):
    operator, fleet = Client(), Fleet(numbered(8))
    poison = set(random.sample(range(1, 50_001), 50))
    put_all(operator, [b"poison" if id in poison else b"good" for id in range(1, 50_001)])

    def take_time(job):
        time.sleep(0.0002 * len(job.bodies))
        return unless_poisoned(job)

    began = time.monotonic()
    with fleet.working(take_time):
        wait_until(lambda: operator.stats()["ready"] == 0)
        trickle_until(operator, lambda: operator.stats()["suspect"] == 0, seconds=45, pause=0.1)
    print(f"fifty poisons took {time.monotonic() - began:.0f} seconds")
    assert {int(case["messages"]) for case in operator.listing("QUARANTINED")} == poison
    assert fleet.confirmed >= set(range(1, 50_001)) - poison
