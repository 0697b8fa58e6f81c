#!/usr/bin/env python3
"""A large fleet that waits beside many suspects costs next to nothing, and trials are on time.

This takes up to eight minutes. Run it in an empty folder, with PROGRAM and PORT set.
"""
import collections
import pathlib
import sys
import time

sys.path.insert(0, str(pathlib.Path(__file__).parent.parent / "test"))
from support.costs import cost_of_quiet_spell
from support.finder import Client, server, wait_until
from support.producers import put_all
from support.workers import Fleet, numbered, unless_poisoned

trials = collections.defaultdict(list)  # When each poison message was sent alone.


def note_trials(job):
    if list(job.bodies.values()) == [b"poison"]:
        trials[min(job.bodies)].append(time.monotonic())
    return unless_poisoned(job)


with server("--investigators", "6") as process:
    operator, fleet = Client(), Fleet(numbered(200))
    with fleet.working(note_trials):
        put_all(operator, [b"good"] * 60_000)
        wait_until(operator.is_all_done)
        put_all(operator, [b"poison"] * 3_000)
        cost = cost_of_quiet_spell(process, fleet, 15)
        print(f"15 quiet seconds cost {cost:.2f}")
        assert Client().stats()["suspect"] == 3_000 and cost < 1.5

        due = min(times[-1] + 5 * 8 ** len(times) for times in list(trials.values()))
        time.sleep(max(due + 2 - time.monotonic(), 0))
        assert fleet.last_sent >= due

# Here every worker has struck every suspect.
flags = ["--data", "struck", "--investigators", "6", "--trust-checks", "--retries", "7"]
with server(*flags) as process:
    fleet = Fleet(numbered(6))
    fleet.warm()
    put_all(Client(), [b"poison"] * 1_500)
    with fleet.working(unless_poisoned):
        cost = cost_of_quiet_spell(process, fleet, 15)
        print(f"15 quiet seconds cost {cost:.2f}")
        assert Client().stats()["suspect"] == 1_500 and cost < 0.25
