#!/usr/bin/env python3
"""Eight workers of unequal speed index files that keep changing, and no file ever goes back."""
import random
import threading
import time

from support.finder import Client, server, wait_until
from support.workers import Fleet, numbered, unless_poisoned

KEYS = [f"src/file{number}.c" for number in range(2_000)]

index = {}  # The id of the version that was last written, by key.
index_lock = threading.Lock()
fleet = Fleet(numbered(8), wait_ms=100)


def write_index(job):
    time.sleep(0.003 * fleet.names.index(job.worker) ** 2)
    if not unless_poisoned(job):
        return False
    with index_lock:
        for id, body in job.bodies.items():
            key = body.decode()
            assert id >= index.get(key, 0), f"{key} went from {index[key]} to {id}"
            index[key] = id
    return True


def is_settled(operator):
    stats = operator.ask("STATS")
    return stats.startswith("OK ready=0 out=0 suspect=0 ") and stats.endswith(" waiting=0")


with server(), fleet.working(write_index):
    producer = Client()
    messages = [
        (key, b"poison" if number % 1_000 == 0 else key.encode())
        for number, key in enumerate(random.Random(1).choices(KEYS, k=20_000), start=1)
    ]
    for at in range(0, len(messages), 100):
        assert producer.kput(messages[at : at + 100]) == f"OK {at + 1}"
        time.sleep(0.02)  # This gives the investigations time to begin.
    for keys in (KEYS[:1_000], KEYS[1_000:]):
        assert producer.kput([(key, key.encode()) for key in keys]).startswith("OK ")
    wait_until(lambda: is_settled(producer) or fleet.errors)

assert index == {key: id for id, key in enumerate(KEYS, start=20_001)}
