#!/usr/bin/env python3
"""Work that's finished never keeps new work out."""
import os

from support.finder import Client, server
from support.producers import fill, trickle_until
from support.workers import Fleet, numbered, unless_poisoned

os.environ["STET_MEMORY"] = "128M"


def fill_and_drain():
    """Returns how many messages fit."""
    producer, worker = Client(), Client.worker("w0")
    count = fill(producer, [b"x" * (1 << 20)])
    while (reply := worker.ask("TAKE 0")) != "EMPTY":
        worker.confirm(worker.read_batch(reply)[0])
    worker.close()
    assert producer.is_all_done()
    return count


def is_found():
    return operator.ask("STATS").startswith("OK ready=0 out=0 suspect=0 ")


with server():
    counts = [fill_and_drain(), fill_and_drain()]

with server():
    counts.append(fill_and_drain())
    assert min(counts) >= 60, counts

    operator = Client()
    poison = int(operator.put([b"good"] * 99 + [b"poison"]).removeprefix("OK ")) + 99
    with Fleet(numbered(3)).working(unless_poisoned):
        trickle_until(operator, is_found, seconds=90)
    assert [case["messages"] for case in operator.listing("QUARANTINED")] == [f"{poison}"]
