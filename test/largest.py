#!/usr/bin/env python3
"""The largest requests that the protocol allows, and a worker that stops reading a large batch."""
import os

from support.finder import Client, server, wait_until

MIB = 1 << 20

largest = [os.urandom(MIB) for _ in range(16)]
most = [os.urandom(16 * MIB // 1_000) for _ in range(1_000)]
sent = dict(enumerate(largest + most, start=1))

with server("--batch-size", "1000"):
    producer = Client()
    assert producer.put(largest) == "OK 1"
    assert producer.put(most) == "OK 17"
    assert producer.ask("BODY 16") == f"OK {MIB}" and producer.read_body(MIB) == largest[-1]

    worker = Client.worker("w" * 64)
    received = {}
    for count in (1_000, 16):
        batch, bodies = worker.take()
        assert len(bodies) == count
        worker.confirm(batch)
        received |= bodies
    assert received == sent

with server("--data", "stalled", "--batch-timeout", "2s"):
    producer = Client()
    assert producer.put(largest) == "OK 1"
    stalled = Client.worker("stalled")
    assert stalled.ask("TAKE 3600000") == "BATCH 1 16"
    wait_until(lambda: producer.ask("STATUS 1") == "OK suspect case=1 retries_used=0")

with server("--data", "keyed", "--batch-size", "1000"):
    producer = Client()
    keys = [f"{number:0512}" for number in range(1_000)]
    assert producer.kput([(key, b"old") for key in keys]) == "OK 1"
    crashed = Client.worker("crashed")
    crashed.take()
    assert producer.kput(list(zip(keys, most))) == "OK 1001"
    assert producer.ask("STATS").endswith(" waiting=1000")
    crashed.close()
    assert Client.worker("w" * 64).take()[1] == dict(enumerate(most, start=1_001))
