#!/usr/bin/env python3
"""A body of each size up to 2,000 bytes reaches a worker as it was put, with or without a key."""
import os

from support.finder import Client, server

bodies = [os.urandom(size) for _ in range(2) for size in range(1, 2_001)]
keyed = [(f"key{id}", body) for id, body in enumerate(bodies[2_000:], start=2_001)]

with server():
    producer = Client()
    assert [producer.put(bodies[:1_000]), producer.put(bodies[1_000:2_000])] == ["OK 1", "OK 1001"]
    assert [producer.kput(keyed[:1_000]), producer.kput(keyed[1_000:])] == ["OK 2001", "OK 3001"]
    assert producer.stats()["ready"] == 4_000
    assert all(producer.ask(f"FIND key{id}") == f"OK {id}" for id in range(2_001, 4_001))

    worker, received = Client.worker("w"), []
    for _ in range(40):
        batch, messages = worker.take()
        worker.confirm(batch)
        received += messages.items()
    assert received == list(enumerate(bodies, start=1))
