#!/usr/bin/env python3
"""Producers fill the server's memory, and a worker still drains the queue in full batches."""
import os

from support.finder import Client, server

os.environ["STET_MEMORY"] = "64M"

with server("--batch-size", "1000"):
    producer = Client()
    while (reply := producer.put([b"x" * 10_000] * 100)) != "ERR full":
        assert reply.startswith("OK "), reply

    worker = Client()
    assert worker.ask("WORKER w") == "OK"
    reply = worker.ask("TAKE 0")
    assert reply == "BATCH 1 1000", reply
