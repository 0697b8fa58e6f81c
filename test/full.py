#!/usr/bin/env python3
"""However producers fill the server's memory, workers can still lose and confirm all of it.

Then there's room for as much again.
"""
import concurrent.futures
import os

from support.finder import Client, server, wait_until
from support.producers import fill

os.environ["STET_MEMORY"] = "64M"


def fill_together(key_size, size, count, producers):
    """They all put `count` messages at a time, and then one tops it up. Returns how many fit."""
    body = b"x" * size
    with concurrent.futures.ThreadPoolExecutor(producers) as pool:
        list(pool.map(lambda _: fill(Client(), [body] * count, key_size), range(producers)))
    fill(Client(), [body], key_size)
    return Client().stats()["ready"]


def confirm_batch(worker):
    batch, bodies = worker.take()
    worker.confirm(batch)
    return bodies


for key_size, size, count, producers in [
    (0, 10_000, 100, 1),
    (0, 0, 1_000, 20),
    (0, 400_000, 1, 1),
    (0, 1 << 20, 16, 1),
    (16, 0, 1_000, 1),
    (512, 0, 1_000, 1),
    (512, 30_000, 10, 4),
]:
    flags = ["--data", f"size-{key_size}-{size}", "--batch-size", "1000"]
    with server(*flags):
        total = fill_together(key_size, size, count, producers)
        operator = Client()

        # A key is in two tables, and a rewrite of the store's log may be holding a third copy.
        bytes_each = size + 3 * key_size + (400 if key_size else 200)
        assert total * bytes_each > 30 << 20, f"only {total} messages of {size} bytes fit"

        # The first batch is still out when the server is killed. The second is confirmed, and an
        # outage loses all the others.
        holder, confirmed = Client.worker("holder"), set()
        held = len(holder.take()[1])
        assert held == min(total, 1_000)
        if total > held:
            confirmed.update(confirm_batch(Client.worker("sound")))
        lost = total - held - len(confirmed)
        for first in range(0, lost, 1_000):
            dead = Client.worker(f"dead{first}")
            dead.take()
            dead.close()
        wait_until(lambda: operator.stats()["suspect"] == lost)

    with server(*flags):
        worker = Client.worker("sound")
        while len(confirmed) < total:
            confirmed.update(confirm_batch(worker))
        assert Client().is_all_done()

        # By now the store may be using a megabyte or two more for itself.
        again = fill_together(key_size, size, count, producers)
        assert again * bytes_each > 28 << 20, f"{total} of {size} bytes fit, and then {again}"
