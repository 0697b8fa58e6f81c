#!/usr/bin/env python3
"""However producers fill the server's memory, workers can still lose and confirm all of it."""
import concurrent.futures
import os

from support.finder import Client, server, wait_until

os.environ["STET_MEMORY"] = "64M"


def put_until_full(size, count):
    producer = Client()
    while (reply := producer.put([b"x" * size] * count)) != "ERR full":
        assert reply.startswith("OK "), reply


def confirm_batch(worker):
    batch, bodies = worker.take()
    assert worker.ask(f"ACK {batch}") == "OK"
    return bodies


def stats(operator):
    fields = (field.split("=") for field in operator.ask("STATS").split()[1:])
    return {name: int(count) for name, count in fields}


for size, count, producers in [(10_000, 100, 1), (0, 1_000, 20), (1 << 20, 16, 1)]:
    flags = ["--data", f"size-{size}", "--batch-size", "1000"]
    with server(*flags), concurrent.futures.ThreadPoolExecutor(producers) as pool:
        list(pool.map(put_until_full, [size] * producers, [count] * producers))
        put_until_full(size, 1)
        operator = Client()
        total = stats(operator)["ready"]
        assert total * (size + 200) > 30 << 20, f"only {total} messages of {size} bytes fit"

        # The first batch is still out when the server is killed. The second is confirmed, and an
        # outage loses all the others.
        holder, confirmed = Client.worker("holder"), set()
        held = len(holder.take()[1])
        assert held == min(total, 1_000)
        if total > held:
            confirmed.update(confirm_batch(Client.worker("sound")))
        lost = total - held - len(confirmed)
        for first in range(0, lost, 1_000):
            dead = Client.worker(f"dead{first}")
            dead.take()
            dead.close()
        wait_until(lambda: stats(operator)["suspect"] == lost)

    with server(*flags):
        worker = Client.worker("sound")
        while len(confirmed) < total:
            confirmed.update(confirm_batch(worker))
        assert set(stats(Client()).values()) == {0}
