#!/usr/bin/env python3
"""An operator raises and lowers one server's allotment, while workers hold batches."""
import select

from support.finder import Client, server, wait_until


def allot(count):
    assert operator.ask(f"INVESTIGATORS {count}") == "OK"


def lose(name, ids):
    worker = Client.worker(name)
    worker.take_exactly(ids)
    worker.close()
    wait_until(lambda: operator.status(ids[0]).startswith("OK suspect"))


def hears_within_a_second(worker):
    return bool(select.select([worker.link], [], [], 1)[0])


with server("--batch-size", "2"):
    operator = Client()
    assert operator.ask("INVESTIGATORS") == "OK 1"
    for count in (4, 4, 2**63 - 1, 1):
        allot(count)
        assert Client().ask("INVESTIGATORS") == f"OK {count}"

    # A refused request changes nothing.
    for words in ("0", "-1", "two", "2 3", "9" * 16_000):
        stranger = Client()
        assert stranger.ask(f"INVESTIGATORS {words}") == "ERR bad" and stranger.read_line() == ""
    assert Client.worker("eve").ask("INVESTIGATORS 2") == "ERR bad"
    assert operator.ask("INVESTIGATORS") == "OK 1"

    # A higher allotment reaches a worker that's already waiting.
    names = ["ann", "bob", "cat", "dan"]
    ann, bob, cat, dan = workers = [Client.worker(name) for name in names]
    assert operator.put([b"good"] * 14) == "OK 1"
    for worker, first in zip(workers, (1, 3, 5, 7)):
        worker.confirm(worker.take_exactly([first, first + 1]))
    for name, first in zip("xyz", (9, 11, 13)):
        lose(name, [first, first + 1])
    kept = {ann: ann.take_exactly([9, 10])}
    bob.link.sendall(b"TAKE 60000\n")
    assert not hears_within_a_second(bob)
    allot(2)
    assert hears_within_a_second(bob)
    kept[bob], bodies = bob.read_batch(bob.read_line())
    assert list(bodies) == [11, 12] and cat.ask("TAKE 0") == "EMPTY"
    stats = operator.ask("STATS")
    assert stats == "OK ready=0 out=0 suspect=6 quarantined=0 cases=3 investigating=2 waiting=0"

    # It costs nobody a batch.
    assert operator.put([b"good"] * 2) == "OK 15"
    kept[dan] = dan.take_exactly([15, 16])
    allot(3)
    kept[cat] = cat.take_exactly([13, 14])
    stats = operator.ask("STATS")
    assert stats == "OK ready=0 out=2 suspect=6 quarantined=0 cases=3 investigating=3 waiting=0"
    for worker, batch in kept.items():
        worker.confirm(batch)
    stats = operator.ask("STATS")
    assert stats == "OK ready=0 out=0 suspect=0 quarantined=0 cases=0 investigating=0 waiting=0"
    assert operator.listing("WORKERS")[:4] == [
        {"worker": name, "health": "healthy", "losses_in_a_row": "0"} for name in names
    ]

    # A lower one holds the next case back.
    allot(1)
    assert operator.put([b"good"] * 4) == "OK 17"
    lose("p", [17, 18])
    lose("q", [19, 20])
    batch = ann.take_exactly([17, 18])
    assert bob.ask("TAKE 0") == "EMPTY"
    ann.confirm(batch)
    bob.confirm(bob.take_exactly([19, 20]))
    allot(5)

# A change lasts for one run.
for flags, count in [([], 1), (["--investigators", "3"], 3)]:
    with server("--batch-size", "2", *flags):
        operator = Client()
        assert operator.ask("INVESTIGATORS") == f"OK {count}"
        allot(5)
