#!/usr/bin/env python3
"""One server replaces ready, harmless, suspect and quarantined messages, through restarts."""
from support.finder import Client, server, wait_until
from support.producers import trickle_until
from support.workers import Fleet, unless_poisoned

sent = []  # The ids in each batch that a worker was sent while it was `working`.


def process(job):
    sent.extend(job.bodies)
    return unless_poisoned(job) and not {b"bleach", b"ammonia"} <= set(job.bodies.values())


def working():
    """ann and bob keep asking for work, and pause only when they hold no batch."""
    sent.clear()
    return Fleet(["ann", "bob"], wait_ms=50).working(process)


def put(keys, body=b"good"):
    """Adds a message for each letter of `keys`, and returns the first one's id."""
    return int(operator.kput([(key, body) for key in keys]).removeprefix("OK "))


def is_forgotten(key):
    return operator.ask(f"FIND {key}") == "ERR missing"


with server("--batch-size", "3"):
    operator, ann, bob = Client(), Client.worker("ann"), Client.worker("bob")

    # A message takes the place of one that it replaces.
    assert operator.kput([("a", b"a1"), ("b", b"b1"), ("a", b"a2")]) == "OK 1"
    assert [operator.status(1), operator.ask("BODY 1")] == ["OK done", "ERR missing"]
    assert [operator.status(3), operator.ask("FIND a")] == ["OK ready key=a", "OK 3"]
    assert operator.put([b"good", b"good"]) == "OK 4" and operator.status(4) == "OK ready"
    kept = ann.take_exactly([3, 2, 4])

    # It waits while an older one is out.
    assert [put("a"), put("a"), put("c")] == [6, 7, 8]
    statuses = [operator.status(id) for id in (3, 6, 7)]
    assert statuses == ["OK out key=a", "OK done", "OK waiting key=a"]
    stats = operator.ask("STATS")
    assert stats == "OK ready=2 out=3 suspect=0 quarantined=0 cases=0 investigating=0 waiting=1"
    bob.confirm(bob.take_exactly([5, 8]))
    bob.link.sendall(b"TAKE 60000\n")
    ann.confirm(kept)
    batch, bodies = bob.read_batch(bob.read_line())
    bob.confirm(batch)
    assert list(bodies) == [7] and operator.ask("FIND a") == "ERR missing"

    # That goes for a health check too.
    for first in (9, 12):
        assert put("def") == first
        ann.confirm(ann.take_exactly([first, first + 1, first + 2]))
    ann.take_exactly([put("g", b"poison")])
    ann.close()
    ann = Client.worker("ann")
    ann.take_exactly([12, 13, 14])
    assert operator.status(put("d")) == "OK waiting key=d" and bob.ask("TAKE 0") == "EMPTY"

with server("--batch-size", "3"):
    operator = Client()
    assert operator.status(16) == "OK ready key=d"
    with working():
        wait_until(lambda: operator.status(16) == "OK done")
        wait_until(lambda: operator.listing("HISTORY 1")[-1]["kind"] == "trial")
    assert min(sent) == 13 and operator.status(15) == "OK suspect case=1 retries_used=0 key=g"

    # Mending a suspect closes its case.
    assert put("g") == 17
    assert [operator.status(15), operator.status(17)] == ["OK done", "OK ready key=g"]
    assert " suspect=0 quarantined=0 cases=0 " in operator.ask("STATS")
    with working():
        wait_until(lambda: operator.status(17) == "OK done")

        # Mending a quarantined message leaves its quarantine.
        assert put("h", b"poison") == 18
        trickle_until(operator, lambda: operator.status(18) == "OK quarantined case=2 key=h")
        quarantine = {"case": "2", "messages": "18", "keys": "h"}
        assert operator.listing("QUARANTINED") == [quarantine] and operator.ask("FIND h") == "OK 18"
        history = operator.listing("HISTORY 2")
        mended = put("h")
        wait_until(lambda: operator.status(mended) == "OK done")
    assert 15 not in sent

with server("--batch-size", "3"):
    operator = Client()
    assert operator.listing("QUARANTINED") == [quarantine | {"replaced": "18"}]
    assert operator.listing("HISTORY 2") == history and operator.ask("FIND h") == "ERR missing"
    assert operator.ask("RELEASE 2") == "OK" and operator.status(18) == "OK done"

    # Mending one of a pair clears the other.
    with working():
        bleach = int(operator.kput([("i", b"bleach"), ("j", b"ammonia")]).removeprefix("OK "))
        wait_until(lambda: operator.status(bleach).startswith("OK suspect"))
        wait_until(lambda: operator.listing("HISTORY 3")[-1]["kind"] == "trial")
        trickle_until(operator, lambda: " retries_used=1 " in operator.status(bleach))
        wait_until(lambda: "strike" not in operator.listing("HISTORY 3")[-1])
    assert 18 not in sent
    put("i")
    assert operator.status(bleach) == "OK done"
    assert operator.status(bleach + 1) == "OK suspect case=3 retries_used=0 key=j"
    with working():
        trickle_until(operator, lambda: is_forgotten("i") and is_forgotten("j"))
    assert operator.ask("QUARANTINED") == "OK 0"
