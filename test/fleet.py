#!/usr/bin/env python3
"""Real workers, one of them broken, drain a queue that holds a poison message and a bad pair."""
import contextlib
import pathlib
import sys

from support.finder import PORT, Client, running, server
from support.producers import trickle_until

WORKER = [sys.executable, pathlib.Path(__file__).parent.parent / "demo/worker.py", str(PORT)]
SETTLED = "OK ready=0 out=0 suspect=0 quarantined=3 cases=0 investigating=0 waiting=0"

bodies = {id: b"file %d" % id for id in range(1, 20_001)}
bodies |= {7_777: b"poison", 12_310: b"bleach", 12_390: b"ammonia"}

with server("--investigators", "2"), contextlib.ExitStack() as workers:
    operator = Client()
    for first in range(1, 20_001, 1_000):
        assert operator.put([bodies[id] for id in range(first, first + 1_000)]) == f"OK {first}"
    for arguments in (["a"], ["b"], ["c"], ["broken", "--broken"]):
        workers.enter_context(running(WORKER + arguments))
    trickle_until(operator, lambda: operator.ask("STATS") == SETTLED, seconds=90, pause=0.1)

# The server was killed, so this is what it had saved.
with server():
    operator = Client()
    assert operator.ask("STATS") == SETTLED
    cases = operator.listing("QUARANTINED")
    assert sorted(case["messages"] for case in cases) == ["12310,12390", "7777"], cases
    for case in cases:
        strikes = [line for line in operator.listing(f"HISTORY {case['case']}") if "strike" in line]
        witnesses = {strike["worker"] for strike in strikes}
        assert len(witnesses) == 2 and "broken" not in witnesses, strikes
        assert all(strike["held"] == case["messages"] for strike in strikes), strikes
