"""Takes a server with little memory through a bad release of its workers."""
import math
import os
import threading
import time

from .finder import PORT, Client, server
from .producers import fill
from .workers import Fleet, numbered

BODY = b"x" * 100


def survive_bad_release(memory, at_least, seconds, at_most=math.inf, stride=1):
    """The release crashes on one message in each `stride`, and runs for that many seconds."""
    os.environ["STET_MEMORY"] = memory
    mended = threading.Event()

    def process(job):
        crashes = any(body == BODY and id % stride == 0 for id, body in job.bodies.items())
        return mended.is_set() or not crashes

    with server("--data", f"release-{PORT}"):
        fleet = Fleet(numbered(8))
        fleet.warm()
        count = fill(Client(), [BODY] * 1_000, at_most=at_most)
        assert count >= at_least, count
        accepted = len(fleet.confirmed) + count

        with fleet.working(process):
            time.sleep(seconds)
            operator = Client()
            print(f"{count} in {memory}:", operator.ask("STATS"), flush=True)
            mended.set()
            began = time.monotonic()
            while not operator.is_all_done():
                assert not fleet.errors, set(fleet.errors)
                assert time.monotonic() - began < 15 * 60, operator.stats()
                reply = operator.put([b"good"])
                assert reply.startswith(("OK ", "ERR full")), reply
                accepted += reply != "ERR full"
                time.sleep(1)
            print(f"{count} in {memory}: finished in {time.monotonic() - began:.0f} seconds")

        assert len(fleet.confirmed) == accepted
        count = fill(operator, [BODY] * 1_000, at_most=at_most)
        assert count >= at_least, count
