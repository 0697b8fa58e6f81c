"""The ways in which the scripts add messages."""
import math
import secrets
import time


def put_all(producer, bodies):
    for first in range(0, len(bodies), 1_000):
        reply = producer.put(bodies[first : first + 1_000])
        assert reply.startswith("OK "), reply


def fill(producer, bodies, key_size=0, at_most=math.inf):
    """Puts these bodies again and again, until ERR full. Returns how many messages fit.

    With a `key_size`, each has a random key of that size.
    """
    count = 0
    while count < at_most:
        if key_size:
            reply = producer.kput([(secrets.token_hex(key_size // 2), body) for body in bodies])
        else:
            reply = producer.put(bodies)
        if reply == "ERR full":
            break
        assert reply.startswith("OK "), reply
        count += len(bodies)
    return count


def trickle_until(producer, is_done, seconds=60, pause=1):
    """Puts a good message after each pause, since a quarantine takes ordinary batches."""
    deadline = time.monotonic() + seconds
    time.sleep(pause)
    while not is_done():
        assert time.monotonic() < deadline, "timed out"
        put_all(producer, [b"good"])
        time.sleep(pause)
