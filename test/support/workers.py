"""Workers that run in threads, keep their names, and come back at once after a crash."""
import collections
import contextlib
import socket
import threading
import time

from .finder import Client


def put_all(producer, bodies):
    for first in range(0, len(bodies), 1_000):
        reply = producer.put(bodies[first : first + 1_000])
        assert reply.startswith("OK "), reply


def unless_poisoned(_name, bodies):
    return b"poison" not in bodies.values()


class Fleet:
    def __init__(self, size):
        self.names = [f"w{number}" for number in range(size)]
        self.confirmed = set()  # The ids of the messages.
        self.losses = collections.Counter()  # By worker.
        self.errors = []  # Whatever a worker got that it shouldn't have.
        self.last_sent = time.monotonic()
        self._links = {}
        self._stopping = threading.Event()

    def warm(self):
        """Has each worker confirm a batch of 100 good messages."""
        put_all(Client(), [b"good"] * 100 * len(self.names))
        for name in self.names:
            with contextlib.closing(Client.worker(name)) as link:
                assert self._work_once(name, link, unless_poisoned)

    @contextlib.contextmanager
    def working(self, process):
        """`process(name, bodies)` returns whether the worker confirms that batch, or hangs up."""
        threads = [threading.Thread(target=self._work, args=[name, process]) for name in self.names]
        for thread in threads:
            thread.start()
        try:
            yield
        finally:
            self._stopping.set()
            for link in list(self._links.values()):
                with contextlib.suppress(OSError):
                    link.link.shutdown(socket.SHUT_RDWR)
            for thread in threads:
                thread.join()
        assert not self.errors, collections.Counter(self.errors)

    def _work(self, name, process):
        while not self._stopping.is_set():
            try:
                with contextlib.closing(Client.worker(name)) as link:
                    self._links[name] = link
                    while not self._stopping.is_set() and self._work_once(name, link, process):
                        pass
            except (AssertionError, OSError, ValueError) as error:
                if not self._stopping.is_set():
                    self.errors.append(repr(error))
                    time.sleep(0.5)

    def _work_once(self, name, link, process):
        """Returns false if the worker has to hang up."""
        reply = link.ask("TAKE 60000")
        if reply == "EMPTY":
            return True
        batch, bodies = link.read_batch(reply)
        self.last_sent = time.monotonic()
        if not process(name, bodies):
            self.losses[name] += 1
            return False
        self.confirmed.update(bodies)
        link.confirm(batch)
        return True
