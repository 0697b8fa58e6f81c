"""Workers that run in threads, keep their names, and come back at once after a crash."""
import collections
import contextlib
import socket
import threading
import time

from .finder import Client
from .producers import put_all

Job = collections.namedtuple("Job", "worker batch bodies")  # The bodies are by their ids.


def unless_poisoned(job):
    return b"poison" not in job.bodies.values()


def numbered(count):
    return [f"w{number}" for number in range(count)]


class Fleet:
    """A `process` is given each Job, and returns whether the worker confirms it, or hangs up."""

    def __init__(self, names, wait_ms=60_000):
        self.names = names
        self.wait_ms = wait_ms  # For each TAKE.
        self.confirmed = set()  # The ids of the messages.
        self.losses = collections.Counter()  # By worker.
        self.errors = []  # Whatever a worker got that it shouldn't have, or `process` raised.
        self.last_sent = time.monotonic()
        self._links = {}
        self._is_stopping = self._is_cut_off = False

    def work_once(self, name, process):
        """The worker connects, answers one batch and hangs up. Returns the Job."""
        with contextlib.closing(Client.worker(name)) as link:
            job = Job(name, *link.take())
            self._answer(link, job, process)
        return job

    def warm(self):
        """Has each worker confirm a batch of 100 good messages."""
        put_all(Client(), [b"good"] * 100 * len(self.names))
        for name in self.names:
            self.work_once(name, unless_poisoned)
        assert not self.losses

    @contextlib.contextmanager
    def working(self, process, names=None):
        """These workers, or else all of them, keep asking for work until the block ends.

        If `wait_ms` is under a second, each then stops once it holds no batch. Otherwise they're
        cut off, so any batch that's out is lost.
        """
        self._is_stopping = self._is_cut_off = False
        names = names or self.names
        threads = [threading.Thread(target=self._work, args=[name, process]) for name in names]
        for thread in threads:
            thread.start()
        try:
            yield
        finally:
            self._is_stopping = True
            if self.wait_ms >= 1_000:
                self._cut_off()
            for thread in threads:
                thread.join()
        assert not self.errors, collections.Counter(self.errors)

    def _cut_off(self):
        self._is_cut_off = True
        for link in list(self._links.values()):
            with contextlib.suppress(OSError):
                link.link.shutdown(socket.SHUT_RDWR)

    def _work(self, name, process):
        while not self._is_stopping:
            try:
                with contextlib.closing(Client.worker(name)) as link:
                    self._links[name] = link
                    self._work_until_crash(name, link, process)
            except Exception as error:
                if not self._is_cut_off:
                    self.errors.append(repr(error))
                    time.sleep(0.5)

    def _work_until_crash(self, name, link, process):
        link.link.settimeout(max(link.link.gettimeout(), self.wait_ms / 1_000 + 30))
        while not self._is_stopping:
            reply = link.ask(f"TAKE {self.wait_ms}")
            if reply == "EMPTY":
                continue
            if not self._answer(link, Job(name, *link.read_batch(reply)), process):
                return

    def _answer(self, link, job, process):
        """Returns false if the worker has to hang up."""
        self.last_sent = time.monotonic()
        if not process(job):
            self.losses[job.worker] += 1
            return False
        self.confirmed.update(job.bodies)
        link.confirm(job.batch)
        return True
