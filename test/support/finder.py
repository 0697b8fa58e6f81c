"""Starts the built program, and talks to it."""
import contextlib
import os
import socket
import subprocess
import time

PORT = int(os.environ["PORT"])


@contextlib.contextmanager
def running(command, **options):
    with subprocess.Popen(command, **options) as process:
        try:
            yield process
        finally:
            process.kill()


@contextlib.contextmanager
def server(*flags):
    command = [os.environ["PROGRAM"], "--listen", f"127.0.0.1:{PORT}", *flags]
    with running(command, stdout=subprocess.PIPE, text=True) as process:
        assert process.stdout.readline() == f"listening on 127.0.0.1:{PORT}\n"
        yield process


def wait_until(is_done, seconds=90):
    deadline = time.monotonic() + seconds
    while not is_done():
        assert time.monotonic() < deadline, "timed out"
        time.sleep(0.1)


class Client:
    def __init__(self):
        self.link = socket.create_connection(("127.0.0.1", PORT), timeout=90)
        self.replies = self.link.makefile("rb")

    @classmethod
    def worker(cls, name):
        client = cls()
        assert client.ask(f"WORKER {name}") == "OK"
        return client

    def close(self):
        self.replies.close()
        self.link.close()

    def read_line(self):
        return self.replies.readline().decode().rstrip("\n")

    def read_body(self, size):
        return self.replies.read(int(size) + 1)[:-1]

    def ask(self, request, bodies=()):
        self.link.sendall(b"\n".join([request.encode(), *bodies, b""]))
        return self.read_line()

    def put(self, bodies):
        return self.ask("PUT " + " ".join(str(len(body)) for body in bodies), bodies)

    def kput(self, messages):
        """Takes pairs of a key and a body."""
        sizes = " ".join(str(len(body)) for _, body in messages)
        return self.ask("KPUT " + sizes, [key.encode() + b"\n" + body for key, body in messages])

    def status(self, id):
        return self.ask(f"STATUS {id}")

    def stats(self):
        status, *fields = self.ask("STATS").split()
        assert status == "OK"
        return {name: int(count) for name, count in (field.split("=") for field in fields)}

    def is_all_done(self):
        return not any(self.stats().values())

    def listing(self, request):
        """Returns each line's fields."""
        count = int(self.ask(request).removeprefix("OK "))
        return [dict(field.split("=") for field in self.read_line().split()) for _ in range(count)]

    def take(self):
        """Returns the batch's id, and its bodies by their ids."""
        return self.read_batch(self.ask("TAKE 60000"))

    def take_exactly(self, ids):
        """Returns the id of a batch, which has to hold just these messages."""
        batch, bodies = self.take()
        assert list(bodies) == ids, bodies
        return batch

    def confirm(self, batch):
        reply = self.ask(f"ACK {batch}")
        assert reply == "OK", reply

    def read_batch(self, reply):
        assert reply.startswith("BATCH "), reply
        _, batch, count = reply.split()
        bodies = {}
        for _ in range(int(count)):
            id, size = self.read_line().split()
            bodies[int(id)] = self.read_body(size)
        return batch, bodies
