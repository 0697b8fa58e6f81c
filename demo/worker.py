#!/usr/bin/env python3
"""worker.py PORT NAME [--broken]

A worker to try the server with. It crashes on a message that says "poison", or on a batch that has
both "bleach" and "ammonia". With --broken, it crashes on everything. Then it starts again.
"""
import socket
import sys


def work_until_crash(port, name, is_broken):
    with socket.create_connection(("127.0.0.1", port)) as link, link.makefile("rb") as replies:

        def ask(request):
            link.sendall(request.encode() + b"\n")
            reply = replies.readline().decode().split()
            if not reply or reply[0] == "ERR":
                sys.exit(f"{name}: {' '.join(reply) or 'the server has stopped'}")
            return reply

        def read_body():
            _id, size = replies.readline().split()
            return replies.read(int(size) + 1)[:-1]

        ask(f"WORKER {name}")
        while True:
            reply = ask("TAKE 60000")
            if reply == ["EMPTY"]:
                continue
            _, batch, count = reply
            bodies = {read_body() for _ in range(int(count))}
            if is_broken or b"poison" in bodies or {b"bleach", b"ammonia"} <= bodies:
                return
            ask(f"ACK {batch}")


while True:
    work_until_crash(int(sys.argv[1]), sys.argv[2], "--broken" in sys.argv[3:])
