#!/usr/bin/env python3
"""A server that can't start says why in its exit code, and leaves a running one alone."""
import os
import subprocess

from support.finder import PORT, Client, server


def exit_code(*flags, port=PORT):
    command = [os.environ["PROGRAM"], "--listen", f"127.0.0.1:{port}", *flags]
    return subprocess.run(command, capture_output=True, timeout=90).returncode


for option in [
    "--retries 1",
    "--investigators 0",
    "--batch-size 0",
    "--batch-size 1001",
    "--batch-timeout 0s",
]:
    assert exit_code(*option.split()) == 2, option

with server():
    assert exit_code(port=PORT + 1) == 3
    assert exit_code("--data", "other") == 1
    assert Client().put([b"good"]) == "OK 1"
