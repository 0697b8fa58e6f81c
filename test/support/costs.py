"""Measures the server's processor time. This needs Linux."""
import os
import pathlib
import time

from .finder import wait_until


def processor_seconds(process):
    fields = pathlib.Path(f"/proc/{process.pid}/stat").read_text().rpartition(")")[2].split()
    return (int(fields[11]) + int(fields[12])) / os.sysconf("SC_CLK_TCK")


def cost_of_quiet_spell(process, fleet, seconds):
    """Waits for that long a spell in which no batch goes out, and returns what it cost."""
    deadline = time.monotonic() + 900
    while time.monotonic() < deadline:
        began, used = time.monotonic(), processor_seconds(process)
        wait_until(lambda: fleet.last_sent > began or time.monotonic() > began + seconds)
        if fleet.last_sent <= began:
            return processor_seconds(process) - used
    raise AssertionError("it was never quiet")
