#!/usr/bin/env python3
"""A bad release crashes on a queue that fills the memory. Once it's mended, all is finished.

This takes about a quarter of an hour, since the runs go side by side. Run it in an empty
folder, with PROGRAM and PORT set. It also uses the three ports after PORT.
"""
import os
import pathlib
import subprocess
import sys

sys.path.insert(0, str(pathlib.Path(__file__).parent.parent / "test"))
from support.finder import PORT
from support.releases import survive_bad_release

RUNS = [
    dict(memory="32M", at_least=40_000, seconds=300),
    dict(memory="32M", at_least=40_000, seconds=420, stride=2),
    dict(memory="64M", at_least=100_000, at_most=100_000, seconds=420),
    # These few all get as far as their third trials, and their histories keep new work out.
    dict(memory="32M", at_least=11_000, at_most=11_000, seconds=480),
]

if len(sys.argv) > 1:
    survive_bad_release(**RUNS[int(sys.argv[1])])
else:
    command = [sys.executable, __file__]
    runs = [
        subprocess.Popen([*command, f"{i}"], env=os.environ | {"PORT": f"{PORT + i}"})
        for i in range(len(RUNS))
    ]
    assert [run.wait() for run in runs] == [0] * len(RUNS)
