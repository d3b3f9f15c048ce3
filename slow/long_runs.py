#!/usr/bin/env python3
"""Measures real pools over 200 trials. Run it by hand: PROGRAM=tmp/main PORT=23400 slow/long_runs.py"""
import os
import sys

sys.path.insert(0, os.path.join(os.path.dirname(os.path.abspath(__file__)), "..", "test"))
from harness import cpu_figure, herd, is_close, pool

port = int(os.environ["PORT"])
LONG_RUN = ("--port", port, "--trials", 200)

# More trials don't clear a pair whose timers hide its jobs.
with pool("relay", 2, port, "--fork", "--edge", "--timeout", 0.025, "--spin", 0.008) as pid:
    herd(pid, *LONG_RUN, code=3, has=["Inconclusive: .* shorter --window"])

# They find a pool that every tenth job wakes together.
with pool("bells", 50, port, "--ring-all", 10) as pid:
    rare = cpu_figure(herd(pid, *LONG_RUN, code=1, has=["Group 1: .* of 50 threads"]))

# It wastes a tenth as much as one that every job wakes together.
with pool("bells", 50, port, "--ring-all", 1) as pid:
    always = cpu_figure(herd(pid, *LONG_RUN, code=1))
assert is_close(rare, always / 10), (rare, always)

# More trials clear a pool that only its timer wakes together.
with pool("exclusive", 8, port, "--tick", 1, "--lifetime", 200) as pid:
    runs = [herd(pid, *LONG_RUN, code={0, 3}) for _ in range(3)]
    assert sum("No group" in run for run in runs) >= 2, runs

# They also clear one whose timer fires in most periods.
with pool("exclusive", 8, port, "--tick", 0.02, "--lifetime", 400) as pid:
    herd(pid, "--port", port, code=3, has=["Inconclusive: .* shorter --window"])
    runs = [herd(pid, *LONG_RUN, "--window", "10ms", code={0, 3}) for _ in range(9)]
    assert sum("No group" in run for run in runs) >= 5, runs
