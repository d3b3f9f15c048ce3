#!/usr/bin/env python3
"""Measures a real pool whose timers fire in every period, and again with a shorter window."""
import os

from harness import herd, pool

port = int(os.environ["PORT"])

# This pool is innocent, but its counts could be a guilty one's. Clearing it takes ten trials with
# no tick, so the short window has to leave room for a machine that wakes everyone a few ms late.
with pool("exclusive", 8, port, "--tick", 0.04) as pid:
    herd(pid, "--port", port, code=3, has=["Inconclusive: .* shorter --window"])
    short = (pid, "--port", port, "--window", "10ms")
    runs = [herd(*short, code={0, 1, 3}) for _ in range(9)]
    assert sum("No group" in run for run in runs) >= 5, runs

    # About one run in 2,000 blames it, because by chance nearly all of the ticks fell in trials.
    # Chance doesn't repeat itself, whereas trials that caught more than their share of the ticks
    # would show all the more in a longer run.
    blamed = [run for run in runs if "Group 1" in run]
    assert len(blamed) <= 1, blamed
    if blamed:
        herd(*short, "--trials", 400, code={0, 3})
