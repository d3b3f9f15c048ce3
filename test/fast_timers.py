#!/usr/bin/env python3
"""Measures real pools whose timers fire in every period, and again with a shorter window."""
import os

from harness import herd, pool

port = int(os.environ["PORT"])
REFUSED = {"code": 3, "has": ["Inconclusive: .* shorter --window"]}

# Both workers hear of each job late, and its wakeup mostly takes the place of a timeout's.
with pool("relay", 2, port, "--fork", "--edge", "--timeout", 0.025, "--spin", 0.008) as pid:
    herd(pid, "--port", port, **REFUSED)
    herd(pid, "--port", port, "--window", "16ms", "--trials", 400, code=1, has=["Cause: eventfd"])

# This pool is innocent, but its counts could be a guilty one's. Clearing it takes ten trials with
# no tick, so the short window has to leave room for a machine that wakes everyone a few ms late.
with pool("exclusive", 8, port + 1, "--tick", 0.04) as pid:
    herd(pid, "--port", port + 1, **REFUSED)
    runs = [herd(pid, "--port", port + 1, "--window", "10ms", code={0, 3}) for _ in range(9)]
    assert sum("No group" in run for run in runs) >= 5, runs
