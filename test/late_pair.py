#!/usr/bin/env python3
"""Measures a real pair whose timers hide its jobs, and again with a shorter window."""
import os

from harness import herd, pool

port = int(os.environ["PORT"])

# Both workers hear of each job late, and its wakeup mostly takes the place of a timeout's.
with pool("relay", 2, port, "--fork", "--edge", "--timeout", 0.025, "--spin", 0.008) as pid:
    herd(pid, "--port", port, code=3, has=["Inconclusive: .* shorter --window"])
    herd(pid, "--port", port, "--window", "16ms", "--trials", 400, code=1, has=["Cause: eventfd"])
