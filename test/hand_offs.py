#!/usr/bin/env python3
"""Measures real pools whose workers don't register the job's own descriptor."""
from harness import herd, pool

with pool("relay", 6, "relay") as pid:
    herd(pid, "--pipe", "relay", code=1, has=[r"Group 1: .* of 6 threads", "Cause: eventfd"])

with pool("notify", 6, "notify") as pid:
    herd(pid, "--pipe", "notify", code=1,
         has=[r"Group 1: .* of 6 threads", "on futexes"], lacks=["Cause:"])

with pool("select", 6, "select") as pid:
    herd(pid, "--pipe", "select", code=1,
         has=[r"Group 1: .* of 6 threads", "in poll or select"], lacks=["Cause:"])

# Every job wakes both workers, but at most one of them lives through the run.
with pool("relay", 2, "replaced", "--max-jobs", 10) as pid:
    herd(pid, "--pipe", "replaced", code=3, has=["Inconclusive: .* came or went"])
