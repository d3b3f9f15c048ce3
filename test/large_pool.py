#!/usr/bin/env python3
"""Measures a pool of 2,000 threads."""
from harness import herd, pool

with pool("relay", 2000, "large") as pid:
    herd(pid, "--pipe", "large", "--trials", 20, "--window", "300ms", code=1,
         has=[r"Group 1: each job wakes (19\d\d|2000)\.\d of 2000 threads", "Cause: eventfd"])
