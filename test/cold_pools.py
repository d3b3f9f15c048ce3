#!/usr/bin/env python3
"""Measures a real pool whose first five jobs wake its helper threads."""
import os

from harness import herd, pool

port = int(os.environ["PORT"])
COLD = (port, "--exclusive", "--helpers", 4, "--cold", 5)
BURSTS = (r"\nInconclusive: {} trials woke several threads together, as no control period did\. "
          r"Try more --trials, or a longer --warm-up\.\n")

for options, code, patterns in [
    ((), 3, ["^Kept ", BURSTS.format(4)]),
    (("--warm-up", 0), 3, ["^Kept ", BURSTS.format(4)]),
    (("--warm-up", 1), 3, [r"^Warmed up with 1 job\.\nKept ", BURSTS.format(3)]),
    (("--warm-up", 4), 0, [r"^Warmed up with 4 jobs\.\nKept "]),
]:
    with pool("threads", 8, *COLD) as pid:
        herd(pid, "--port", port, *options, code=code, has=patterns)
