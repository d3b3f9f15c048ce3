#!/usr/bin/env python3
"""Warms real herds up with 500 jobs, through each kind of entry."""
import os
import time

from harness import herd, pool

port = int(os.environ["PORT"])

for option, where in [("--port", port), ("--unix", "warmed.sock"), ("--pipe", "herd")]:
    log = f"{where}.log"
    with pool("epoll", 8, where, "--log", log) as pid:
        for jobs in [-1, 1000001, "lots"]:
            herd(pid, option, where, "--warm-up", jobs, code=2, has=["--warm-up"])
        assert os.path.getsize(log) == 0

        started = time.monotonic()
        herd(pid, option, where, "--warm-up", 500, code=1, has=[
            r"^Warmed up with 500 jobs\.\nKept 40 of 40 trials",
            f"Cause: the .* {where} ",
            r"\(now\) 8 +7\.0 ",
        ])
        # With no warm-up, the periods alone take over four seconds.
        assert time.monotonic() - started < 4 + 15
        assert os.path.getsize(log) == 541
