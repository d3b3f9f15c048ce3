#!/usr/bin/env python3
"""Warms up real herds that start workers on demand."""
import os
import time

from harness import herd, pool

port = int(os.environ["PORT"])

# The first six jobs each start a worker, with an epoll instance of its own.
for option, where in [("--port", port), ("--pipe", "growing")]:
    with pool("threads", 2, where, "--on-demand", 6) as pid:
        started = time.monotonic()
        herd(pid, option, where, "--warm-up", 500, code=1, has=[
            "Kept 40 of 40 trials", f"Cause: the .* {where} .* 8 watchers", r"\(now\) 8 ",
        ], lacks=["came or went"])
        assert time.monotonic() - started < 4 + 15
