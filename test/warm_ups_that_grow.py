#!/usr/bin/env python3
"""Warms up real herds that start workers on demand."""
import os

from harness import adds_under, herd, pool

port = int(os.environ["PORT"])

# The first six jobs each start a worker, with an epoll instance of its own.
for option, where, twin in [("--port", port, port + 1), ("--pipe", "growing", "twin")]:
    with pool("threads", 2, where, "--on-demand", 6) as pid, adds_under(15, "threads", option, twin):
        herd(pid, option, where, "--warm-up", 500, code=1, has=[
            "Kept 40 of 40 trials", f"Cause: the .* {where} .* 8 watchers", r"\(now\) 8 ",
        ], lacks=["came or went"])
