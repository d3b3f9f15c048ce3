#!/usr/bin/env python3
"""Warms real herds up with 500 jobs, through each kind of entry."""
import os

from harness import adds_under, herd, pool

port = int(os.environ["PORT"])

for option, where, twin in [
    ("--port", port, port + 1),
    ("--unix", "warmed.sock", "unwarmed.sock"),
    ("--pipe", "herd", "twin"),
]:
    log = f"{where}.log"
    with pool("epoll", 8, where, "--log", log) as pid:
        for jobs in [-1, 1000001, "lots"]:
            herd(pid, option, where, "--warm-up", jobs, code=2, has=["--warm-up"])
        assert os.path.getsize(log) == 0

        with adds_under(15, "epoll", option, twin):
            herd(pid, option, where, "--warm-up", 500, code=1, has=[
                r"^Warmed up with 500 jobs\.\nKept 40 of 40 trials",
                f"Cause: the .* {where} ",
                r"\(now\) 8 +7\.0 ",
            ])
        assert os.path.getsize(log) == 541
