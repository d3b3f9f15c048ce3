#!/usr/bin/env python3
"""Measures real pools that close a connection without reading the job."""
from harness import herd, pool

for manner in ["at-once", "answered"]:
    with pool("epoll", 8, f"{manner}.sock", "--hang-up", manner) as pid:
        herd(pid, "--unix", f"{manner}.sock", code=1, has=[f"Cause: the socket {manner}.sock "])
