#!/usr/bin/env python3
"""Measures real pools that only every tenth job wakes together."""
import os

from harness import herd, pool

port = int(os.environ["PORT"])

for workers in [50, 8]:
    with pool("bells", workers, port, "--ring-all", 10) as pid:
        herd(pid, "--port", port, code=3, has=["Inconclusive: 4 trials woke several .* more --trials"])
