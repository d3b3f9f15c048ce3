#!/usr/bin/env python3
"""Starts and stops large pools. Run it by hand: PROGRAM=tmp/main PORT=23400 slow/large_sizes.py"""
import os
import sys

sys.path.insert(0, os.path.join(os.path.dirname(os.path.abspath(__file__)), "..", "test"))
from harness import pool_command, summary_rows, sweep

port = int(os.environ["PORT"])

# The first has threads, and the second processes.
for style, sizes in [("threads", [1000, 2000]), ("epoll", [250, 1000])]:
    output, _ = sweep(pool_command(style, port), sizes, "--port", port, "--trials", 20, "--window", "300ms",
                      "--patience", "30s", code=1)
    for size, wakeups in summary_rows(output)[0].items():
        assert 0.95 * size <= float(wakeups) <= size - 1, output
