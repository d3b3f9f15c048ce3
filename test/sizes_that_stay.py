#!/usr/bin/env python3
"""Starts real pools whose waste doesn't grow."""
import os

from harness import pool_command, summary_rows, sweep

port = int(os.environ["PORT"])
DOUBLINGS = [32, 64, 128, 256]
CURED = ("threads", port, "--exclusive")

output, _ = sweep(pool_command(*CURED, "--helpers", 1), [4, 16], "--port", port, code=0)
assert output.count("Group 1: each job wakes 2.0 of 2 threads") == 2, output
assert summary_rows(output) == ({4: "1.0", 16: "1.0"}, dict.fromkeys(DOUBLINGS, "1.0")), output
assert output.endswith("\nThe waste doesn't grow with the pool.\n"), output

output, _ = sweep(pool_command(*CURED), [4, 16], "--port", port, "--trials", 20, code=0)
assert output.count("No group") == 2 and output.count(" 0.0\n") == 6, output
assert summary_rows(output) == ({4: "0.0", 16: "0.0"}, dict.fromkeys(DOUBLINGS, "0.0")), output
