#!/usr/bin/env python3
"""Starts real herds at several sizes."""
import os
import re

from harness import pool_command, summary_rows, sweep

port = int(os.environ["PORT"])
HERD_ROWS = ({4: "3.0", 16: "15.0"}, {64: "63.0"})

output, _ = sweep(pool_command("threads", port), [16, 4, 4], "--port", port, "--pool", 64, code=1)
assert re.findall(r"With (\d+) workers:\n", output) == ["4", "16"], output
assert output.count(f"Cause: the listener on port {port} ") == 2, output
assert len(re.findall(r"jobs/s\n +\(now\).*\n\n", output)) == 2, output
assert summary_rows(output) == HERD_ROWS and output.endswith("\nThe waste grows with the pool.\n"), output

# These workers are processes. The first size makes the pipe, and the second finds it there.
output, _ = sweep(pool_command("epoll", "jobs"), [4, 16], "--pipe", "jobs", "--pool", 64, "--trials", 20,
                  code=1)
assert summary_rows(output) == HERD_ROWS and os.path.exists("jobs"), output

# Each size has a second group, and binds the socket afresh.
output, _ = sweep("rm -f jobs.sock; " + pool_command("threads", "jobs.sock", "--helpers", 3), [4, 16],
                  "--unix", "jobs.sock", "--pool", 64, "--trials", 20, code=1)
assert output.count("Group 2:") == 2 and os.path.exists("jobs.sock"), output
assert summary_rows(output) == ({4: "5.0", 16: "17.0"}, {64: "65.0"}), output
