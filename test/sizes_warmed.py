#!/usr/bin/env python3
"""Starts real pools, and warms each size up."""
import os

from harness import pool_command, summary_rows, sweep

port = int(os.environ["PORT"])
COLD = (port, "--exclusive", "--helpers", 4, "--cold", 5)

output, _ = sweep(pool_command("threads", *COLD) + " --log {workers}.log", [4, 16], "--port", port,
                  "--warm-up", 10, code=0)
assert summary_rows(output)[0] == {4: "0.0", 16: "0.0"}, output
for size in [4, 16]:
    assert f"With {size} workers:\nWarmed up with 10 jobs.\n" in output, output
    assert os.path.getsize(f"{size}.log") == 51
