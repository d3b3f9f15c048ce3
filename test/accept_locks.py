#!/usr/bin/env python3
"""Measures real pools whose workers take turns to hold a lock and block in accept."""
import os
import re

from harness import herd, is_about, pool, pool_command, summary_rows, sweep

port = int(os.environ["PORT"])

# A job wakes the holder and the next in line.
output, _ = sweep(pool_command("lock", port), [2, 16], "--port", port, code=0)
assert re.findall(r"Group (\d+): .* of (\d+) threads", output) == [("1", "2"), ("1", "16")], output
measured, projected = summary_rows(output)
assert all(is_about(figure, 1) for figure in (measured | projected).values()), output
assert "Cause:" not in output, output

# Most of these never get a turn.
with pool("lock", 64, port) as pid:
    output = herd(pid, "--port", port, "--trials", 20, "--pool", 256, code=1,
                  has=["Group 1: .* of 64 threads"], lacks=["Group 2", "Cause:"])
    assert is_about(re.search(r"\n +256 +([\d.]+)", output)[1], 1), output

# A job wakes them all.
output, _ = sweep(pool_command("lock-all", port), [4, 16], "--port", port, "--trials", 20, code=1)
measured, _ = summary_rows(output)
assert is_about(measured[4], 3) and is_about(measured[16], 15), output

# This dispatcher is always the same thread.
with pool("notify-one", 8, port) as pid:
    herd(pid, "--port", port, "--trials", 20, code=0)
