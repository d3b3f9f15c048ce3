#!/usr/bin/env python3
"""Starts real herds that could be mistaken for pools whose waste doesn't grow."""
import os

from harness import pool_command, summary_rows, sweep

port = int(os.environ["PORT"])

output, _ = sweep(pool_command("threads", port, "--random-timeout", 0.03), [8, 16], "--port", port,
                  code={1, 3})
measured, projected = summary_rows(output)
for size, wakeups in projected.items():
    assert round(float(wakeups) - float(measured[16]), 1) <= size - 16, output

output, _ = sweep(pool_command("threads", port, workers=8) + " # {workers}", [4, 16], "--port", port,
                  "--trials", 20, code=3)
assert summary_rows(output) == ({4: "7.0", 16: "7.0"}, {}), output
assert "isn't settled.\nThe larger size had no more threads" in output, output
