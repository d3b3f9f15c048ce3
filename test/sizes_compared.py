#!/usr/bin/env python3
"""Starts a real pool whose waste stops growing at four workers."""
import os

from harness import pool_command, summary_rows, sweep

port = int(os.environ["PORT"])
command = pool_command("bells", port, "--ring-first", 4)
options = ("--port", port, "--pool", 10, "--trials", 20)

output, _ = sweep(command, [2, 4, 8], *options, code=0)
assert summary_rows(output) == ({2: "1.0", 4: "3.0", 8: "3.0"}, {10: "3.0"}), output

output, _ = sweep(command, [2, 4, 6], *options, code=1)
assert summary_rows(output) == ({2: "1.0", 4: "3.0", 6: "3.0"}, {10: "5.0"}), output
