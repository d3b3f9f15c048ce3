#!/usr/bin/env python3
"""Starts real herds whose parent listens and forks at once, and whose workers then take a while to load."""
import os

from harness import is_about, pool_command, summary_rows, sweep

port = int(os.environ["PORT"])

for loading, options in [((), ()), ((), ("--warm-up", 50)), (("--load-busily",), ())]:
    output, _ = sweep(pool_command("epoll", port, "--load", 2, *loading), [2, 4], "--port", port,
                      "--patience", "20s", "--trials", 20, *options, code=1)
    measured, _ = summary_rows(output)
    assert is_about(measured[2], 1) and is_about(measured[4], 3), output
    assert output.count(f"Cause: the listener on port {port} ") == 2 and "never settled" not in output, output

output, errors = sweep(pool_command("epoll", port, "--load", 30), [4, 8], "--port", port, code=2)
assert output == "" and "herd: with 4 workers: " in errors, output + errors
