#!/usr/bin/env python3
"""Starts pools with an accept lock, or slow workers. Run it by hand: PROGRAM=tmp/main PORT=23400 slow/locks_and_loading.py"""
import os
import sys

sys.path.insert(0, os.path.join(os.path.dirname(os.path.abspath(__file__)), "..", "test"))
from harness import is_about, pool_command, summary_rows, sweep

port = int(os.environ["PORT"])

for sizes, options in [([3, 32], ("--trials", 100)), ([500, 2000], ("--window", "300ms", "--patience", "30s"))]:
    output, _ = sweep(pool_command("lock", port), sizes, "--port", port, *options, code=0)
    measured, projected = summary_rows(output)
    assert all(is_about(figure, 1) for figure in (measured | projected).values()), output
    assert all(f"(now) {size} " in output for size in sizes) and "Cause:" not in output, output

for loading, options in [((), ()), ((), ("--warm-up", 50)), (("--load-busily",), ())]:
    output, _ = sweep(pool_command("epoll", port, "--load", 2, *loading), [4, 8], "--port", port,
                      "--patience", "20s", *options, code=1)
    assert summary_rows(output)[0] == {4: "3.0", 8: "7.0"}, output
    assert output.count(f"Cause: the listener on port {port} ") == 2 and "never settled" not in output, output
