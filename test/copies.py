#!/usr/bin/env python3
"""Measures real pools that share their jobs out, since each has its own listener on one port."""
import os

from harness import copies, group_totals, herd, is_about, pool

port = int(os.environ["PORT"])
CAUSE = f"Cause: the listener on port {port} "
CURED = "--exclusive"

with copies(port, *[(4,)] * 4) as pids:
    output = herd(*pids, "--port", port, code=1, lacks=["weren't seen to wake together"])
    threads, wakeups = group_totals(output)
    assert threads == 16 and is_about(wakeups, 3), output

    # One of the four is sure to get ten jobs, unless a trial was lost.
    assert CAUSE in output or "woke together in 40 of 40" not in output, output

for workers in [4, 1]:
    with copies(port, *[(workers, CURED)] * 4) as pids:
        herd(*pids, "--port", port, code=0, has=["No group"])

# Half of the jobs reach the herd.
with copies(port, (8,), (8, CURED)) as pids:
    output = herd(*pids, "--port", port, "--trials", 200, "--window", "20ms", code=1,
                  has=[rf"{CAUSE}\(fd \d+ in process {pids[0]},", "weren't seen to wake together"])
    threads, wakeups = group_totals(output)
    assert threads == 8 and 2.5 <= wakeups <= 4.5 and output.count(CAUSE) == 1, output

# Each has a dispatcher, which sleeps in the same way as the worker that it hands a job to.
with pool("bells", 4, port, "--epoll-dispatcher") as one, pool("bells", 4, port, "--epoll-dispatcher") as other:
    herd(one, other, "--port", port, "--trials", 20, code=0)
