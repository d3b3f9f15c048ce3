#!/usr/bin/env python3
"""Measures herds on several listeners, at length. Run it by hand: PROGRAM=tmp/main PORT=23400 slow/copies.py"""
import os
import sys

sys.path.insert(0, os.path.join(os.path.dirname(os.path.abspath(__file__)), "..", "test"))
from harness import copies, copies_command, group_totals, herd, is_about, summary_rows, sweep

port = int(os.environ["PORT"])
CAUSE = f"Cause: the listener on port {port} "

output, _ = sweep(copies_command(3, "{workers} / 3", port), [9, 18], "--port", port, "--trials", 200, code=1)
measured, projected = summary_rows(output)
assert is_about(measured[9], 2) and is_about(measured[18], 5), output
assert measured != {9: "2.0", 18: "5.0"} or projected[288] == "95.0", output

output, _ = sweep(copies_command("{workers} / 3", 3, port), [6, 24], "--port", port, "--trials", 200, code=0)
measured, projected = summary_rows(output)
assert all(is_about(figure, 2) for figure in (measured | projected).values()), output

with copies(port, *[(8,)] * 4) as pids:
    output = herd(*pids, "--port", port, "--trials", 400, code=1)
    assert is_about(group_totals(output)[1], 7) and output.count(CAUSE) == 4, output

# Chance puts this figure outside its bounds in about one run of forty.
with copies(port, (8,), (8, "--exclusive")) as pids:
    output = herd(*pids, "--port", port, "--trials", 400, code=1, has=[rf"{CAUSE}\(fd \d+ in process {pids[0]},"])
    threads, wakeups = group_totals(output)
    assert threads == 8 and 3.1 <= wakeups <= 3.9 and output.count(CAUSE) == 1, output
