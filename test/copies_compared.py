#!/usr/bin/env python3
"""Starts real herds that share their jobs out, since each has its own listener on one port."""
import os

from harness import copies_command, is_about, summary_rows, sweep

port = int(os.environ["PORT"])
RUN = ("--port", port, "--trials", 150, "--window", "20ms")

# Three copies grow.
output, _ = sweep(copies_command(3, "{workers} / 3", port), [9, 18], *RUN, code=1)
measured, projected = summary_rows(output)
assert is_about(measured[9], 2) and is_about(measured[18], 5), output
assert 85 <= float(projected[288]) <= 105, output

# Copies of three are added.
output, _ = sweep(copies_command("{workers} / 3", 3, port), [6, 24], *RUN, code=0)
measured, projected = summary_rows(output)
assert all(is_about(figure, 2) for figure in (measured | projected).values()), output
