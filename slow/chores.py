#!/usr/bin/env python3
"""Measures a herd of threads with chores, many times. Run it as you would slow/long_runs.py."""
import os
import sys
from statistics import median

sys.path.insert(0, os.path.join(os.path.dirname(os.path.abspath(__file__)), "..", "test"))
from harness import cpu_figure, herd, is_close, pool

port = int(os.environ["PORT"])


def reports(service, runs, trials=40):
    with pool("threads", 8, port, "--lifetime", 400, *service.split()) as pid:
        return [
            herd(pid, "--port", port, "--trials", trials, code=1, has=["Cause: the listener"])
            for _ in range(runs)
        ]


quiet = median(map(cpu_figure, reports("", 3)))

for service, runs, trials, least in [
    ("--random-timeout 1 --chore 0.001", 10, 40, 9),
    ("--random-timeout 1 --chore 0.001", 2, 200, 2),
    ("--tick 1 --chore 0.001", 10, 40, 9),
    ("--random-timeout 1 --chore 0.001 --spin 0.005", 10, 40, 6),
]:
    figures = [cpu_figure(report) for report in reports(service, runs, trials)]
    print(service, trials, quiet, figures)
    assert 0 not in figures and sum(is_close(figure, quiet) for figure in figures) >= least

for report in reports("--random-timeout 0.03 --chore 0.001", 2, 200):
    figure = cpu_figure(report)
    is_withheld = figure is None and "The background hid the processor time" in report
    assert is_withheld or quiet / 3 <= figure <= 3 * quiet, (quiet, report)
