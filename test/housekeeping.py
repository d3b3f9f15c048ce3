#!/usr/bin/env python3
"""Measures the processor time that a real herd wastes, while its workers do chores now and then."""
import os
from concurrent.futures import ThreadPoolExecutor
from statistics import median

from harness import cpu_figure, herd, is_close, pool

port = int(os.environ["PORT"])
SERVICES = [
    "",
    "--random-timeout 1 --chore 0.001",
    "--tick 1 --chore 0.001",
    "--random-timeout 1 --chore 0.001 --spin 0.005",
]


def measure(number):
    with pool("epoll", 8, port + number, *SERVICES[number].split()) as pid:
        return [
            cpu_figure(herd(pid, "--port", port + number, code=1, has=["Cause: the listener"]))
            for _ in range(5)
        ]


# They run side by side, since the machine's load changes what a wakeup costs.
with ThreadPoolExecutor(len(SERVICES)) as executor:
    quiet, *others = executor.map(measure, range(len(SERVICES)))

for service, figures in zip(SERVICES[1:], others):
    assert 0 not in figures, (service, figures)
    assert sum(is_close(figure, median(quiet)) for figure in figures) >= 3, (service, figures, quiet)
