#!/usr/bin/env python3
"""Measures real pools whose timers make the jobs hard to see, and the same pools when quiet."""
import itertools
import os
from concurrent.futures import ThreadPoolExecutor

from harness import herd, pool

CLEARED = "No group of threads woke together."
port = int(os.environ["PORT"])
numbers = itertools.count()


def measure(service, *options, entry="--pipe", where=None, **expected):
    style, workers, *timer = service.split()
    where = where or f"{next(numbers)}.{'sock' if entry == '--unix' else 'fifo'}"
    with pool(style, workers, where, *timer) as pid:
        return herd(pid, entry, where, *options, **expected)


with ThreadPoolExecutor(4) as executor:
    runs = []

    def start(*arguments, **keywords):
        runs.append(executor.submit(measure, *arguments, **keywords))
        return runs[-1]

    # Every job wakes every worker.
    start("epoll 2 --tick 0.1", "--trials", 200, code=1, has=[
        r"Group 1: each job wakes (1\.9|2\.0) of 2 threads",
        r"Cause: the pipe \d+\.fifo \(fd \d+ in process \d+, 2 watchers\)",
    ], lacks=["Group 2"])
    not_cleared = {"code": {1, 3}, "lacks": [CLEARED]}
    start("select 4 --tick 0.1", **not_cleared)
    start("epoll 2 --tick 0.1", **not_cleared)
    start("select 8 --tick 0.1", "--trials", 20, **not_cleared)
    start("notify 2 --tick 0.1", **not_cleared)
    start("threads 4 --random-timeout 0.03", entry="--port", where=port, **not_cleared)
    # Python's threads also sleep on its lock, which gives them away. Processes don't.
    start("epoll 4 --random-timeout 0.03", entry="--port", where=port + 1, **not_cleared)
    start("epoll 2", code=1)

    # Every job wakes one worker.
    start("exclusive 8", code=0)
    start("exclusive 8 --tick 0.1", code={0, 3})
    start("notify-one 8", entry="--unix", code=0)
    start("bells 8", entry="--unix", code=0)
    with_slow_timer = [start("exclusive 8 --tick 1", code={0, 3}) for _ in range(5)]

for run in runs:
    run.result()
assert sum(CLEARED in run.result() for run in with_slow_timer) >= 3
