#!/usr/bin/env python3
"""Measures real pairs in which a job's wakeup takes the place of a timer's, and adds no sleep."""
from harness import herd, pool

for name, options in {
    "restarted": "--timeout 0.017",  # The window is just short of three timeouts.
    "delayed": "--timeout 0.05 --spin 0.005",  # The job pushes its worker's timeout out of the window.
    "missed": "--tick 0.025 --spin 0.026",  # The worker misses a tick while it does the job.
}.items():
    with pool("epoll", 2, name, *options.split()) as pid:
        herd(pid, "--pipe", name, code={1, 3})

# Only one of these has a timer, and the dispatcher's delay pushes its timeout out of the window.
with pool("relay", 2, "one", "--fork", "--untimed", 1, "--timeout", 0.0455, "--spin", 0.006) as pid:
    herd(pid, "--pipe", "one", code={1, 3})
