#!/usr/bin/env python3
"""Measures real pools that take their jobs from a named pipe."""
import os

from harness import herd, pool, stranger

with pool("epoll", 8, "herd") as pid:
    herd(pid, "--pipe", "herd", "--pool", 100, code=1, has=[
        r"Group 1: each job wakes (7\.\d|8\.0) of 8 threads",
        r"Cause: the pipe herd \(fd \d+ in process \d+, 8 watchers\)",
        r"8 registered it without EPOLLEXCLUSIVE",
        r"\n +100 +9\d\.\d ",
        r"not blamed:\n  the pipe or socket with inode",
    ], lacks=["Group 2"])

    writer = os.open("herd", os.O_WRONLY)
    with stranger(lambda: os.write(writer, b"job\n")):
        herd(pid, "--pipe", "herd", "--trials", 10, code=3,
             has=["because someone else sent a job"], lacks=["Group"])

    # Neither a file nor a pipe that the service doesn't hold gets a job.
    os.mkfifo("other")
    other = os.open("other", os.O_RDONLY | os.O_NONBLOCK)
    herd(pid, "--pipe", "other", code=2, has=["the service doesn't have other open"])
    assert os.read(other, 1) == b""
    open("file", "w").close()
    herd(pid, "--pipe", "file", code=2, has=["file isn't a named pipe"])
    assert os.path.getsize("file") == 0

# All the workers share the pipe, and a timer wakes them together, but a job wakes only one.
with pool("exclusive", 8, "timer", "--tick", 0.025) as pid:
    herd(pid, "--pipe", "timer", "--trials", 60, code=3,
         has=["Try a shorter --window", "8 threads woke in most"])

# Just one of them has the timer.
with pool("exclusive", 8, "lone", "--tick", 0.025, "--untimed", 7) as pid:
    herd(pid, "--pipe", "lone", code=0, has=["No group", "1 thread woke in most"])

with pool("epoll", 8, "both", "--tick", 0.025) as pid:
    herd(pid, "--pipe", "both", "--trials", 60, code=1, has=["Cause: the pipe both"])

# Every other job outlasts its trial.
with pool("blocking", 1, "slow", "--work", 0.3) as pid:
    herd(pid, "--pipe", "slow", "--trials", 10, code=3,
         has=[r"Discarded ([5-9]|10) because the service was still busy"])
