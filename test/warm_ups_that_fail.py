#!/usr/bin/env python3
"""Warms up real pools that can't see it through."""
import os
import time

from harness import herd, pool, pool_command, sweep

port = int(os.environ["PORT"])

for option, where in [("--port", port), ("--unix", "exiting.sock"), ("--pipe", "herd")]:
    with pool("threads", 8, where, "--exit-after", 20) as pid:
        herd(pid, option, where, "--warm-up", 50, code=2, has=[r"\Aherd: during the warm-up: .+\n\Z"])

output, errors = sweep(pool_command("threads", port, "--exit-after", 20), [4, 16], "--port", port,
                       "--warm-up", 50, code=2)
assert output == "" and "herd: with 4 workers: during the warm-up: " in errors, errors

# This one holds its pipe, and never reads it.
os.mkfifo("deaf")
holder = os.open("deaf", os.O_RDWR | os.O_NONBLOCK)
_, errors = sweep("sleep 60 <>deaf # {workers}", [2, 4], "--pipe", "deaf", "--warm-up", 50, code=2)
assert "with 2 workers: during the warm-up: a job was still unread" in errors, errors
assert os.read(holder, 4096) == b"job\n"


def terminate_after_a_job(process):
    while not (os.path.exists("log") and os.path.getsize("log")):
        time.sleep(0.05)
    process.terminate()


for option, where in [("--port", port), ("--pipe", "jobs")]:
    output, errors = sweep(pool_command("threads", where, "--log", "log"), [4, 16], option, where,
                           "--warm-up", 1000000, code=2, meanwhile=terminate_after_a_job)
    assert output == "", output
    assert errors.endswith("herd: with 4 workers: during the warm-up: interrupted by a signal\n"), errors
    os.remove("log")
