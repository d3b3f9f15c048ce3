#!/usr/bin/env python3
"""Starts commands that can't be measured, beside processes that mustn't be touched."""
import os
import signal
import subprocess
import time

from harness import pool_command, processes_marked, rival, sweep

port = int(os.environ["PORT"])
QUICK = ("--port", port, "--trials", 10)

output, errors = sweep("[ {workers} = 4 ] || exit 9; " + pool_command("threads", port), [4, 16], *QUICK,
                       code=2)
assert output.startswith("With 4 workers:\n") and "With 16" not in output and "grow" not in output, output
assert errors.endswith("herd: with 16 workers: the command ended early, with exit code 9\n"), errors

# It ends during the trials.
output, errors = sweep(pool_command("threads", port, "--lifetime", 3), [4, 16], "--port", port, code=2)
assert output == "" and "herd: with 4 workers: " in errors, errors

# What it leaves in the background is stopped too.
_, errors = sweep(pool_command("threads", port) + " &", [4, 16], *QUICK, code=2)
assert "with 4 workers: the command ended early, with exit code 0" in errors, errors

# This script is the other listener, so a signal to that would end it.
with rival(("127.0.0.1", port)) as jobs:
    output, errors = sweep("sleep 60 # {workers}", [4, 16], *QUICK, code=2)
assert output == "" and "with 4 workers: the service wasn't ready within 5s" in errors and not jobs, errors

# The first size reads no jobs, and they'd go to the second if the pipe were kept open between them.
os.mkfifo("jobs")
deaf = "sleep 60 <>jobs # {workers}"
sweep(deaf, [2, 4], "--pipe", "jobs", "--trials", 10, code=3)
holder = os.open("jobs", os.O_RDWR | os.O_NONBLOCK)
sweep(pool_command("threads", "jobs"), [2, 8], "--pipe", "jobs", "--trials", 20, code=1)
_, errors = sweep(deaf, [2, 4], "--pipe", "jobs", "--trials", 10, code=2)
assert "with 4 workers: the last size left jobs unread" in errors, errors
assert os.read(holder, 4096) == b"job\n" * 11


def terminate_once_started(process):
    while not os.path.exists("started"):
        time.sleep(0.05)
    process.terminate()


_, errors = sweep("touch started; sleep 60 # {workers}", [4, 16], *QUICK, code=2,
                  meanwhile=terminate_once_started)
assert errors == "herd: with 4 workers: interrupted by a signal\n", errors

# A child that herd inherits from the shell that it replaces isn't one that it started.
mark = f"inherited-{os.getpid()}"
run = subprocess.run(["sh", "-c", f'MARK={mark} sleep 60 & exec "$@"', "sh", os.environ["PROGRAM"], "--start",
                      "true {workers}", "--workers=2", "--workers=4", *map(str, QUICK)],
                     stdout=subprocess.DEVNULL, stderr=subprocess.DEVNULL)
time.sleep(0.5)
[inherited] = processes_marked(f"MARK={mark}")
os.kill(int(inherited), signal.SIGKILL)
assert run.returncode == 2
