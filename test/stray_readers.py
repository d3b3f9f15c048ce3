#!/usr/bin/env python3
"""Has processes that weren't named wait for a pipe that has no writer yet."""
import contextlib
import os
import subprocess
import sys
import time

from harness import herd, is_asleep, pool

SET_UP = """
import ctypes, os, signal, time
signal.alarm(60)
libc = ctypes.CDLL(None)
libc.prctl(0x59616D61, ctypes.c_long(-1))  # PR_SET_PTRACER_ANY
"""


@contextlib.contextmanager
def stray(code):
    """Runs Python code until it's asleep. Whatever it gets from the pipe goes to its output."""
    with subprocess.Popen([sys.executable, "-c", SET_UP + code], stdout=subprocess.PIPE) as process:
        try:
            for _ in range(2):
                time.sleep(0.1)
                while not is_asleep(process.pid):
                    time.sleep(0.05)
            yield process
        finally:
            process.kill()


CAT = "os.execvp('cat', ['cat', {!r}])"
HOLD = "pipe = os.open('jobs', os.O_RDWR)\n"

for code in [
    CAT.format("jobs"),
    HOLD + "while True: os.splice(pipe, 1, 100)",
]:
    with pool("threads", 1, "jobs", "--read-only", "--log", "done") as pid, stray(code) as process:
        herd(pid, "--pipe", "jobs", "--trials", 10, code=2, has=[
            f"^herd: process {process.pid} also waits on jobs, and could get the jobs. Name it too",
        ])
        process.kill()
        assert process.stdout.read() == b"" and os.path.getsize("done") == 0, code

# It's waiting for another pipe.
os.mkfifo("other")
with pool("threads", 1, "jobs", "--read-only") as pid, stray(CAT.format("other")) as process:
    herd(pid, "--pipe", "jobs", "--trials", 20, code=0)
    assert process.poll() is None
