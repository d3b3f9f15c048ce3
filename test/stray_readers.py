#!/usr/bin/env python3
"""Has processes that weren't named wait for a pipe that has no writer yet."""
import contextlib
import os
import subprocess
import sys
import time

from harness import herd, is_asleep, pool

SET_UP = """
import ctypes, os, signal, time
signal.alarm(60)
libc = ctypes.CDLL(None)
libc.prctl(0x59616D61, ctypes.c_long(-1))  # PR_SET_PTRACER_ANY
"""


@contextlib.contextmanager
def stray(code):
    """Runs Python code until it's asleep. Whatever it gets from the pipe goes to its output."""
    with subprocess.Popen([sys.executable, "-c", SET_UP + code], stdout=subprocess.PIPE) as process:
        try:
            for _ in range(2):
                time.sleep(0.1)
                while not is_asleep(process.pid):
                    time.sleep(0.05)
            yield process
        finally:
            process.kill()


CAT = "os.execvp('cat', ['cat', {!r}])"
HOLD = "pipe = os.open('jobs', os.O_RDWR)\n"

os.mkdir("links")
os.symlink("../jobs", "links/alias")

# Each way to name the pipe in open, with each thing that a reader may do next.
OPENS = [
    "os.open('jobs', os.O_RDONLY)",
    "os.open(os.path.abspath('links/alias'), os.O_RDONLY)",
    "os.open('alias', os.O_RDONLY, dir_fd=os.open('links', os.O_RDONLY))",
    "libc.syscall(437, -100, b'jobs', bytes(24), 24)",  # openat2
]
NEXT_STEPS = ["", "time.sleep(1)", "import select; select.select([pipe], [], [])", "sum(range(10**7))"]

# Each call that sleeps until a pipe has input.
READS = [
    "os.read(pipe, 100)",
    "os.readv(pipe, [bytearray(100)])",
    "libc.preadv2(pipe, vector, 1, ctypes.c_long(-1), 0)",
    "os.splice(pipe, 1, 100)",
    "libc.tee(pipe, 1, 100, 0)",
    "libc.vmsplice(os.open('jobs', os.O_RDONLY), vector, 1, 0)",
]
VECTOR = "room = ctypes.create_string_buffer(100)\nvector = (ctypes.c_size_t * 2)(ctypes.addressof(room), 100)\n"

for code in [
    CAT.format("jobs"),
    *(f"pipe = {call}\n{step}\nos.write(1, os.read(pipe, 100))\nsignal.pause()" for call in OPENS for step in NEXT_STEPS),
    *(f"{HOLD}{VECTOR}while True: {call}" for call in READS),
]:
    with pool("threads", 1, "jobs", "--read-only", "--log", "done") as pid, stray(code) as process:
        herd(pid, "--pipe", "jobs", "--trials", 10, code=2, has=[
            f"^herd: process {process.pid} also waits on jobs, and could get the jobs. Name it too",
        ])
        process.kill()
        assert process.stdout.read() == b"" and os.path.getsize("done") == 0, code

# It's waiting for another pipe.
os.mkfifo("other")
with pool("threads", 1, "jobs", "--read-only") as pid, stray(CAT.format("other")) as process:
    herd(pid, "--pipe", "jobs", "--trials", 20, code=0)
    assert process.poll() is None
