#!/usr/bin/env python3
"""Has processes that weren't named wait for the service's jobs."""
import contextlib
import os
import subprocess
import sys
import time

from harness import herd, is_asleep, pool

SET_UP = """
import ctypes, os, signal
signal.alarm(60)
ctypes.CDLL(None).prctl(0x59616D61, ctypes.c_long(-1))  # PR_SET_PTRACER_ANY
"""


@contextlib.contextmanager
def holder(path, flags, body):
    """Runs a process that opens a pipe, and then runs `body`."""
    code = f"{SET_UP}\npipe = os.open({path!r}, {flags})\nos.write(1, b'ready\\n')\n{body}"
    with subprocess.Popen([sys.executable, "-c", code], stdout=subprocess.PIPE) as process:
        try:
            assert process.stdout.readline() == b"ready\n"
            while not is_asleep(process.pid):
                time.sleep(0.05)
            yield process
        finally:
            process.kill()


# A live copy reads the same pipe as the test copy.
with pool("blocking", 1, "shared") as pid:
    with holder("shared", os.O_RDWR, "while True: os.write(1, os.read(pipe, 100))") as live:
        herd(pid, "--pipe", "shared", code=2, has=[f"process {live.pid} also waits on"])
        live.kill()
        assert live.stdout.read() == b""

# The service only writes to the pipe, so every job would go to its reader.
os.mkfifo("log")
reader = os.open("log", os.O_RDONLY | os.O_NONBLOCK)
with holder("log", os.O_WRONLY, "signal.pause()") as writer:
    herd(writer.pid, "--pipe", "log", code=2, has=["doesn't have log open for reading"])
assert os.read(reader, 1) == b""

# One worker isn't named, so it would get jobs, and wake unseen.
port = int(os.environ["PORT"])
for style in ["epoll", "exclusive", "blocking"]:
    for option, where in [("--pipe", style), ("--unix", f"{style}.sock"), ("--port", port)]:
        with pool(style, 3, where) as pid, open(f"/proc/{pid}/task/{pid}/children") as children:
            workers = children.read().split()
            herd(*workers[1:], option, where, code=2, has=[f"process {workers[0]} also waits on"])

            # Their parent holds the entry too, but doesn't wait on it.
            herd(*workers, option, where, "--trials", 10, "--window", "10ms", code={0, 1, 3})
        port += 1
