#!/usr/bin/env python3
"""Measures real pools whose dispatcher watches the same stop pipe as its workers."""
import os

from harness import herd, pool

port = int(os.environ["PORT"])
STOP_PIPE = r"the pipe or socket with inode \d+ \(.*, 9 watchers\)"

with pool("bells", 8, port, "--epoll-dispatcher", "--watch-stop") as pid:
    herd(pid, "--port", port, code=0,
         has=[r"Each job wakes about (1\.9|2\.[01]) of 10 threads", f"not blamed:\n  {STOP_PIPE}"])

with pool("bells", 8, port, "--epoll-dispatcher", "--watch-stop", "--ring-all", 1) as pid:
    herd(pid, "--port", port, code=1, lacks=["Group 2", "Cause:"],
         has=[r"Group 1: .* of 8 threads", r"\(now\) 8 +7\.0 ", f"Suspect: {STOP_PIPE}"])
