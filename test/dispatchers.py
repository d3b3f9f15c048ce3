#!/usr/bin/env python3
"""Measures real pools whose dispatcher sleeps in the same way as its workers."""
import os

from harness import herd, pool

port = int(os.environ["PORT"])

# Each job goes to one worker.
for waits in ["--epoll-dispatcher", "--read-bells"]:
    with pool("bells", 8, port, waits) as pid:
        herd(pid, "--port", port, code=0, has=[r"Each job wakes about (1\.9|2\.[01]) of 10 threads"])

# Each job wakes them all, and the dispatcher isn't one of the group.
with pool("relay", 8, port, "--epoll-dispatcher") as pid:
    herd(pid, "--port", port, code=1, lacks=["Group 2"],
         has=[r"Group 1: .* of 8 threads", r"Cause: eventfd \d+ \(.*, 8 watchers\)"])

with pool("bells", 8, port, "--epoll-dispatcher", "--ring-all", 1) as pid:
    herd(pid, "--port", port, code=1, lacks=["Group 2", "Cause:", "Suspect:"],
         has=[r"Group 1: .* of 8 threads", r"\(now\) 8 +7\.0 "])
