#!/usr/bin/env python3
"""Measures real pools that close a connection without reading the job."""
import os

from harness import herd, pool

port = int(os.environ["PORT"])

# This is too large for a socket's buffers, so the service is sure to close before it's all sent.
with open("large.job", "wb") as job:
    job.write(bytes(8_000_000))

for manner in ["at-once", "answered", "part-read", "deaf"]:
    path = f"{manner}.sock"
    for option, where, name in [("--unix", path, "socket"), ("--port", port, "listener on port")]:
        with pool("epoll", 8, where, "--hang-up", manner) as pid:
            for job in [(), ("--job-file", "large.job")]:
                herd(pid, option, where, *job, "--trials", 20, "--window", "30ms", code=1,
                     has=[f"Cause: the {name} {where} "])

    # Such a service is still told from another that has taken its path over.
    with pool("epoll", 2, os.path.abspath(f"old-{path}")) as pid:
        with pool("epoll", 2, os.path.abspath(f"new-{path}"), "--hang-up", manner):
            os.rename(f"new-{path}", f"old-{path}")
            herd(pid, "--unix", f"old-{path}", code=2, has=["a listener that isn't the service's"])
    port += 1

# Its path is enough to confirm a listener, though the process that made it isn't named.
with pool("epoll", 8, os.path.abspath("whole.sock"), "--hang-up", "at-once") as pid:
    with open(f"/proc/{pid}/task/{pid}/children") as children:
        herd(*children.read().split(), "--unix", "whole.sock", "--trials", 20, code=1)

    # A relative path isn't, so this stranger could be the service.
    with pool("epoll", 2, "relative.sock", "--hang-up", "at-once"):
        os.rename("relative.sock", "whole.sock")
        herd(pid, "--unix", "whole.sock", code=2, has=["closed the connection too soon to tell"])
