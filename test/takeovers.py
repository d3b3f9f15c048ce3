#!/usr/bin/env python3
"""Changes who listens while a run is under way."""
import os
import socket
import time
from concurrent.futures import ThreadPoolExecutor

from harness import herd, pool, rival

port = int(os.environ["PORT"])

with ThreadPoolExecutor(1) as executor:
    # Another copy joins the port. It can only get a job that was already about to be sent.
    with pool("epoll", 2, port) as pid:
        run = executor.submit(herd, pid, "--port", port, "--trials", 200, code=2,
                              has=["isn't the only listener"])
        time.sleep(2)
        with rival(("127.0.0.1", port)) as jobs:
            run.result()
    assert len(jobs) <= 1, jobs

    # Another copy takes the path over.
    with pool("epoll", 2, os.path.abspath("taken.sock")) as pid, rival("taker") as jobs:
        run = executor.submit(herd, pid, "--unix", "taken.sock", "--trials", 200, code=2,
                              has=["leads to a listener that isn't the service's"])
        time.sleep(2)
        os.rename("taker", "taken.sock")
        run.result()
    assert len(jobs) <= 1, jobs

try:
    socket.create_server(("::1", 0), family=socket.AF_INET6).close()
except OSError:
    print("The rest needs IPv6 on loopback.")
    raise SystemExit

# A new listener of the service's own doesn't stop the run.
with pool("epoll", 4, port + 1, "--add-listener", 2) as pid:
    herd(pid, "--port", port + 1, code=1, has=[f"Cause: the listener on port {port + 1} "])

# Nor does it matter that it only listens on IPv6.
with pool("epoll", 4, port + 2, "--host", "::1") as pid:
    herd(pid, "--port", port + 2, code=1, has=[f"Cause: the listener on port {port + 2} "])
