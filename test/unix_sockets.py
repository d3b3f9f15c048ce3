#!/usr/bin/env python3
"""Measures real pools that listen on a Unix socket."""
import os

from harness import herd, pool, rival

with pool("epoll", 8, "herd.sock") as pid:
    herd(pid, "--unix", "herd.sock", code=1, has=[
        r"Group 1: each job wakes (7\.\d|8\.0) of 8 threads",
        "Cause: the socket herd.sock ",
    ])

    # Another copy's socket has the same name, in another folder.
    os.mkdir("live")
    with pool("epoll", 2, os.path.abspath("live/herd.sock")):
        herd(pid, "--unix", "live/herd.sock", code=2, has=["isn't the only listener"])

# Another copy has taken the path over, but the kernel still lists it as the service's alone.
os.symlink(".", "link")
for name, spelling in [("a.sock", "a.sock"), ("b.sock", os.path.abspath("link/b.sock")), ("c.sock", "new")]:
    with pool("epoll", 2, os.path.abspath(name)) as pid:
        os.unlink(name)
        with rival(spelling) as jobs:
            os.rename(spelling, name)
            herd(pid, "--unix", name, code=2, has=["leads to a listener that isn't the service's"])
        assert not jobs

# A namesake elsewhere is no reason to refuse.
os.mkdir("copy")
with pool("epoll", 2, os.path.abspath("copy/d.sock")) as pid, rival("d.sock") as jobs:
    herd(pid, "--unix", "copy/d.sock", "--trials", 20, code=1)
assert not jobs

with pool("blocking", 4, "mute.sock", "--mute") as pid:
    herd(pid, "--unix", "mute.sock", "--no-reply", code=0, has=["No group"])
    herd(pid, "--unix", "mute.sock", "--patience", "1s", code=2, has=["try --no-reply"])

with pool("blocking", 1, "slow.sock", "--work", 0.3) as pid:
    herd(pid, "--unix", "slow.sock", "--trials", 10, code=3,
         has=[r"Discarded ([5-9]|10) because the service was still busy"], lacks=["someone else"])
