"""A herd that's hard to stop: python3 test/stubborn.py WORKERS PORT

It starts a process every 200 ms, each in a session of its own, and leaves one orphan. They all log
SIGTERM, and otherwise ignore it. They end by themselves after a minute.
"""
import contextlib
import ctypes
import os
import select
import signal
import socket
import sys
import time


def set_up_process():
    signal.alarm(60)
    ctypes.CDLL(None).prctl(0x59616D61, ctypes.c_long(-1))  # PR_SET_PTRACER_ANY


def fork():
    """Returns True in the child."""
    if os.fork():
        return False
    os.setsid()
    set_up_process()
    return True


def serve():
    instance = select.epoll()
    instance.register(listener, select.EPOLLIN)
    while instance.poll():
        with contextlib.suppress(OSError), listener.accept()[0] as connection:
            while connection.recv(4096):
                connection.sendall(b"done\n")


workers, port = map(int, sys.argv[1:])
set_up_process()
signal.signal(signal.SIGTERM, lambda *_: os.write(1, b"ignored SIGTERM\n"))
assert sys.stdin.read() == ""
if fork():
    if fork():
        time.sleep(60)
    os._exit(0)

listener = socket.create_server(("127.0.0.1", port))
listener.setblocking(False)
for number in range(workers):
    time.sleep(0.2)
    print(f"started worker {number + 1} of {workers}", flush=True)
    if fork():
        serve()
time.sleep(60)
