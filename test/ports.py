#!/usr/bin/env python3
"""Measures real pools that listen on a loopback port."""
import os
import socket

from harness import herd, pool, stranger

port = int(os.environ["PORT"])


def send_job():
    with socket.create_connection(("127.0.0.1", port)) as connection:
        connection.sendall(b"job\n")
        connection.recv(100)


with pool("epoll", 8, port) as pid:
    herd(pid, "--port", port, code=1, has=[
        r"Group 1: each job wakes (7\.\d|8\.0) of 8 threads",
        f"Cause: the listener on port {port} ",
    ], lacks=["someone else"])

    with stranger(send_job):
        herd(pid, "--port", port, "--trials", 10, code=3, has=["because someone else sent a job"])

    herd(pid, "--port", port + 1, code=2, has=["isn't the only listener"])

    # A second copy shares the port, and could get the jobs.
    with pool("epoll", 2, port):
        herd(pid, "--port", port, code=2, has=["isn't the only listener"])

with pool("exclusive", 8, port) as pid:
    herd(pid, "--port", port, code=0, has=["No group", "weren't seen to wake together"])
