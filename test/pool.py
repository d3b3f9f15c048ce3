"""A small service to measure: python3 test/pool.py STYLE WORKERS WHERE [options]

WHERE is a loopback port, a path that ends in .sock for a Unix socket, or a path for a named pipe.
It prints "ready", and exits with all of its workers when it's killed or its --lifetime is over.
"""
import argparse
import contextlib
import ctypes
import itertools
import os
import random
import select
import signal
import socket
import threading
import time

STYLES = {
    "epoll": "processes that each register the entry with an epoll instance",
    "exclusive": "the same, with EPOLLEXCLUSIVE",
    "blocking": "processes that block on the entry",
    "select": "processes that wait in select",
    "threads": "threads that each register the entry with an epoll instance",
    "relay": "a dispatcher that tells threads of each job through one eventfd",
    "notify": "a dispatcher that notifies every thread of a condition",
    "notify-one": "a dispatcher that notifies one thread of a condition",
    "lock": "threads that take turns to hold a lock and block on the entry",
    "lock-all": "the same, but releasing the lock wakes every thread that waits for it",
    "bells": "a dispatcher that tells threads in turn, each through an eventfd of its own",
}

# What's done with a connection before it's closed.
HANG_UPS = {
    "at-once": lambda connection: None,
    "answered": lambda connection: connection.sendall(b"done\n"),
    "part-read": lambda connection: connection.recv(1),
    "deaf": lambda connection: (connection.shutdown(socket.SHUT_RD), time.sleep(0.002)),
}

parser = argparse.ArgumentParser(description=__doc__)
parser.add_argument("style", choices=STYLES)
parser.add_argument("workers", type=int)
parser.add_argument("where")
parser.add_argument("--tick", type=float, help="wake every worker together, this often")
parser.add_argument("--random-timeout", type=float, help="or time out each wait, with this mean")
parser.add_argument("--timeout", type=float, help="or time out each wait after just this long")
parser.add_argument("--untimed", type=int, default=0, help="this many worker processes have no timer")
parser.add_argument("--chore", type=float, default=0, help="how long each timeout computes")
parser.add_argument("--spin", type=float, default=0, help="how long each job computes")
parser.add_argument("--work", type=float, default=0, help="how long every other job sleeps")
parser.add_argument("--max-jobs", type=int, help="replace a relay's worker after this many jobs")
parser.add_argument("--epoll-dispatcher", action="store_true", help="it blocks on the entry otherwise")
parser.add_argument("--fork", action="store_true", help="make a relay's workers processes")
parser.add_argument("--edge", action="store_true", help="every worker of a relay sees each job, however late")
parser.add_argument("--read-bells", action="store_true", help="block on a bell, with no epoll")
parser.add_argument("--watch-stop", action="store_true", help="bells and dispatcher share a stop pipe")
parser.add_argument("--ring-all", type=int, help="ring every bell for one job in this many")
parser.add_argument("--ring-first", type=int, help="ring this many bells for every job")
parser.add_argument("--exclusive", action="store_true", help="threads register with EPOLLEXCLUSIVE")
parser.add_argument("--helpers", type=int, default=0, help="threads that one eventfd tells of each job")
parser.add_argument("--cold", type=int, help="or of only this many jobs, the first")
parser.add_argument("--log", help="add a byte to this file for each job")
parser.add_argument("--exit-after", type=int, help="a pool of threads exits after this many jobs")
parser.add_argument("--on-demand", type=int, default=0, help="each of this many jobs adds a thread")
parser.add_argument("--mute", action="store_true", help="never reply on a socket")
parser.add_argument("--hang-up", choices=HANG_UPS, help="close without reading the whole job")
parser.add_argument("--read-only", action="store_true", help="open a pipe only to read, and end with its input")
parser.add_argument("--host", default="127.0.0.1", help="or ::1, for IPv6")
parser.add_argument("--add-listener", type=float, help="listen on a second socket after this long")
parser.add_argument("--load", type=float, default=0, help="how long each worker sleeps before it serves")
parser.add_argument("--load-busily", action="store_true", help="it computes for that time instead")
parser.add_argument("--lifetime", type=float, default=120)
options = parser.parse_args()
jobs_done = 0
log = os.open(options.log, os.O_WRONLY | os.O_CREAT | os.O_APPEND) if options.log else None
processes_started = 0  # In a worker process, this is its own number, from 0.


class NoisyLock:
    def __init__(self):
        self.condition, self.is_held = threading.Condition(), False

    def acquire(self):
        with self.condition:
            self.condition.wait_for(lambda: not self.is_held)
            self.is_held = True

    def release(self):
        with self.condition:
            self.is_held = False
            self.condition.notify_all()


def work():
    global jobs_done
    jobs_done += 1
    if options.log:
        os.write(log, b".")
    end = time.monotonic() + options.spin
    while time.monotonic() < end:
        pass
    if options.work and jobs_done % 2 == 0:
        time.sleep(options.work)


def open_listener(family, address):
    listener = socket.create_server(address, family=family, reuse_port=family != socket.AF_UNIX)

    def answer_job(on_accept=lambda: None):
        with listener.accept()[0] as connection, contextlib.suppress(ConnectionError):
            on_accept()
            if options.hang_up:
                return HANG_UPS[options.hang_up](connection)
            while connection.recv(4096):
                work()
                if not options.mute:
                    connection.sendall(b"done\n")

    return listener.fileno(), answer_job


def open_entry():
    """Returns the entry's descriptor, and a function that takes one job from it."""
    if options.where.isdigit():
        family = socket.AF_INET6 if ":" in options.host else socket.AF_INET
        return open_listener(family, (options.host, int(options.where)))
    if options.where.endswith(".sock"):
        return open_listener(socket.AF_UNIX, options.where)

    with contextlib.suppress(FileExistsError):
        os.mkfifo(options.where)
    pipe = os.open(options.where, os.O_RDONLY | os.O_NONBLOCK if options.read_only else os.O_RDWR)

    def read_job():
        if not os.read(pipe, 4096):
            os._exit(0)
        work()

    return pipe, read_job


def until_tick():
    if processes_started < options.untimed:
        return None
    if options.random_timeout:
        return random.expovariate(1 / options.random_timeout)
    return options.tick - time.monotonic() % options.tick if options.tick else options.timeout


def do_chore():
    end = time.thread_time() + options.chore
    while time.thread_time() < end:
        pass


def load():
    end = time.monotonic() + options.load
    while time.monotonic() < end:
        if not options.load_busily:
            time.sleep(options.load)


def serve(wait, take, max_jobs=None):
    taken = 0
    while taken != max_jobs:
        if wait():
            try:
                take()
                taken += 1
            except BlockingIOError:
                pass
        elif options.chore:
            do_chore()


def epoll_on(*registrations):
    instance = select.epoll()
    for descriptor, flags in registrations:
        instance.register(descriptor, select.EPOLLIN | flags)
    return lambda: instance.poll(until_tick())


def start_process(body):
    global processes_started
    if os.fork() == 0:
        set_up_process()
        body()
    processes_started += 1


def start_thread(body):
    threading.Thread(target=body, daemon=True).start()


def set_up_process():
    libc = ctypes.CDLL(None)
    libc.prctl(1, signal.SIGKILL)  # PR_SET_PDEATHSIG
    libc.prctl(0x59616D61, ctypes.c_long(-1))  # PR_SET_PTRACER_ANY, so herd needn't be root


def start_dispatcher(take, tell_workers):
    wait = epoll_on((entry, 0), *stops) if options.epoll_dispatcher else lambda: True
    start_thread(lambda: serve(wait, lambda: (take(), tell_workers())))


set_up_process()
entry, take_job = open_entry()
stop_pipe, _ = os.pipe()  # Shared by every worker, and never written.
stops = [(stop_pipe, 0)] if options.watch_stop else []

if options.helpers:
    helpers_bell = os.eventfd(0, os.EFD_NONBLOCK)
    for _ in range(options.helpers):
        start_thread(lambda: serve(epoll_on((helpers_bell, 0)), lambda: os.eventfd_read(helpers_bell)))

    def take_job(take=take_job):
        take()
        if options.cold is None or jobs_done <= options.cold:
            os.eventfd_write(helpers_bell, 1)

if options.on_demand:
    def take_job(take=take_job):
        take()
        if jobs_done <= options.on_demand:
            start_thread(lambda: serve(make_wait(), take_job))

if options.exit_after:
    def take_job(take=take_job):
        take()
        if jobs_done >= options.exit_after:
            os._exit(0)

if options.style == "relay":
    bell = os.eventfd(0, os.EFD_NONBLOCK)

    def answer_bell():
        if options.edge:
            serve(epoll_on((bell, select.EPOLLET)), lambda: None)
        serve(epoll_on((bell, 0)), lambda: os.eventfd_read(bell), options.max_jobs)
        start_thread(answer_bell)

    for _ in range(options.workers):
        (start_process if options.fork else start_thread)(answer_bell)
    start_dispatcher(take_job, lambda: os.eventfd_write(bell, 1))
elif options.style == "bells":
    bells = [os.eventfd(0) for _ in range(options.workers)]
    jobs = itertools.count(1)

    def ring():
        job = next(jobs)
        is_for_all = options.ring_first or options.ring_all and job % options.ring_all == 0
        for bell in bells[:options.ring_first] if is_for_all else [bells[job % len(bells)]]:
            os.eventfd_write(bell, 1)

    def answer_own(bell):
        wait = (lambda: True) if options.read_bells else epoll_on((bell, 0), *stops)
        serve(wait, lambda: os.eventfd_read(bell))

    start_dispatcher(take_job, ring)
    for bell in bells:
        start_thread(lambda own=bell: answer_own(own))
elif options.style in ("notify", "notify-one"):
    condition = threading.Condition()

    def with_condition(method):
        with condition:
            method()

    notify = condition.notify_all if options.style == "notify" else condition.notify
    start_dispatcher(take_job, lambda: with_condition(notify))
    for _ in range(options.workers):
        start_thread(lambda: serve(lambda: with_condition(lambda: condition.wait(until_tick())), None))
elif options.style in ("lock", "lock-all"):
    lock = threading.Lock() if options.style == "lock" else NoisyLock()
    for _ in range(options.workers):
        start_thread(lambda: serve(lambda: lock.acquire() or True, lambda: take_job(lock.release)))
    start_thread(threading.Event().wait)  # It sleeps on a futex too, but is no worker.
else:
    os.set_blocking(entry, options.style == "blocking")
    make_wait = {
        "epoll": lambda: epoll_on((entry, 0), (stop_pipe, 0)),
        "threads": lambda: epoll_on((entry, select.EPOLLEXCLUSIVE if options.exclusive else 0)),
        "exclusive": lambda: epoll_on((entry, select.EPOLLEXCLUSIVE), (stop_pipe, 0)),
        "blocking": lambda: lambda: True,
        "select": lambda: lambda: select.select([entry], [], [], until_tick())[0],
    }[options.style]
    start_worker = start_thread if options.style == "threads" else start_process
    for _ in range(options.workers):
        start_worker(lambda: (load(), serve(make_wait(), take_job)))

print("ready", flush=True)
if options.add_listener:
    time.sleep(options.add_listener)
    # It's only on IPv6, so jobs still go to the first.
    second = socket.create_server(("::1", int(options.where)), family=socket.AF_INET6)
time.sleep(options.lifetime)
