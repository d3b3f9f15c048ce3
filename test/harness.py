"""Starts test/pool.py, and runs the built program, $PROGRAM, against it."""
import contextlib
import os
import re
import shlex
import socket
import subprocess
import sys
import tempfile
import threading
import time
import uuid
from concurrent.futures import ThreadPoolExecutor


def is_asleep(process):
    """Whether all of a process's threads and children are asleep."""
    for thread in os.listdir(f"/proc/{process}/task"):
        with open(f"/proc/{process}/task/{thread}/stat") as stat:
            if stat.read().rpartition(")")[2].split()[0] != "S":
                return False
    with open(f"/proc/{process}/task/{process}/children") as children:
        return all(is_asleep(child) for child in children.read().split())


@contextlib.contextmanager
def pool(*arguments):
    script = os.path.join(os.path.dirname(__file__), "pool.py")
    process = subprocess.Popen([sys.executable, script, *map(str, arguments)], stdout=subprocess.PIPE)
    try:
        assert process.stdout.readline() == b"ready\n"
        while not is_asleep(process.pid):
            time.sleep(0.05)
        yield process.pid
    finally:
        process.kill()
        process.wait()


@contextlib.contextmanager
def copies(port, *pools):
    """Runs pools of threads that each have a listener on one port. Yields their processes."""
    with contextlib.ExitStack() as stack:
        yield [stack.enter_context(pool("threads", workers, port, *rest)) for workers, *rest in pools]


@contextlib.contextmanager
def stranger(send_job):
    """Sends a job of its own every 10 ms."""
    is_done = threading.Event()

    def keep_sending():
        while not is_done.wait(0.01):
            send_job()

    thread = threading.Thread(target=keep_sending)
    thread.start()
    try:
        yield
    finally:
        is_done.set()
        thread.join()


@contextlib.contextmanager
def rival(address):
    """Answers at a path or a (host, port), as a live copy would. Yields the jobs that it got."""
    family = socket.AF_UNIX if isinstance(address, str) else socket.AF_INET
    listener = socket.create_server(address, family=family, reuse_port=family != socket.AF_UNIX)
    jobs = []

    def serve():
        with contextlib.suppress(OSError):
            while True:
                with listener.accept()[0] as connection:
                    if job := connection.recv(100):
                        jobs.append(job)

    thread = threading.Thread(target=serve)
    thread.start()
    try:
        yield jobs
    finally:
        listener.shutdown(socket.SHUT_RDWR)
        thread.join()
        listener.close()


def herd(*arguments, code, has=(), lacks=()):
    """Checks the exit code, or a set of them, and the patterns. Returns all that was printed."""
    command = [os.environ["PROGRAM"], *map(str, arguments)]
    run = subprocess.run(command, capture_output=True, text=True, timeout=100)
    output = run.stdout + run.stderr
    codes = code if isinstance(code, set) else {code}
    assert run.returncode in codes, f"{arguments}: exit code {run.returncode}\n{output}"
    for pattern in has:
        assert re.search(pattern, output), f"{arguments}: expected {pattern}\n{output}"
    for pattern in lacks:
        assert not re.search(pattern, output), f"{arguments}: didn't expect {pattern}\n{output}"
    return output


@contextlib.contextmanager
def adds_under(seconds, style, option, where):
    """Times the block against a plain run on a herd of eight, which goes beside it to share the load."""
    def plain_run(pid):
        herd(pid, option, where, code=1)
        return time.monotonic()

    with pool(style, 8, where) as pid, ThreadPoolExecutor(1) as executor:
        plain_end = executor.submit(plain_run, pid)
        yield
        end = time.monotonic()
        added = end - plain_end.result()
    assert added < seconds, f"{option}: took {added:.1f} s longer than a plain run"


def cpu_figure(output):
    """Returns the first group's CPU us/job at today's size, or None if there's no figure."""
    figure = re.search(r"\(now\) \d+ +[\d.]+ *([\d.]*)", output)[1]
    return float(figure) if figure else None


def group_totals(output):
    """Returns how many threads a report's groups have, and their needless wakeups."""
    rows = re.findall(r"\(now\) (\d+) +([\d.]+)", output)
    return sum(int(size) for size, _ in rows), sum(float(wakeups) for _, wakeups in rows)


def is_close(figure, quiet):
    return figure is not None and quiet / 2 <= figure <= 2 * quiet


def pool_command(style, *arguments, workers="{workers}"):
    """Returns a command for --start that runs test/pool.py."""
    script = os.path.join(os.path.dirname(os.path.abspath(__file__)), "pool.py")
    start = shlex.join([sys.executable, script, style])
    return f"{start} {workers} {shlex.join(map(str, arguments))}"


def copies_command(copies, workers, port):
    """Returns a command for --start that runs herds on one port. Both numbers are shell arithmetic."""
    each = pool_command("threads", port, workers=f"$(({workers}))")
    return f"for _ in $(seq $(({copies}))); do {each} & done; wait"


def is_about(figure, expected):
    return round(abs(float(figure) - expected), 1) <= 0.2


def processes_marked(mark):
    found = []
    for process in filter(str.isdigit, os.listdir("/proc")):
        with contextlib.suppress(OSError), open(f"/proc/{process}/environ", "rb") as variables:
            if mark.encode() in variables.read():
                found.append(process)
    return found


def sweep(command, sizes, *arguments, code, meanwhile=lambda process: None):
    """Runs herd at several sizes, and checks that it leaves nothing running. Returns its output and errors."""
    mark = uuid.uuid4().hex
    line = [os.environ["PROGRAM"], "--start", command, *(f"--workers={size}" for size in sizes)]
    # Errors go to a file, since a pipe would stay open until the last of the service had gone.
    with tempfile.TemporaryFile("w+") as log:
        with subprocess.Popen([*line, *map(str, arguments)], env={**os.environ, "HERD_RUN": mark},
                              stdout=subprocess.PIPE, stderr=log, text=True) as process:
            try:
                meanwhile(process)
                output = process.communicate(timeout=200)[0]
            finally:
                process.kill()
        assert not processes_marked(mark), f"{command}: processes were left"
        log.seek(0)
        errors = log.read()
    codes = code if isinstance(code, set) else {code}
    assert process.returncode in codes, f"{command}: exit code {process.returncode}\n{output}{errors}"
    return output, errors


def summary_rows(output):
    """Returns the needless wakeups for each measured size, and for each projected one."""
    summary = output[output.rindex("workers  needless/job"):]
    rows = re.findall(r"^ *(\(proj\.\) )?(\d+) +([\d.]+|inconclusive)", summary, re.MULTILINE)
    return tuple({int(size): wakeups for mark, size, wakeups in rows if bool(mark) == is_projected}
                 for is_projected in (False, True))
