#!/usr/bin/env python3
"""Starts a herd that's slow to start and ignores SIGTERM, and interrupts it."""
import os
import shlex
import signal
import sys
import time

from harness import summary_rows, sweep

port = int(os.environ["PORT"])
script = os.path.join(os.path.dirname(os.path.abspath(__file__)), "stubborn.py")
command = f"{shlex.join([sys.executable, script])} {{workers}} {port}"

output, errors = sweep(command, [2, 8], "--port", port, "--trials", 20, code=1)
assert summary_rows(output)[0] == {2: "1.0", 8: "7.0"} and "started" not in output, output
assert errors.count("started worker") == 2 + 8, errors
assert errors.count("ignored SIGTERM") == 2 + 8 + 2 * 2, errors  # With each size's parent and orphan.


def interrupt_second_size(process):
    # It prints each report whole, so this doesn't take any of a later one.
    first_report = os.read(process.stdout.fileno(), 65536)
    assert first_report.startswith(b"With 2 workers:\n") and b"(now) 2" in first_report, first_report
    time.sleep(5 + 1.6 + 1 + 2)  # The stop, the next start, the steady second and some trials.
    for _ in range(2):
        process.send_signal(signal.SIGINT)
        time.sleep(0.5)


output, errors = sweep(command, [2, 8], "--port", port, code=2, meanwhile=interrupt_second_size)
assert output == "" and errors.endswith("herd: with 8 workers: interrupted by a signal\n"), output + errors
assert errors.count("ignored SIGTERM") == 2 + 8 + 2 * 2, errors
