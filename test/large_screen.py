#!/usr/bin/env python3
"""Presses keys in a plan of 50,000 tasks, and checks that its links don't slow them down much."""
import fcntl
import json
import os
import pty
import resource
import struct
import subprocess
import termios

COUNT = 50_000
# Work that grows with the square of COUNT takes far more times as long than this.
MAX_SLOWDOWN = 20
KEYS = b"+-" * 5


def cpu_seconds():
    usage = resource.getrusage(resource.RUSAGE_CHILDREN)
    return usage.ru_utime + usage.ru_stime


def time_keys(predecessors):
    """Returns the processor time of a session. Task 1 is selected as it opens."""
    tasks = [
        {"id": n, "name": "Job", "days": 1, "after": [{"task": other} for other in predecessors(n)]}
        for n in range(1, COUNT + 1)
    ]
    with open("screen.json", "w") as file:
        json.dump({"start": "2027-01-04", "tasks": tasks}, file)

    terminal, its_end = pty.openpty()
    fcntl.ioctl(its_end, termios.TIOCSWINSZ, struct.pack("HHHH", 24, 80, 0, 0))
    before = cpu_seconds()
    program = subprocess.Popen([os.environ["PROGRAM"], "screen.json"], stdin=its_end, stdout=its_end)
    os.close(its_end)
    output = b""
    while b"quit" not in output:
        output += os.read(terminal, 65536)

    os.write(terminal, KEYS + b"q")
    try:
        while os.read(terminal, 65536):
            pass
    except OSError:  # This is how Linux says that the program has closed its end.
        pass

    os.close(terminal)
    assert program.wait() == 0
    return cpu_seconds() - before


unlinked = time_keys(lambda n: [])
seconds = time_keys(lambda n: range(2, COUNT + 1) if n == 1 else [])
assert seconds < unlinked * MAX_SLOWDOWN, f"{seconds:.1f} s, against {unlinked:.1f} s with no links"
