#!/usr/bin/env python3
"""Presses keys in a plan of 50,000 tasks, and checks that its links don't slow them down much."""
import fcntl
import json
import math
import os
import pty
import resource
import signal
import struct
import subprocess
import termios

COUNT = 50_000
# Work that grows with the square of COUNT takes far more times as long than this.
MAX_SLOWDOWN = 20
TASK_FIELDS = ["task", "days", "after", "deadline", "not_before"]
PROGRESS_FIELDS = ["started", "ended", "days_left"]


def fill_in(fields, **values):
    """Returns the keys that type over these fields of a form that has just opened, and save it."""
    typed = ["\x15" + values[field] if field in values else "" for field in fields]
    return ("\t".join(typed).rstrip("\t") + "\r").encode()


# These make edits of each kind, open and close each page and dialog, and export over a file.
KEYS = b"b+-urJKdu" b"gqlq?q!q" b"e\rs\rha2027-01-05\rdq" b"x\x15screen.txt\ry"
KEYS += b"a" + fill_in(TASK_FIELDS, task="New", days="1")
# These hold the first task until a date, and show its chain.
KEYS += b"\x1b[He" + fill_in(TASK_FIELDS, not_before="2030-01-01") + b"!q"
# These start it ahead of all that it follows, change its first estimate, and undo all that.
KEYS += b"t\x152027-01-04\r" b"p" + fill_in(PROGRESS_FIELDS, started="2027-01-04", days_left="1")
KEYS += b"e" + fill_in(TASK_FIELDS, days="5") + b"uuu"
# These set a status date, catch up to a day in the long chain and to its end, and open the first
# task's progress and its chain.
KEYS += b"t\x152027-01-01\r" b"T\x152100-01-01\r" b"T\x152300-01-01\r" b"\x1b[Hp\r!q"

# Each gives the tasks that task n follows.
SHAPES = {
    "one follows all": lambda n: range(2, COUNT + 1) if n == 1 else [],
    "all follow one": lambda n: [] if n == 1 else [1],
    "one long chain": lambda n: [n + 1] if n < COUNT else [],
}


def cpu_seconds():
    usage = resource.getrusage(resource.RUSAGE_CHILDREN)
    return usage.ru_utime + usage.ru_stime


def time_keys(name, predecessors, limit):
    """Returns the processor time of a session, which is ended at `limit` seconds of it."""
    tasks = [
        {"id": n, "name": "Job", "days": 1, "after": [{"task": other} for other in predecessors(n)]}
        for n in range(1, COUNT + 1)
    ]
    # Task 1 is selected as the plan opens, and has a chain to show.
    tasks[0]["deadline"] = "2027-01-01"
    with open("screen.json", "w") as file:
        json.dump({"start": "2027-01-04", "tasks": tasks}, file)
    with open("screen.txt", "w") as file:
        file.write("PROJECT DATES AND SLACK\nAn earlier export, which takes a y to replace\n")

    terminal, its_end = pty.openpty()
    fcntl.ioctl(its_end, termios.TIOCSWINSZ, struct.pack("HHHH", 24, 80, 0, 0))
    before = cpu_seconds()
    program = subprocess.Popen(
        [os.environ["PROGRAM"], "screen.json"],
        stdin=its_end,
        stdout=its_end,
        preexec_fn=lambda: resource.setrlimit(resource.RLIMIT_CPU, (limit, limit)),
    )
    os.close(its_end)
    output = b""
    while b"quit" not in output:
        output += os.read(terminal, 65536)

    os.write(terminal, KEYS + b"q")
    try:
        while os.read(terminal, 65536):
            pass
    except OSError:  # This is how Linux says that the program has closed its end.
        pass

    os.close(terminal)
    assert program.wait() == 0, f"{name}: it failed, or took over {limit} s"
    with open("screen.json") as file:
        saved = json.load(file)["tasks"]
        assert saved[-1]["name"] == "New", f"{name}: a key went astray"
        assert saved[0]["not_before"] == "2030-01-01", f"{name}: its first task wasn't held"
        assert all("done" in task["progress"] for task in saved), f"{name}: it didn't catch up"
    with open("screen.txt") as file:
        assert "Finish" in file.read(200), f"{name}: it wasn't exported"

    return cpu_seconds() - before


signal.alarm(300)  # A key that went astray could leave the program waiting for ever.
unlinked = time_keys("no links", lambda n: [], limit=60)
for name, predecessors in SHAPES.items():
    time_keys(name, predecessors, limit=math.ceil(unlinked * MAX_SLOWDOWN))
