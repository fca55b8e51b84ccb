#!/usr/bin/env python3
"""Prints a chain of 50,000 tasks that spans centuries, and checks every date by walking the days.

Then it does so again, with the first half done and the next task under way. Last, it swaps every
wait for a Not before date that should give the same dates.
"""
import datetime
import json
import os
import subprocess

COUNT = 50_000
DAY = datetime.timedelta(days=1)
start = datetime.date(2027, 1, 4)
holidays = {start + DAY * offset for offset in range(3, 200_000, 17)}


def first_working(date):
    while date.weekday() > 4 or date in holidays:
        date += DAY
    return date


tasks, expected, ready = [], {}, start
for number in range(1, COUNT + 1):
    days, wait = number % 3 + 1, number % 4
    after = [{"task": number - 1, "wait": wait}] if number > 1 else []
    begin = end = first_working(ready + DAY * wait if after else ready)
    for _ in range(days - 1):
        end = first_working(end + DAY)
    tasks.append({"id": number, "name": "Job", "days": days, "after": after})
    expected[number], ready = f"{begin}  {end}", end + DAY

# The last task is a day late, and comes first in the table.
tasks[-1]["deadline"] = str(end - DAY)
plan = {"start": str(start), "holidays": [*map(str, holidays)], "tasks": tasks[::-1]}


def check(done, in_chain):
    """Checks and returns the printed sections, given how many tasks are done and in the chain."""
    with open("plan.json", "w") as file:
        json.dump(plan, file)

    output = subprocess.check_output([os.environ["PROGRAM"], "plan.json", "--print"], text=True)
    sections = output.split("\n\n")
    rows = sections[1].splitlines()[1:]
    assert len(rows) == COUNT
    for number, row in zip(range(COUNT, 0, -1), rows):
        assert expected[number] in row and (" done" in row) == (number <= done), row

    assert sections[-1].startswith(f"! Task {COUNT} misses its deadline"), sections[-1][:200]
    assert sections[-1].count(" Job") == in_chain
    return sections


check(done=0, in_chain=COUNT)

half = COUNT // 2
for task in tasks[:half]:
    started, ended = expected[task["id"]].split()
    task["progress"] = {"done": {"started": started, "ended": ended}}

# The next task has had the first of its three days.
plan["status_date"] = started = expected[half + 1].split()[0]
tasks[half]["progress"] = {"under_way": {"started": started, "days_left": tasks[half]["days"] - 1}}
check(done=half, in_chain=COUNT - half)

# The chain begins at the last task that would be sooner without its date.
ready = start
for task in tasks:
    task["not_before"], ended = expected[task["id"]].split()
    task["after"] = [{"task": link["task"]} for link in task["after"]]
    if task["not_before"] > str(first_working(ready)):
        last_held = task
    ready = datetime.date.fromisoformat(ended) + DAY

sections = check(done=half, in_chain=COUNT - last_held["id"] + 1)
assert sections[-1].splitlines()[1].split() == [last_held["not_before"], "not", "before"]
assert sections[4].splitlines() == [
    f"{task['id']} Job: not before {datetime.date.fromisoformat(task['not_before']):%a %F}"
    for task in plan["tasks"]
]
