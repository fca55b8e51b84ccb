# Project Dates and Slack

A task table for the terminal. Enter tasks, their lengths in working days, the tasks that each follows, waiting periods and deadlines. It works out the earliest and latest dates and the slack, says after each edit whether the finish moved, and highlights the rows that have moved against a saved baseline.

    stet build                                    # writes tmp/main
    cp examples/office-move.json tmp/move.json
    tmp/main tmp/move.json                        # opens a plan, or begins one if there's no such file
    tmp/main tmp/move.json --print                # prints the table and its bars

The example misses its last deadline by a day. Press `!` to see the chain that breaks it, and Esc to go back. Press `b` to save a baseline, move to task 8 and press `-`: the finish comes forward, and the deadline is met. Each edit is saved as it's made.

| Key | Does | Key | Does |
|-|-|-|-|
| Up, Down | choose a task | `b` | save the baseline |
| `a`, `e`, `d` | add, edit or delete a task | `l` | list which edits moved the finish |
| `+`, `-` | a day longer or shorter | `!` | show the next missed deadline's chain |
| `K`, `J` | move the row up or down | `g`, `x` | show the bars, or export to a file |
| `u`, `r` | undo, redo | `s`, `h` | set the start, or edit the holidays |
| `?` | help | `q` | quit |

In After, `1 3+5` means after task 1, and after task 3 and a wait of 5 calendar days. Start and End are the earliest dates, and Start by and End by are the latest. `*` marks a critical task, and `!` a missed deadline. The table has a Deadline column from 96 columns wide, and years from 120. The lines below it always have both for the selected task.

## What's proved
These hold for any calendar, and any tasks once they've been put in order (src/calendar.stet and src/network.stet):
- On both its earliest and its latest dates, a task starts and ends on working days, and spans exactly its number of them. Weekends and listed holidays never count.
- No task starts before the project does, or before its predecessors and their waits are over. No schedule that keeps those rules has a task sooner than its earliest dates.
- Slack is the working days from the earliest start to the latest. Every task can use all of it without delaying the finish, and no schedule that finishes on time starts a task later.
- A task is critical exactly when its earliest and latest dates are the same, which is when it has no slack.
- The chain that's traced for a task runs along real links from the project's start to that task, and each of its tasks starts on the first working day that the one before allows.

It's also proved that an edit that's refused leaves the plan and its undo history as they were.

## What's only tested
- Putting the table's rows in order for that code and reading its answers back, finding missed deadlines, the baseline's highlights and the bars. These are compared on generated plans with a slow planner that walks day by day (src/model.tests).
- Which plans are refused: a circle, an unknown task, or work past the year 9999.
- The screen, the keys, undo and the export.
- Saving, with simulated crashes, power cuts, disk faults and several copies at once.

test/ drives the built program on a terminal, and checks the earliest dates of a plan with 50,000 tasks. Numbers, names and dates are checked as they're typed or read from a file.
