# Project Dates and Slack

A task table for the terminal. Enter tasks, their lengths in working days, the tasks that each follows, waiting periods and deadlines. It works out the earliest and latest dates and the slack, says after each edit whether the finish moved, and highlights the rows that have moved against a saved baseline.

    stet build                                    # writes tmp/main
    cp examples/office-move.json tmp/move.json
    tmp/main tmp/move.json                        # opens a plan, or begins one if there's no such file
    tmp/main tmp/move.json --print                # prints the table and its bars

A plan behind a link that leads out of the working folder is refused, as `shared/plan.json` is if `shared` links to another disk. Give its real path instead.

The example misses its last deadline by a day. Press `!` to see the chain that breaks it, and Esc to go back. Press `b` to save a baseline, move to task 8 and press `-`: the finish comes forward, and the deadline is met. Each edit is saved as it's made. If the plan's file can't take it, as when someone else has changed that, the screen says so and names a spare file that has your version. An export asks before it replaces an earlier one, unless that's this session's own and untouched, or has the same text.

| Key | Does | Key | Does |
|-|-|-|-|
| Up, Down | choose a task | `b` | save the baseline |
| `a`, `e`, `d` | add, edit or delete a task | `l` | list which edits moved the finish |
| `+`, `-` | a day longer or shorter | `!` | show the next missed deadline's chain |
| `K`, `J` | move the row up or down | `g`, `x` | show the bars, or export to a file |
| `u`, `r` | undo, redo | `s`, `h` | set the start, or edit the holidays |
| `?` | help | `q` | quit |

In After, `1 3+5` means after task 1, and after task 3 and a wait of 5 calendar days. Start and End are the earliest dates, and Start by and End by are the latest. `*` marks a critical task, and `!` a missed deadline. The window has to be at least 60 columns by 12 rows. The table has Start by and End by from 80 columns wide, Deadline from 96, and years from 120. The details below it have all of those for the selected task, if the window has the rows for them.

## What's proved
These hold for every plan that's accepted. They're stated in terms of the rows, task numbers, waits and holidays that you entered (src/rules.stet), and claimed of `Schedule`, from which the screen and the export get every date that's worked out.
- On both its earliest and its latest dates, a task starts and ends on working days, and spans exactly its number of them. Weekends and listed holidays never count.
- No task starts before the project does, or before the tasks that it follows and their waits are over. No schedule that keeps those rules has a task sooner than its earliest dates. The finish is the last of the earliest ends.
- Slack is the working days from the earliest start to the latest. Every task can use all of it without delaying the finish, and a task that slips further makes the project late, whatever the others do.
- A task is critical exactly when it has no slack, which is when its earliest and latest dates are the same. Its cell of marks has a `*` just then.
- A deadline is listed as missed, and its cell of marks has a `!`, exactly when no schedule could meet it. The overrun is the working days from the deadline to the task's earliest end.
- The chain that's traced for a task ends at that task, and runs along links that you entered, with their waits. If the project had only that chain, the task could finish no sooner.
- The tasks that are looked up for a row's details are the ones that you entered in its After, with their waits.
- A baseline holds each task's earliest dates. A row gets the highlight's style exactly when there's a baseline, and the task's earliest start or end differs from it or the task isn't in it. That leaves out the marks and the Deadline cell, which may be red instead.
- The days by which an end has moved are counted on the plan's holidays, with the new end and without the old. For a task's end or the finish, the count is never zero unless the date is the same.

These hold for edits and refusals:
- An edit is made unless the plan that it leads to can't be scheduled. One that's refused leaves the plan and its undo history as they were. Undo and redo each go by one version, and keep the one that they leave.
- Whatever changes the plan leaves a save due. A save that's tried either succeeds with the current plan, or leaves an error to show.
- A plan is refused as running past the year 9999 only if no dates would do, and for a repeated or an unknown task number only if it has one.

For any window from 12 rows up, the rows are shared out so that the table is left room for its headings and three tasks, or one if a save has failed. The heading and a missed deadline get all the lines that they need. So does the last edit's result if it needs at most four, and a failed save if it needs at most two. Counting those lines, and drawing them, are only tested.

The compiler also checks that only the plan's save and the export can replace a file, each through `io.update`, which replaces it whole.

The proofs take the claims of Stet's own libraries as given, such as those on dates and on sorting a graph. They're about calls that return, and don't rule out a panic.

## What's checked as it runs
- That the tasks have been put in an order in which each follows only earlier ones, each time that a plan is scheduled.
- Numbers, names and dates, as they're typed or read from a file.
- That the heading and a missed deadline each need at most two lines, which the sharing of rows relies on.

## What's only tested
- That a plan that's refused for a circle has that circle. This is tried on every way of linking four tasks.
- That what's drawn or exported is what was worked out. After generated edits of every kind, each row's text and highlight are compared with a slow planner that walks day by day (src/model.tests). On generated plans, so are the alarms for missed deadlines, and the bars.
- That the Moved column, the heading and the export give a move's count for the right two dates.
- The baseline's finish and its count of deleted tasks, and the warning that a deadline would break before the slack runs out. These and the moves use that planner too.
- That a window from 60 by 12 upward shows the selected row, whole cells and each message, and that a smaller one takes no key but q and loses nothing. That's tried on generated plans, sizes and keys.
- Reading what's typed, the keys, and what each kind of edit does to the plan.
- Saving: that a save that's due is made, even at q, Ctrl-C, SIGTERM or SIGHUP, that it doesn't replace someone else's changes, and that a spare file has the plan if its own can't. That's tried with simulated crashes, power cuts, disk faults and several copies at once.
- That an export replaces only this session's own untouched export, the same text, or what you said yes to. That's tried with generated replies and changes to the file, and with several sessions at once.

test/ drives the built program on a terminal, checks the earliest dates of a plan with 50,000 tasks, and times the keys on plans of that size.
