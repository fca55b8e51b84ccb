# Project Dates and Slack

A task table for the terminal. Enter tasks, their lengths in working days, the tasks that each follows, waiting periods and deadlines. It works out the earliest and latest dates and the slack, says after each edit whether the finish moved, and highlights the rows that have moved against a saved baseline. Once the work is under way, record its progress to see where the finish really stands.

    stet build                                    # writes tmp/main
    cp examples/office-move.json tmp/move.json
    tmp/main tmp/move.json                        # opens a plan, or begins one if there's no such file
    tmp/main tmp/move.json --print                # prints the table and its bars

A plan behind a link that leads out of the working folder is refused, as `shared/plan.json` is if `shared` links to another disk. Give its real path instead.

The example misses its last deadline by a day. Press `!` to see the chain that breaks it, and Esc to go back. Press `b` to save a baseline, move to task 8 and press `-`: the finish comes forward, and the deadline is met. Each edit is saved as it's made. If the plan's file can't take it, as when someone else has changed that, the screen says so and names a spare file that has your version. Only you can read that file (mode 600), unless the disk ignores modes, as FAT does. An export asks before it replaces an earlier one, unless that's this session's own and untouched, or has the same text.

| Key | Does | Key | Does |
|-|-|-|-|
| Up, Down | choose a task | `b` | save the baseline |
| `a`, `e`, `d` | add, edit or delete a task | `l` | list which edits moved the finish |
| `+`, `-` | a day longer or shorter | `!` | show the next missed deadline's chain |
| `K`, `J` | move the row up or down | `g`, `x` | show the bars, or export to a file |
| `u`, `r` | undo, redo | `s`, `h` | set the start, or edit the holidays |
| `t` | set or remove the status date | `p` | record a task's progress |
| `T` | set it, and record work as planned | | |
| `?` | help | `q` | quit |

In After, `1 3+5` means after task 1, and after task 3 and a wait of 5 calendar days. Start and End are the recorded dates or else the earliest, and Start by and End by are the latest. `*` marks a critical task, `!` a missed deadline, and `>` a task under way. The window has to be at least 60 columns by 12 rows. The table has Start by and End by from 80 columns wide, Deadline from 96, and years from 120. The details below it have all of those for the selected task, if the window has the rows for them. Only their first line is ever cut short.

Deleting a task removes the links to it, and its followers don't inherit the tasks that it followed. So they may be left following nothing, which can bring the finish forward. Check their After.

Undo has no limit, and lasts until you quit. Each edit, even moving a row by one place, keeps a copy of the whole plan in memory. That's about 0.25 MB with 500 tasks, 2.5 MB with 5,000, and 23 MB with 50,000. Quit and reopen the plan to free it.

## Holding a task until a date
If the movers are booked for 22 April, press `e` on task 13 and type 2027-04-22 in Not before. Its work then starts on the first working day, on or after that date, that everything else allows. So the date can only make a task later. The tasks that follow it move with it, and those ahead of it may gain slack. Empty the field to remove the date.

Any real date will do, even a day off or one before the project's start, unless the project would then run past the year 9999. It's shown in the task's details, and listed in the export and by `--print`. If it's why a deadline is missed, the chain begins with it. But a link wins a tie: if one holds the task just as long, the chain follows that link and doesn't mention the date, so shortening that chain alone won't meet the deadline. The date holds the days left of a task under way too, but never changes a recorded date.

## Tracking progress
The status date is the last day that you've reported on, and work that's still to do starts after it. Both `t` and `T` ask for it, and offer today's date. `t` only sets it, and an empty answer removes it. `T` also records that all the work scheduled up to that day happened, so it moves no date, and can't go back. So each week, press `T`, and then `p` on each task that went differently. Try `T` with 2027-03-24 in the example.

| To say that a task | Fill in | Then |
|-|-|-|
| hasn't started | nothing | It's scheduled from its Days. |
| is under way | Started and Days left | The days left are scheduled after the status date, its links and their waits, and no sooner than any Not before date. End, Slack, Start by and End by are theirs, and `+` and `-` change them. |
| is done | Started and Ended | Those are its dates. It has no slack or latest dates, and is never critical. |

Once a task has started, Days is only your first estimate. Changing it moves no date, as the form and the answer tell you. To say that the task will take longer, use `p`.

A recorded date has to be a working day, from the project's start to the status date, and any edit that would break that is refused. It stands even if it's ahead of a link or a wait, and the details then say "out of order". They name the tasks that it's ahead of, or number or count them if two lines aren't enough. Only that task's details say so: the table, the export and `--print` give no sign of it. In the bars, `o` marks the recorded days. A task that was done after its deadline keeps its `!`, and is listed after the unfinished ones.

## What's proved
These hold for every plan that's accepted, in terms of the tasks, links, waits, holidays, dates and progress that it has (src/rules.stet). They're about what's worked out from the plan. Reading what you type, and putting the answers on the screen or in an export, are only tested.
- A task's recorded dates are its Start and End, and each is a working day from the project's start to the status date.
- A task's work that's still to do is its Days, or its days left if it's under way. On both its earliest and its latest dates, that work lies after the status date, starts and ends on working days, and spans exactly its number of them. Weekends and listed holidays never count.
- No work that's still to do starts before the project does, before its task's Not before date, or before the tasks that it follows and their waits are over. No schedule that keeps those rules has a task sooner than its earliest dates. The finish is the last of the earliest ends.
- A Not before date holds a task no longer than it has to: its work that's still to do starts on the first working day, on or after the date, that the project's start, the status date, its links and their waits allow.
- Slack is the working days from the earliest start to the latest. Every unfinished task can use all of it without delaying the finish, and a task that slips further makes the project late, whatever the others do.
- A task is critical exactly when it's unfinished and has no slack, which is when its earliest and latest dates are the same. Its cell of marks has a `*` just then, and a `>` just when it's under way.
- A deadline is listed as missed, and its cell of marks has a `!`, exactly when no schedule could meet it. The overrun is the working days from the deadline to the task's End. The unfinished tasks come before the done ones in that list.
- A missed deadline's chain ends at the late task, and runs along links that you entered, with their waits. Only its first task can be done. Even with every task outside the chain deleted, the late one could finish no sooner.
- If a chain's first task is unfinished, the chain begins at whichever lets its work start latest: the project's start, the status date or its Not before date. A tie goes to the first of those.
- The tasks that are looked up for a row's details are the ones that you entered in its After, with their waits.
- A baseline holds each task's Start and End. Once there is one, a row is highlighted exactly when its Start or End differs from the baseline's, or its task is new. That leaves out the marks and the Deadline cell, which may be red instead.
- A move is counted in working days on the plan's holidays, with the new end and without the old. For a task's end or the finish, the count is zero only if the date is the same.

These hold for edits and refusals:
- An edit that has passed the checks on what's typed is made, unless the plan that it leads to can't be scheduled. A refused edit leaves the plan and its undo history as they were. Undo and redo each go by one version, and keep the one that they leave.
- T marks a task as done if it was to end by that day, or as under way with the rest of its days if its work was to have begun. It leaves the other tasks alone, and changes no task's Start or End. That the resulting plan is never refused is only tested.
- Whatever changes the plan leaves a save due, and a save that fails leaves an error to show. That a save which succeeds puts your whole plan in the file, so that it opens the same again, is only tested.
- A file never opens if any entry in its baseline finishes before it starts. That other baselines do open, and that the right entry is blamed, are only tested.
- Once it has been read, a plan is refused as running past the year 9999 only if no dates would do. It's refused for a repeated or unknown task number, or for a recorded date that isn't allowed, only if it has one. The one other reason is a circle of tasks, and that such a circle is real is only tested.

For any window from 12 rows up, the rows are shared out so that the table is left room for its headings and three tasks, or one if a save has failed. The heading and a missed deadline get all the lines that they need. So does the last edit's result if it needs at most four, and a failed save if it needs at most two. Counting those lines, and drawing them, are only tested.

The compiler also checks that only the plan's save and the export can replace a file, each through `io.update` or `io.update_private`, which replace it whole.

The proofs take the claims of Stet's own libraries as given, such as those on dates and on sorting a graph. They're about calls that return, and don't rule out a panic.

## What's checked as it runs
- That the tasks have been put in an order in which each follows only earlier ones, each time that a plan is scheduled.
- Numbers, names and dates, as they're typed or read from a file, and that no task ended before it started.
- That T isn't given a date before the present status date.
- That the heading and a missed deadline each need at most two lines, which the sharing of rows relies on.

## What's only tested
- Refusing a circle, which is tried on every way of linking four tasks.
- That what's drawn or exported is what was worked out. After generated edits of every kind, each row's text and highlight are compared with a slow planner that walks day by day (src/model.tests). On generated plans, with and without progress, so are the alarms for missed deadlines, the bars, and the tasks that the details call out of order.
- That a link wins a tie at the start of a chain, which missed deadline is shown first, and the reason that's given for refusing a recorded date.
- That the Moved column, the heading and the export give a move's count for the right two dates.
- The baseline's finish and its count of deleted tasks, and the warning that a deadline would break before the slack runs out. These and the moves use that planner too.
- That a window from 60 by 12 upward shows the selected row, whole cells and each message, and that a smaller one takes no key but q and loses nothing. That's tried on generated plans, sizes and keys.
- That the details and the export give each Not before date.
- That the details are whole below their first line, and name, number or count each task that work started ahead of. That's tried on generated plans and widths.
- That new Days for a started task are called a first estimate, and said to move no date. The slow planner decides when they should be.
- That an export has a mark for each day of a project of up to 100 days, from every weekday.
- That a spare file is private, which is looked at after each change that a save makes to a simulated disk.
- Reading what's typed, the date that t and T offer, the keys, and what each kind of edit does to the plan.
- Saving: that a saved plan reads back the same, that a save that's due is made, even at q, Ctrl-C, SIGTERM or SIGHUP, that it doesn't replace someone else's changes, and that a spare file has the plan if its own can't. That's tried with simulated crashes, power cuts, disk faults and several copies at once.
- That an export replaces only this session's own untouched export, the same text, or what you said yes to. That's tried with generated replies and changes to the file, and with several sessions at once.

test/ drives the built program on a terminal, checks the earliest dates of a plan with 50,000 tasks, with and without progress and Not before dates, and times the keys on plans of that size.
