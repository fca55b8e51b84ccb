# Project Dates and Slack

This program helps you to plan a project, such as an office move, and to see which delays matter. It runs in a terminal. You enter the tasks, how many working days each takes, which tasks each must follow, and any waiting periods and deadlines. It works out the dates, and tells you after each edit whether the project's finish has moved. Once the work is under way, you can record its progress to see where the finish really stands.

It uses these terms:
- A **working day** is any day from Monday to Friday that isn't one of the plan's holidays. No work lands on another day, but a waiting period runs through them all.
- A task's **slack** is the number of working days that it can slip without delaying the finish.
- A task is **critical** if it's unfinished and has no slack, so that any slip delays the finish.
- A **baseline** is a saved copy of every task's start and end. Once you've saved one, each row whose start or end differs from it is highlighted. A change in slack alone doesn't count.

## Try it
Run these commands in the project's folder. They build the program, and open a copy of the example, since each edit is saved as it's made.

```
stet build
cp examples/office-move.json tmp/move.json
tmp/main tmp/move.json
```

In a window of 80 columns by 24 rows, you'll see this:

```
Start Mon 2027-03-01   Finish Mon 2027-04-19   No baseline
────────────────────────────────────────────────────────────────────────────────
    # Task              Days After    Start  End    Start by End by Slack Moved
    1 Sign the lease       2          Mar 01 Mar 02 Mar 03   Mar 04     2      ┃
    2 Design the floor…    5 1        Mar 03 Mar 09 Mar 05   Mar 11     2      ┃
    3 Get the building…    1 2        Mar 10 Mar 10 Mar 12   Mar 12     2      ┃
    4 Order furniture      2 2        Mar 10 Mar 11 Mar 18   Mar 19     6      ┃
    5 Order the intern…    1 1        Mar 03 Mar 03 Mar 12   Mar 12     7      ┃
    6 Build partitions     8 3+10     Mar 22 Apr 02 Mar 24   Apr 06     2      ┃
    7 Run cables           4 6        Apr 05 Apr 08 Apr 07   Apr 12     2      ┃
    8 Paint                3 6        Apr 05 Apr 07 Apr 07   Apr 09     2      ┃
*   9 Assemble furnitu…    3 4+21 8+2 Apr 12 Apr 14 Apr 12   Apr 14     0
   10 Connect the netw…    2 5+30 7   Apr 09 Apr 12 Apr 13   Apr 14     2
   11 Tell clients         2 1        Mar 03 Mar 04 Apr 15   Apr 16    29
────────────────────────────────────────────────────────────────────────────────
1 Sign the lease: 2 working days
Earliest 2027-03-01 to 2027-03-02   Latest 2027-03-03 to 2027-03-04
Can slip 2 working days without delaying the finish.

! Task 14 misses its deadline, Fri 2027-04-16, by 1 working day
  1 Sign the lease → 2 Design the floor plan → 3 Get the building permit →
  wait 10 days → 6 Build partitions → 8 Paint → wait 2 days → 9 Assemble     …

a add  e edit  h holidays  b baseline  x export  u undo  ! chain  ? help  q quit
```

Start and End are a task's earliest dates, or the ones that you've recorded. Start by and End by are the latest that don't delay the finish. After lists the tasks that it follows, so `4+21 8+2` means after task 4 and a wait of 21 calendar days, and after task 8 and a wait of 2. A `*` marks a critical task, a `!` a missed deadline, and a `>` a task under way. The lines below the table are the details of the selected task.

The example misses its last deadline by a day.

1. Press `!` to see the chain of tasks that breaks it. That also selects the late task, which is task 14.
2. Press Esc to go back. The details now begin "14 Hand back the old keys".
3. Press `b` to save a baseline.
4. Press Up six times to move to task 8, and `-` to shorten it. The program answers:

```
Task 8 takes 2 days: the finish is 1 working day earlier, Fri 2027-04-16.
```

5. The deadline is now met, and the heading ends "1 day before baseline". The rows that moved are highlighted, and their Moved column says by how many working days. Press `q` to quit.

To begin a plan of your own, give the program the name of a file that doesn't exist yet, and press `a` to add each task.

### Printing a schedule
This command prints a plan's table, its bars and its missed deadlines. Here it's given the original example, which doesn't have your edits. On the screen, `x` exports the same text to a file, but for the plan that's open.

```
tmp/main examples/office-move.json --print
```

```
PROJECT DATES AND SLACK
Start     Mon 2027-03-01
Finish    Mon 2027-04-19 (no baseline)
Holidays  2027-03-26 2027-03-29

     #  Task                     Days  After     Start       End         Start by    End by      Slack  Deadline    Moved
     1  Sign the lease              2            2027-03-01  2027-03-02  2027-03-03  2027-03-04      2
     2  Design the floor plan       5  1         2027-03-03  2027-03-09  2027-03-05  2027-03-11      2
     3  Get the building permit     1  2         2027-03-10  2027-03-10  2027-03-12  2027-03-12      2
     4  Order furniture             2  2         2027-03-10  2027-03-11  2027-03-18  2027-03-19      6
     5  Order the internet line     1  1         2027-03-03  2027-03-03  2027-03-12  2027-03-12      7
     6  Build partitions            8  3+10      2027-03-22  2027-04-02  2027-03-24  2027-04-06      2
     7  Run cables                  4  6         2027-04-05  2027-04-08  2027-04-07  2027-04-12      2
     8  Paint                       3  6         2027-04-05  2027-04-07  2027-04-07  2027-04-09      2
*    9  Assemble furniture          3  4+21 8+2  2027-04-12  2027-04-14  2027-04-12  2027-04-14      0
    10  Connect the network         2  5+30 7    2027-04-09  2027-04-12  2027-04-13  2027-04-14      2
    11  Tell clients                2  1         2027-03-03  2027-03-04  2027-04-15  2027-04-16     29  2027-03-19
    12  Pack                        4  2         2027-03-10  2027-03-15  2027-04-09  2027-04-14     20
*   13  Move                        2  9 10 12   2027-04-15  2027-04-16  2027-04-15  2027-04-16      0
*!  14  Hand back the old keys      1  13 11     2027-04-19  2027-04-19  2027-04-19  2027-04-19      0  2027-04-16

* critical   ! misses its deadline   3+5 after task 3 and a wait of 5 calendar days

                        |2027-03-01   |2027-03-15   |2027-03-29   |2027-04-12
1 Sign the lease        ==..
2 Design the floor pl…    ===  ==..
3 Get the building pe…           =..
4 Order furniture                ==.  .....
5 Order the internet …    =..  .....
6 Build partitions                           ====    ====  ..
7 Run cables                                               ====.  .
8 Paint                                                    ===..
9 Assemble furniture                                              ###
10 Connect the network                                         =  =..
11 Tell clients           ==.  .....  .....  ....    ....  .....  .....
12 Pack                          ===  =....  ....    ....  .....  ...
13 Move                                                              ##
14 Hand back the old …                                                   !

# critical work   = other work   . slack   ! work past its deadline
Each mark is 1 calendar day. Days off are blank.

! Task 14 misses its deadline, Fri 2027-04-16, by 1 working day
2027-03-01                    project starts
2027-03-01 to 2027-03-02  2d  1 Sign the lease
2027-03-03 to 2027-03-09  5d  2 Design the floor plan
2027-03-10 to 2027-03-10  1d  3 Get the building permit
                              wait 10 days
2027-03-22 to 2027-04-02  8d  6 Build partitions
2027-04-05 to 2027-04-07  3d  8 Paint
                              wait 2 days
2027-04-12 to 2027-04-14  3d  9 Assemble furniture
2027-04-15 to 2027-04-16  2d  13 Move
2027-04-19 to 2027-04-19  1d  14 Hand back the old keys
```

## Keys
| Key | Does | Key | Does |
|-|-|-|-|
| Up, Down | choose a task | `b` | save the baseline |
| `a`, `e`, `d` | add, edit or delete a task | `l` | list which edits moved the finish |
| `+`, `-` | a day longer or shorter | `!` | select the next late task, and show its chain |
| `K`, `J` | move the row up or down | `g`, `x` | show the bars, or export to a file |
| `u`, `r` | undo, redo | `s`, `h` | set the start, or edit the holidays |
| `t` | set or remove the status date | `p` | record a task's progress |
| `T` | set it, and record work as planned | | |
| `?` | help | `q` | quit |

## Holding a task until a date
A task with a Not before date starts on the first working day, on or after that date, that everything else allows. So the date can only make a task later. The tasks that follow it move with it, and those ahead of it may gain slack. Suppose that the movers are booked for 22 April:

1. Run `tmp/main tmp/move.json` to open your copy of the example again.
2. Press Down twelve times to move to task 13, and `e` to edit it.
3. Press Tab four times to reach Not before, type `2027-04-22`, and press Enter. The details say "Earliest 2027-04-22 to 2027-04-23", and the heading says "Finish Mon 2027-04-26".
4. To remove the date, press `e`, Tab four times, Ctrl-U to empty the field, and Enter. The heading is back to "Finish Fri 2027-04-16".
5. Press `q` to quit.

Any real date will do, even a day off or one before the project's start, unless the project would then run past the year 9999. It's shown in the task's details, and listed in the export and by `--print`. The date holds the days left of a task under way too, but never changes a recorded date.

## Tracking progress
The status date is the last day that you've reported on, and work that's still to do starts after it. Both `t` and `T` ask for it, and offer today's date, which Ctrl-U clears. `t` only sets it, and an empty answer removes it, unless a task has recorded progress. `T` also records that all the work scheduled up to that day happened, so it moves no date, and can't go back. So each week, press `T`, and then `p` on each task that went differently. To try it in the example:

1. Run `tmp/main tmp/move.json` to open your copy again.
2. Press `T`, and Ctrl-U to clear today's date. Type `2027-03-24`, and press Enter. The program answers "Recorded work as planned to 2027-03-24: the finish stays Fri 2027-04-16."
3. Press `q` to quit.

The form that `p` opens has three fields, and shows what's already recorded. Empty any field that the table below doesn't ask for, such as Days left once a task is done.

| To say that a task | Fill in | Then |
|-|-|-|
| hasn't started | nothing | It's scheduled from its Days. |
| is under way | Started and Days left | The days left are scheduled after the status date, its links and their waits, and no sooner than any Not before date. End, Slack, Start by and End by are theirs, and `+` and `-` change them. |
| is done | Started and Ended | Those are its dates. It has no slack or latest dates, and is never critical. |

Once a task has started, Days is only your first estimate. Changing it moves no date, as the form and the answer tell you. To say that the task will take longer, use `p`.

A recorded date has to be a working day, from the project's start to the status date, and any edit that would break that is refused. It stands even if it's ahead of a link or a wait, and the details then say "out of order". They name the tasks that it's ahead of, or number or count them if two lines aren't enough. Only that task's details say so: the table, the export and `--print` give no sign of it. In the bars, `o` marks the recorded days. A task that was done after its deadline keeps its `!`, and is listed after the unfinished ones.

## Less common cases
**Deleting a task** removes the links to it, and its followers don't inherit the tasks that it followed. So they may be left following nothing, which can bring the finish forward. Check their After.

**A Not before date can break a deadline,** and then the chain begins with it. But a link wins a tie. If one holds the task just as long, the chain follows that link and doesn't mention the date, so shortening that chain alone won't meet the deadline.

**The window** has to be at least 60 columns by 12 rows. The table has Start by and End by from 80 columns wide, Deadline from 96, and years from 120. The details have all of those for the selected task, if the window has the rows for them.

**A save can fail,** as when someone else has changed the plan's file. The screen then says so, and names a spare file that has your version. Only you can read that file (mode 600), unless the disk ignores modes, as FAT does.

**An export asks** before it replaces an earlier one, unless that's this session's own and untouched, or has the same text.

**Undo has no limit,** and lasts until you quit. Each edit, even moving a row by one place, keeps a copy of the whole plan in memory. That's about 0.25 MB with 500 tasks, 2.5 MB with 5,000, and 23 MB with 50,000. Quit and reopen the plan to free it.

**A plan behind a link** that leads out of the working folder is refused, as `shared/plan.json` is if `shared` links to another disk. Give its real path instead.

## What's proved
`stet prove` proves everything in this section. The proofs take the claims of Stet's own libraries as given, such as those on dates and on sorting a graph. They're about calls that return, and don't rule out a panic.

These hold of what's worked out from any plan that's accepted, in terms of its tasks, links, waits, holidays, dates and progress (src/rules.stet):
- A task's recorded dates are its Start and End, and each is a working day from the project's start to the status date.
- A task's work that's still to do is its Days, or its days left if it's under way. On both its earliest and its latest dates, that work lies after the status date, starts and ends on working days, and spans exactly its number of them. Weekends and listed holidays never count.
- No work that's still to do starts before the project does, before its task's Not before date, or before the tasks that it follows and their waits are over. No schedule that keeps those rules has a task sooner than its earliest dates. The finish is the last of the earliest ends.
- A Not before date holds a task no longer than it has to: its work that's still to do starts on the first working day, on or after the date, that the project's start, the status date, its links and their waits allow.
- Slack is the working days from the earliest start to the latest. Every unfinished task can use all of it without delaying the finish, and a task that slips further makes the project late, whatever the others do.
- A task is critical exactly when it's unfinished and has no slack, which is when its earliest and latest dates are the same. Its cell of marks has a `*` just then, and a `>` just when it's under way.
- A deadline is listed as missed, and its cell of marks has a `!`, exactly when no schedule could meet it. The overrun is the working days from the deadline to the task's End. The unfinished tasks come before the done ones in that list.
- A missed deadline's chain ends at the late task, and runs along links that you entered, with their waits. Only its first task can be done. Even with every task outside the chain deleted, the late one could finish no sooner.
- If a chain's first task is unfinished, the chain begins at whichever lets its work start latest: the project's start, the status date or its Not before date. A tie goes to the first of those.
- The tasks that are looked up for a row's details are the ones that you entered in its After, with their waits.
- A baseline holds each task's Start and End. Once there is one, the highlight is chosen for a row exactly when its Start or End differs from the baseline's, or its task is new. That leaves out the marks and the Deadline cell, which may be red instead.
- A move is counted in working days on the plan's holidays, with the new end and without the old. For a task's end or the finish, the count is zero only if the date is the same.

These hold for edits and refusals:
- An edit that has passed the checks on what's typed is made, unless the plan that it leads to can't be scheduled. A refused edit leaves the plan and its undo history as they were. Undo and redo each go by one version, and keep the one that they leave.
- T marks a task as done if it was to end by that day, or as under way with the rest of its days if that work was to have begun. It leaves the other tasks as they are, and changes no task's Start or End.
- Whatever changes the plan leaves a save due, and a save that fails leaves an error to show.
- A file never opens if any entry in its baseline finishes before it starts.
- Once it has been read, a plan is refused as running past the year 9999 only if no dates would do. It's refused for a repeated or unknown task number, or for a recorded date that isn't allowed, only if it has one.
- Only the plan's save and the export can replace a file, each through `io.update` or `io.update_private`, which replace it whole.

These hold when the rows of a window with at least 12 are shared out, given how many lines each part of the screen asks for:
- The table is left room for its headings and three tasks, or for one task if a save has failed.
- The heading and a missed deadline get all the lines that they ask for. So does the last edit's result if it asks for at most four, and a failed save if it asks for at most two.

## What's checked as it runs
These aren't proved, but the program checks them each time:
- The tasks have been put in an order in which each follows only earlier ones.
- Numbers, names and dates are valid as they're typed or read from a file, and no task ended before it started.
- T isn't given a date before the present status date.
- The heading and a missed deadline each need at most two lines, which the sharing of rows relies on.

## What's only tested
Reading what you type, and putting the answers on the screen or in an export, aren't proved. `stet test --scripts` tests those, and the following:
- The keys, the date that t and T offer, and what each kind of edit does to the plan.
- This page's commands and numbered steps, taken in order on a simulated machine, give the screens and answers that it quotes.
- A plan is refused for a circle of tasks only if the circle is real. That's tried on every way of linking four tasks.
- The plan that T leads to is never refused.
- A baseline with no impossible entry opens, and otherwise the right entry is blamed.
- What's drawn or exported is what was worked out. After generated edits of every kind, each row's text and highlight are compared with a slow planner that walks day by day (src/model.tests). On generated plans, with and without progress, so are the alarms for missed deadlines, the bars, and the tasks that the details call out of order.
- A link wins a tie at the start of a chain, the right missed deadline is shown first, and the right reason is given for refusing a recorded date.
- The Moved column, the heading and the export give a move's count for the right two dates. The baseline's finish and its count of deleted tasks are right, and so is the warning that a deadline would break before the slack runs out. These use the slow planner too.
- Each part of the screen asks for the lines that it needs, and is drawn in them. So a window from 60 by 12 upward shows the selected row, whole cells and each message. A smaller one takes no key but q, and loses nothing. That's tried on generated plans, sizes and keys.
- The details and the export give each Not before date.
- The details are whole below their first line, and name, number or count each task that work started ahead of. That's tried on generated plans and widths.
- New Days for a started task are called a first estimate, and said to move no date. The slow planner decides when they should be.
- An export has a mark for each day of a project of up to 100 days, from every weekday.
- A spare file is private, which is looked at after each change that a save makes to a simulated disk.
- A save that succeeds puts your whole plan in the file, so that it opens the same again. A save that's due is made, even at q, Ctrl-C, SIGTERM or SIGHUP. It doesn't replace someone else's changes, and a spare file has the plan if its own can't. That's tried with simulated crashes, power cuts, disk faults and several copies at once.
- An export replaces only this session's own untouched export, the same text, or what you said yes to. That's tried with generated replies and changes to the file, and with several sessions at once.

The scripts in test/ drive the built program on a terminal. They also check the earliest dates of a plan with 50,000 tasks, with and without progress and Not before dates, and time the keys on plans of that size.
