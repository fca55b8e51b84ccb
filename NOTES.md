# Notes

## Open questions
None.

## Rules that must always hold
Comments in the code cite these by number.

1. No work lands on a weekend or a listed holiday, and each task gets exactly its number of working days. For a task under way, that's its days left.
2. No task starts before the project does. Work that's still to do lies after the status date. It never starts before its task's Not before date, or before the tasks that it follows have finished and their waits have passed. Its earliest start is the first working day that all of those allow.
3. An unfinished task can slip by its slack without delaying the finish, and not by one day more.
4. A task is marked critical exactly when it's unfinished and has no slack.
5. Every impossible deadline is shown, with a chain of tasks that really breaks it.
6. A row is highlighted exactly when it has moved against the saved baseline.
7. My plan is never lost: a refused edit changes nothing, a crash leaves a whole file, and a file that someone else has changed isn't overwritten.
8. Unless I've said yes, an export replaces nothing but exactly what this session last exported under that name, or exactly the same text. A file that isn't an export, and the plan's own name, are refused outright.
9. Whenever a key can edit the selected task from the table, I can see its row.
10. An end that has moved is never said to have moved by zero days.
11. A task's recorded dates are its dates, and each is a working day from the project's start to the status date. An edit that would break this is refused, naming the task, and a file that breaks it isn't opened.
12. T never changes any task's Start or End.
13. A change to a started task's Days is never reported as a change in how long it will take. If nothing else changed, it's called as in "Task 6's first estimate is 20 days", also in undo, redo and the list of edits. Either way, the edit's own answer ends "Days moves no date now: use p." The task's form says "Days is only the first estimate now: use p.", unless a refusal needs that row of the window.
14. No other user can read a spare file. It has mode 600 from the moment that it exists, whatever the plan's mode.
15. The details are shown whole or not at all, with the latest dates in full. Only their first line may be cut, and the others run on, so no warning is cut off. Every task that the selected one started ahead of is named, numbered or counted, in two lines at most. If the names don't fit, the numbers are given alone, in the order of After, once each and without waits. If those don't fit either, as many are given as do, ending as in "and 12 more".
16. If I take every step of README.md's example, in order and as written, I see what it says that I will.

## Other rules
These are the ones that neither SPEC.md nor README.md gives.

### Tasks and dates
- A new plan starts on today's local date. If the start is a day off, work begins on the next working day.
- A task takes at least one working day. It keeps its number, and a new one gets the next after the highest in the table or the baseline.
- A wait belongs to one link, and begins the day after the earlier task ends. If it could run through a weekend or a holiday instead, the tasks before it have slack. So the critical tasks may not reach back to the start, and a task in a missed deadline's chain may have slack.

### Deadlines
- A deadline doesn't reduce slack, and changes no date and no critical mark, so a plan with an impossible one is accepted. A task that ends on its deadline meets it. The details warn when a deadline would break before the task's slack runs out.
- If several chains break a deadline equally, the one through the first-listed predecessor is shown. A chain stops at a done task, and says that it's done, so a task that was done late is its own whole chain. A task under way appears with its days left, and their dates.
- The main screen names a task that was done late only if no unfinished task is late, even if it's selected. On a chain's page, `!` goes on through the whole list, and then round to its top.

### Progress
- The status date can be any day, even a day off, one in the future or one before the project's start. It never moves by itself.
- The date that t and T offer is the local one as the key is pressed, even if there's a status date already. If the time zone is unknown, they say so and offer nothing. T refuses an empty answer.
- Days left is at least 1. Editing a task keeps its progress, and a holiday may fall between its recorded dates.
- A done task limits no other task's slack, and refuses + and -. Its followers wait for its End, and not for the tasks that it follows.
- A recorded date that's ahead of its task's Not before date isn't called out of order. The details and the export give a Not before date whatever the task's progress.

### The baseline
- There's one baseline, which is saved with the plan. Saving it is an edit, and can be undone.
- Moved says "start" if only a task's start has moved, and "new" if it isn't in the baseline.
- Slack, lateness and moves are counted on today's list of holidays, but the list of edits gives each move as it was counted at the time. That list lasts only for the session.
- If a file that was edited by hand has a task twice in its baseline, the last entry counts.

### Files
- A plan file with an unknown field, a bad value or a circle isn't opened. A baseline entry that finishes before it starts is a bad value, even if it's repeated or a deleted task's. The first such entry is named by its place, counting from 0, as in `baseline[0]`.
- A save goes ahead if the file is missing, or holds what this copy last read or saved, or the very plan that's being saved. For this, a save that fails counts as made if the file then holds its plan, or can't be read to tell.
- A save that fails is shown in red, and is tried again at the next edit and at exit. Each time that it fails, the plan goes to unsaved-NUMBER.json in the working folder. A session keeps to one such file unless that can't be replaced, and never deletes it. If the save still fails at exit, the exit code is 1, and a plan that no file would take is printed.
- A plan or an export keeps its mode, and a new one gets what the umask allows.

### Exports and bars
- An export goes in the working folder, and gives every missed deadline's chain in full.
- The question before an export replaces an earlier one names the file. Only y replaces it. Both n and Esc go back to the name, and Enter does nothing. If the file changes while the question is showing, y looks at it afresh. So it asks again, unless the file is now missing, needs no question or is refused.
- An export lists each task under way with its days left. It has that list, "As of" and the keys to `>` and `o` only if there's a status date. The Not before dates come next, ahead of the bars. An After that's over 40 characters runs on to more lines.
- The bars begin on the Monday on or before the start. An export's have a mark for each calendar day if the project is up to 100 days long, counted from its start to its finish and including both. A longer project's are fitted into 100 marks, and those on the screen into the window.
- The `o` marks are on the working days from Started to Ended, or to the status date for a task under way. Where one mark stands for several days, `!` comes first, then work that's still to do, and then `o`.

### The window
- From 60 by 12 upward, the main screen has the finish, any status date, the table's headings, and three tasks or as many as there are. It has the line that names a missed deadline, the last edit's result and any failed save. The rows that are left go to the lines around the table, the list of keys, the details and the short chain, in that order.
- A failed save may take the table down to the selected row. If its reason still doesn't fit, the start of that is left out.
- The missed deadline at the top of a chain's page runs on to another line if it has to.
- Each row in view has at least 12 characters of its name, however wide they are, and its Start, End, Slack and Moved whole. If they need more room, After narrows, and then Deadline, After, Days and the task's number go, in that order, and last of all a name's ellipsis.
- Below 60 by 12, the screen says only that the window is too small, and what size is needed. Keys and clicks do nothing, but q and Ctrl-C quit, even from a dialog. When it grows, all is as it was.
