# Notes

## Open questions
None.

## Rules that must always hold
1. No work lands on a weekend or a listed holiday, and each task gets exactly its number of working days. For a task under way, that's its days left, and a done task keeps its recorded dates.
2. No task starts before the project does. No work that's still to do starts before the tasks that it follows have finished and their waiting periods have passed. Its earliest start is no later than that, the status date and its Not before date require.
3. An unfinished task can slip by its slack without delaying the finish, and not by one day more.
4. A task is marked critical exactly when it's unfinished and has no slack.
5. Every impossible deadline is shown, with a chain of tasks that really breaks it.
6. A row is highlighted exactly when it has moved against the saved baseline.
7. My plan is never lost: a refused edit changes nothing, a crash leaves a whole file, and a file that someone else has changed isn't overwritten.
8. An export never replaces anything but this session's own untouched export, or the same text, unless I've said yes.
9. Whenever a key can edit the selected task from the table, I can see its row.
10. An end that has moved is never said to have moved by zero days.
11. A task's recorded dates are its dates, and no work that's still to do lies on or before the status date.
12. A recorded date is a working day, from the project's start to the status date. An edit that would break this is refused, naming the task, and a file that breaks it isn't opened.
13. T never changes any task's Start or End.
14. No work is scheduled before its task's Not before date.
15. That date holds a task no longer than it has to: its work starts on the first working day, on or after the date, that everything else allows.
16. A change to a started task's Days is never reported as a change in how long it will take.
17. No other user can read a spare file.
18. When the details are shown, no warning is cut off, and every task that the selected one started ahead of is named, numbered or counted.

## Other rules
- A deadline doesn't reduce slack, and changes no date and no critical mark. The selected task's details warn when a deadline would break before its slack runs out.
- A plan has one calendar: Monday to Friday, less its own holidays.
- A task takes at least one working day.
- A row whose slack alone has changed hasn't moved. The baseline holds each task's Start and End, recorded or not.
- A plan behind a link that leads out of the working folder is refused.
- Undo has no limit.
- An export gives every missed deadline's chain in full.
- A wait belongs to one link. It begins the day after the earlier task ends, and the next task starts on the first working day after it.
- If a wait could run through a weekend or a holiday instead, the tasks before it have slack. So the critical tasks may not reach back to the start, and a task in a missed deadline's chain may have slack.
- A task that ends on its deadline meets it. A plan with an impossible deadline is accepted, and shown as such.
- If several chains break a deadline equally, the one through the first-listed predecessor is shown.
- A chain stops at a done task, and says that it's done. If the status date or a Not before date holds its first task, it begins there. In a tie a link wins, then the project's start, and then the status date. A task under way appears with its days left, and their dates.
- A task that was done after its deadline keeps its `!`, and is its own whole chain. These are listed after the unfinished tasks' missed deadlines. The main screen names one only if no unfinished task is late, even if it's selected. On a chain's page, `!` goes on through the whole list, and then round to its top.
- The status date can be any day, even a day off, one in the future or one before the project's start. It never moves by itself.
- Both t and T offer today's local date, as it is when the key is pressed, even if there's a status date already. If the time zone is unknown, they say so and offer nothing. For t, an empty answer removes the status date. T refuses that, and a date before the present status date.
- T records a task as done if it ends by that day, and as under way if some of its work lies by then. Days left that haven't begun by then stay as they are.
- A task is not started, under way (Started, and Days left of at least 1) or done (Started, and an Ended that's no earlier). Once it has started, Days decides no date, and editing the task keeps its progress.
- An edit of just a started task's Days is called as in "Task 6's first estimate is 20 days", also in undo, redo and the list of edits. If its Days changed, alone or not, the edit's own answer ends "Days moves no date now: use p." Its form says "Days is only the first estimate now: use p.", unless a refusal needs that row of the window.
- Days left are scheduled as a task of that length would be. End, Slack, Start by and End by are theirs, and + and - change them.
- A done task has no latest dates, limits no other task's slack, and refuses + and -. Its followers wait for its End, and not for the tasks that it follows.
- A recorded date stands even if it's ahead of a link or a wait. The details then say "out of order", and name each such earlier task, in two lines at most. If the names don't fit, they give the numbers alone, in the order of After, once each and without waits. If those don't fit either, they give as many as do, and end as in "and 12 more".
- A Not before date holds the days left of a task under way, and does nothing to a done task. A recorded date stands even if it's ahead of the Not before date, and that isn't called out of order. The details and the export give the date whatever the task's progress.
- A holiday may fall between a task's recorded dates, but not on one.
- Slack, lateness and movement are counted in working days, on today's list of holidays. A move, in either direction, includes the new end and never the old one. The list of edits gives each one's move as it was counted at the time.
- Moved says "start" if only a task's start has moved, and "new" if it isn't in the baseline.
- A new plan starts on today's local date. If the start is a day off, work begins on the next working day.
- Deleting a task removes the links to it. The tasks that followed it don't inherit its predecessors.
- A task keeps its number. A new one gets the next after the highest in the table or the baseline.
- There's one baseline, which is saved with the plan. Saving it is an edit, and can be undone. Undo and the list of edits last only for the session.
- If a file that was edited by hand has a task twice in its baseline, the last entry counts.
- A plan file with an unknown field, a bad value or a circle isn't opened. A baseline entry that finishes before it starts is a bad value, even if it's repeated or a deleted task's. The first such entry is named by its place, counting from 0, as in `baseline[0]`.
- A save goes ahead if the file is missing, or holds what this copy last read or saved, or the very plan that's being saved. For this, a save that fails counts as made if the file then holds its plan, or can't be read to tell.
- A save that fails is shown in red, and is tried again at the next edit and at exit. Each time that it fails, the plan goes to unsaved-NUMBER.json in the working folder. A session keeps to one such file unless that can't be replaced, and never deletes it.
- A spare file has mode 600 from the moment that it exists, whatever the plan's mode. A plan or an export keeps its mode, and a new one gets what the umask allows.
- If the save still fails at exit, the exit code is 1, and a plan that no file would take is printed.
- An export goes in the working folder. A file that isn't an export, and the plan's own name, are refused outright.
- Before it replaces an earlier export, it asks and names the file, unless that holds exactly what this session last exported under that name, or exactly what's about to be written. Only y replaces it. Both n and Esc go back to the name, and Enter does nothing.
- If the file changes while the question is showing, y looks at it afresh. So it asks again, unless the file is now missing, needs no question or is refused.
- In an export, an After that's over 40 characters runs on to more lines. Its bars have a mark for each calendar day, or for several if the project is longer than 100 days, counted from its start to its finish and including both. The bars begin on the Monday on or before the start. A longer project's are fitted into 100 marks, and those on the screen into the window.
- In the bars, `o` marks the working days from Started to Ended, or to the status date for a task under way. Where one mark stands for several days, `!` comes first, then work that's still to do, and then `o`.
- An export lists each task under way with its days left. It has that list, "As of" and the keys to `>` and `o` only if there's a status date. The Not before dates come next, ahead of the bars.
- From 60 by 12 upward, the main screen has the finish, any status date, the table's headings, three tasks or as many as there are, and the selected one among them. It has the line that names a missed deadline, the last edit's result and any failed save.
- A failed save may take the table down to the selected row. If its reason still doesn't fit, the start of that is left out.
- The rows that are left go to the lines around the table, the list of keys, the details and the short chain, in that order. The details are shown whole or not at all, and have the latest dates in full. Only their first line may be cut. The others run on to another line, and so does the missed deadline at the top of a chain's page.
- Each row in view has at least 12 characters of its name, however wide they are, and its Start, End, Slack and Moved whole. If they need more room, After narrows, and then Deadline, After, Days and the task's number go, in that order, and last of all a name's ellipsis.
- Below 60 by 12, the screen says only that the window is too small, and what size is needed. Keys and clicks do nothing, but q and Ctrl-C quit, even from a dialog. When it grows, all is as it was.
