# Reviews
Nothing below is still open. The bugs are mended, and NOTES.md has the owner's answers as rules.

## 2027-01-06, at ab0f7d9
One small bug, in what the details show. I found no wrong date, no lost data and no panic.

Tried, on the built program:
- 4,000 random plans with holidays, waits, progress and Not before dates, against a planner of my own: the dates, slack, marks, bars and the start of each chain in `--print`.
- 60 sessions of 400 random keys, clicks and resizes. By hand: the forms and their refusals at 60 by 12, the mouse wheel, pasting, badly written dates, emoji and other scripts, the years 0 and 9999, and several time zones.
- Plans that are empty, cut short, doubled, piped in, reached through links or in a missing folder. Two copies on one plan, a held key, a closed terminal, and exports to the plan, a folder or a link.

Not tried: files that the user has no permission for, since this ran as root.

### Bugs
"The example" is a fresh copy of examples/office-move.json.

1. **The details leave out tasks that a recorded date is ahead of.**
   - Input: open the example at 80 by 24, and press T with 2027-03-12. On task 13, press p, and give Started 2027-03-12 and Days left 1. Press e, and make its After `9 10 12 6`.
   - Right: the details name 9, 10, 12 and 6. NOTES.md says that they "name each such earlier task", and that they're "shown whole or not at all".
   - Seen: `Started out of order, ahead of 9 Assemble furniture, 10 Connect the network, 12…`. Task 6 isn't named. No key shows the rest, and the export doesn't have it. At 60 by 24 it takes no change to After: the line ends at `10 Con…`, without task 12.
   - The warning about deadlines is cut in the same way. At 60 by 24, the untouched example's task 11 has `Slack of 29 working days, but a slip of 12 would break a de…`.

### For the owner to decide
Both follow NOTES.md as it stands.

1. **Should the table or the export flag work that's out of order?** In the example, press T with 2027-03-24. Then record task 13, Move, as done from 23 to 24 March, as you might by being one row off from task 12. The keys are now handed back on 25 March, before the partitions are built, the finish comes 3 working days earlier, and the missed deadline is gone. Only task 13's own details say "out of order". Someone who reads the export gets no hint.
2. **Should a chain mention a Not before date that ties with a link?** In the example, give task 13 a Not before of 2027-04-15. Task 14's chain runs from the project's start through 8 Paint, and says nothing of that date. Take a day off task 8, which would otherwise meet the deadline, and it's still missed by a day. Only then does the chain begin at the date, which was enough to break the deadline all along.

## 2027-01-06, at 731633f
A second look, where the review above didn't go. One very small bug, in the scale of the export's bars. I found no wrong date, no lost data and no panic.

Tried, on the built program:
- 24 sessions on a terminal, with about 2,800 random edits of every kind, undos, redos and refusals. After each, a model of my own checked the saved file, each row's Start, End and Moved, the heading, the move of the finish, and one task's slack and deadline warning.
- A read-only, private or unreadable plan, and a read-only folder, with the program made subject to file modes. A save that's cut off by a limit on file size, plans in other folders, very long file names and odd names for an export.
- Files edited by hand: a byte order mark, CRLF, repeated keys, unknown fields deep inside, and odd numbers and spaces. 6,000 plans that mix the extreme dates, lengths, waits, task numbers and baselines, through `--print`.
- Ctrl-Z with a form half typed, while the file and the window change. Ctrl-C straight after an edit, other terminals' key codes, NO_COLOR, and the pages and the holiday list at 60 by 12.
- Memory over long sessions, and 100,000 holidays.

### Bugs
1. **An export's bars drop to two days a mark for some projects of 100 days or fewer.**
   - Input: `{"start": "2027-03-05", "tasks": [{"id": 1, "name": "A", "days": 69}]}`, with x or `--print`. It runs from Fri 5 March to Wed 9 June, which is 97 calendar days.
   - Right: a mark for each day. NOTES.md says that a mark stands for several only "if the project is longer than 100 days".
   - Seen: `Each mark is 2 calendar days.` The bars are true to that scale, but the weekends no longer all show. With 68 days, each mark is 1 day.

### For the owner to decide
All of these follow README.md and NOTES.md as they stand. "The example" is a fresh copy of examples/office-move.json.

1. **Should changing the Days of a task that has started say that it has no effect?** In the example, press T with 2027-03-24. Press e on task 6, which is under way, and change Days from 8 to 20. The answer is `Task 6 takes 20 days: the finish stays Mon 2027-04-19.`, which reads as if the delay didn't matter. Adding the same 12 days with + moves the finish to Mon 2027-05-03. The details do say "first estimated at", but the form and the answer give no hint.
2. **Should deleting a task keep its followers behind the tasks that it followed?** In the example, press d on task 6, the partitions. Painting and cabling now start on 1 March, before the lease is signed, the finish is 6 working days earlier, and the missed deadline is gone. The answer says "and its links", but not that tasks 7 and 8 now follow nothing.
3. **Should undo have a limit in a large plan?** Each edit holds on to about 2.5 MB in a plan of 5,000 tasks, and 23 MB in one of 50,000. Each row moved with J or K is an edit, so moving a task by 500 rows in the first took 1.3 GB, and by 100 rows in the second 2.4 GB. With 500 tasks, moving one from top to bottom took 140 MB.
4. **Should a spare file be as private as its plan?** Give the plan mode 600, open it, change the file from elsewhere and press +. The whole plan goes to unsaved-NUMBER.json with the usual mode, here 644, which others can read and which is never deleted. An ordinary save keeps the 600.
