# Reviews

## 2027-01-06, at ab0f7d9
One small bug, in what the details show. I found no wrong date, no lost data and no panic.

Tried, on the built program:
- 4,000 random plans with holidays, waits, progress and Not before dates, against a planner of my own: the dates, slack, marks, bars and the start of each chain in `--print`.
- 60 sessions of 400 random keys, clicks and resizes. By hand: the forms and their refusals at 60 by 12, the mouse wheel, pasting, badly written dates, emoji and other scripts, the years 0 and 9999, and several time zones.
- Plans that are empty, cut short, doubled, piped in, reached through links or in a missing folder. Two copies on one plan, a held key, a closed terminal, and exports to the plan, a folder or a link.

Not tried: files that the user has no permission for, since this ran as root.

### Bugs
"The example" is a fresh copy of examples/office-move.json.

1. **The details leave out tasks that a recorded date is ahead of.**
   - Input: open the example at 80 by 24, and press T with 2027-03-12. On task 13, press p, and give Started 2027-03-12 and Days left 1. Press e, and make its After `9 10 12 6`.
   - Right: the details name 9, 10, 12 and 6. NOTES.md says that they "name each such earlier task", and that they're "shown whole or not at all".
   - Seen: `Started out of order, ahead of 9 Assemble furniture, 10 Connect the network, 12…`. Task 6 isn't named. No key shows the rest, and the export doesn't have it. At 60 by 24 it takes no change to After: the line ends at `10 Con…`, without task 12.
   - The warning about deadlines is cut in the same way. At 60 by 24, the untouched example's task 11 has `Slack of 29 working days, but a slip of 12 would break a de…`.

### For the owner to decide
Both follow NOTES.md as it stands.

1. **Should the table or the export flag work that's out of order?** In the example, press T with 2027-03-24. Then record task 13, Move, as done from 23 to 24 March, as you might by being one row off from task 12. The keys are now handed back on 25 March, before the partitions are built, the finish comes 3 working days earlier, and the missed deadline is gone. Only task 13's own details say "out of order". Someone who reads the export gets no hint.
2. **Should a chain mention a Not before date that ties with a link?** In the example, give task 13 a Not before of 2027-04-15. Task 14's chain runs from the project's start through 8 Paint, and says nothing of that date. Take a day off task 8, which would otherwise meet the deadline, and it's still missed by a day. Only then does the chain begin at the date, which was enough to break the deadline all along.
