# Notes

## Open questions
- **Should a deadline reduce slack?** The spec measures slack against the project's finish, so here a deadline changes no date, no slack and no critical mark.
- **One calendar or several?** The spec says "working calendars", but names only weekends and listed holidays. Each plan has one calendar: Monday to Friday, less its own holidays.
- **Can a task take no time, as a milestone does?** The spec doesn't say. Here a task takes at least one working day.

## Rules that must always hold
1. No work lands on a weekend or a listed holiday, and each task gets exactly its number of working days.
2. No task starts before the project does, or before the tasks that it follows have finished and their waiting periods have passed. Its earliest start is no later than that requires.
3. A task can slip by its slack without delaying the finish, and not by one day more.
4. A task is marked critical exactly when it has no slack.
5. Every impossible deadline is shown, with a chain of tasks that really breaks it.
6. A row is highlighted exactly when it has moved against the saved baseline.
7. My plan is never lost: a refused edit changes nothing, a crash leaves a whole file, and a file that someone else has changed isn't overwritten.
