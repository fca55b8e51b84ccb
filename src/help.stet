// The page that ? opens. It has to fit a window of 80 by 24.

pub const text = """
  Up, Down   choose a task                  b   save the dates as the baseline
  a          add a task                     l   list the edits and their effects
  e, Enter   edit the task                  !   show the next missed deadline
  + -        a day longer or shorter        g   show the bars
  d          delete the task                x   export to a text file
  K J        move the row up or down        s   set the project's start
  u r        undo, redo                     h   list, add and delete holidays
  t          set the status date: the last day that you've reported on
  T          set it, and record that all the work up to it went as planned
  p          record that the task has started or ended, or its days left
  q          quit (each edit is saved as it's made)

  *          critical: the task has no slack
  !          the task misses its deadline
  >          the task is under way
  After      the tasks it follows; 3+5 is task 3, then 5 calendar days' wait
  Not before holds the task's work until that date; set or empty it with e
  Start, End          the recorded dates, or else the earliest
  Start by, End by    the latest dates that don't delay the finish
  Slack      the working days it can slip without delaying the finish
  Moved      the working days that its end has moved since the baseline
  """
