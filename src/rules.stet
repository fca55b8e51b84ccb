// The spec's rules for a plan's dates, in terms of what the user typed: its rows, task numbers and
// holidays. Only claims use these, so they're as plain as can be, and call nothing of the
// scheduler. Each list of dates has a span for each row.
import ./calendar { Span, is_weekday }
import ./plan { Plan, Predecessor, Task }

pub spec fn works_on(plan: Plan, day: Int) -> Bool {
  is_weekday(day) and every holiday in plan.holidays { holiday.day_number() != day }
}

// Counts the working days in `from..to`, one at a time.
pub spec fn working_days(plan: Plan, from: Int, to: Int) -> Int {
  decreases to - from

  if to <= from { return 0 }
  working_days(plan, from, to - 1) + if works_on(plan, to - 1) { 1 } else { 0 }
}

// **Rule 1.** The task begins and ends on working days, and has just its number of them.
pub spec fn fits(plan: Plan, task: Task, span: Span) -> Bool {
  works_on(plan, span.start)
    and works_on(plan, span.finish)
    and working_days(plan, span.start, span.finish + 1) == task.days
}

// **Rule 2.** The project could be carried out on these dates. No task starts before the project
// does, or before the tasks that it follows have finished and their waits have passed.
pub spec fn allows(plan: Plan, dates: [Span]) -> Bool {
  dates.size == plan.tasks.size and every row, task in plan.tasks {
    fits(plan, task, dates[row])
      and plan.start.day_number() <= dates[row].start
      and every before in task.after { is_over(plan, dates, before, dates[row].start) }
  }
}

// The task that's followed has finished, and the wait after it has passed, before this day.
pub spec fn is_over(plan: Plan, dates: [Span], before: Predecessor, day: Int) -> Bool {
  dates.size == plan.tasks.size and every row, task in plan.tasks {
    if task.id == before.task { dates[row].finish + before.wait < day }
  }
}
