// The spec's rules for a plan's dates, in terms of what the user typed: its rows, task numbers and
// holidays. Only claims use these, so they're as plain as can be, and call nothing of the
// scheduler. Each list of dates has a span for each row.
import time { DayNumber }
import ./calendar { Span, is_weekday }
import ./plan { Plan, Predecessor, Task }

pub spec fn works_on(plan: Plan, day: Int) -> Bool {
  is_weekday(day) and every holiday in plan.holidays { holiday.day_number() != day }
}

// Counts the working days in `from..to`, one at a time.
pub spec fn working_days(plan: Plan, from: Int, to: Int) -> Int {
  decreases to - from

  if to <= from { return 0 }
  working_days(plan, from, to - 1) + if works_on(plan, to - 1) { 1 } else { 0 }
}

// **Rule 1.** The task begins and ends on working days, and has just its number of them.
pub spec fn fits(plan: Plan, task: Task, span: Span) -> Bool {
  works_on(plan, span.start)
    and works_on(plan, span.finish)
    and working_days(plan, span.start, span.finish + 1) == task.days
}

// **Rules 2 and 11.** Work that's still to do may lie on this day. The project has started, and the
// day hasn't been reported on.
pub spec fn is_open(plan: Plan, day: Int) -> Bool {
  plan.start.day_number() <= day
    and if plan.status_date is some(status) { status.day_number() < day }
}

// **Rule 2.** The project could be carried out on these dates. Each task starts on an open day,
// after the tasks that it follows have finished and their waits have passed.
pub spec fn allows(plan: Plan, dates: [Span]) -> Bool {
  dates.size == plan.tasks.size and every row, task in plan.tasks {
    fits(plan, task, dates[row])
      and is_open(plan, dates[row].start)
      and every before in task.after { is_over(plan, dates, before, dates[row].start) }
  }
}

// The task that's followed has finished, and the wait after it has passed, before this day.
pub spec fn is_over(plan: Plan, dates: [Span], before: Predecessor, day: Int) -> Bool {
  dates.size == plan.tasks.size and every row, task in plan.tasks {
    if task.id == before.task { dates[row].finish + before.wait < day }
  }
}

// The plan allows these dates, and no others that it allows have a task sooner.
pub spec fn are_earliest(plan: Plan, dates: [Span]) -> Bool {
  allows(plan, dates) and every other: List<Span> {
    if allows(plan, other) {
      every row, span in dates {
        span.start <= other[row].start and span.finish <= other[row].finish
      }
    }
  }
}

// The last day of any work, or none if there's no work.
pub spec fn is_finish(dates: [Span], finish: DayNumber?) -> Bool {
  day = finish else return dates.is_empty()
  ends_by(dates, day) and any span in dates { span.finish == day }
}

pub spec fn ends_by(dates: [Span], day: Int) -> Bool {
  every span in dates { span.finish <= day }
}

// **Rule 3.** On these dates the project ends by `finish`, and it can't if any task starts later.
pub spec fn are_latest(plan: Plan, dates: [Span], finish: Int) -> Bool {
  allows(plan, dates) and ends_by(dates, finish) and every other: List<Span> {
    if allows(plan, other) and ends_by(other, finish) {
      every row, span in dates { other[row].start <= span.start }
    }
  }
}

// **Rule 5.** The task has a deadline, and no dates that the plan allows would meet it.
pub spec fn has_impossible_deadline(plan: Plan, row: Int) -> Bool {
  0 <= row < plan.tasks.size
    and plan.tasks[row].deadline is some(deadline)
    and every dates: List<Span> {
      if allows(plan, dates) { dates[row].finish > deadline.day_number() }
    }
}
