// The spec's rules for a plan's dates, in terms of what the user typed: its rows, task numbers and
// holidays. Only claims use these, so they're as plain as can be, and call nothing of the
// scheduler. Each list of dates has a span for each row. For a task under way, that's the span of
// its days left.
import time { Date, DayNumber }
import ./calendar { Span, is_weekday }
import ./plan { Plan, Predecessor, Task }

pub spec fn works_on(plan: Plan, day: Int) -> Bool {
  is_weekday(day) and every holiday in plan.holidays { holiday.day_number() != day }
}

// Counts the working days in `from..to`, one at a time.
pub spec fn working_days(plan: Plan, from: Int, to: Int) -> Int {
  decreases to - from

  if to <= from { return 0 }
  working_days(plan, from, to - 1) + if works_on(plan, to - 1) { 1 } else { 0 }
}

// **Rule 11.** The date is a working day, from the project's start to the status date.
pub spec fn may_record(plan: Plan, date: Date) -> Bool {
  plan.status_date is some(status)
    and plan.start.day_number() <= date.day_number() <= status.day_number()
    and works_on(plan, date.day_number())
}

pub spec fn has_recorded(task: Task, date: Date) -> Bool {
  match task.progress {
    none => false
    some(:under_way(record)) => date == record.started
    some(:done(record)) => date == record.started or date == record.ended
  }
}

pub spec fn has_sound_records(plan: Plan) -> Bool {
  every task in plan.tasks {
    match task.progress {
      none => true
      some(:under_way(record)) => may_record(plan, record.started)
      some(:done(record)) => may_record(plan, record.started) and may_record(plan, record.ended)
    }
  }
}

// The dates that a task was done on, or none if it isn't done.
pub spec fn done_on(task: Task) -> Span? {
  some(:done(record)) = task.progress else return none
  Span { start: record.started.day_number(), finish: record.ended.day_number() }
}

// **Rule 11.** A task's Start and End, if the work that it still needs is on these dates.
pub spec fn start_and_end(task: Task, work: Span) -> Span {
  match task.progress {
    none => work
    some(:under_way(record)) => Span { start: record.started.day_number(), finish: work.finish }
    some(:done(record)) => Span {
      start: record.started.day_number(),
      finish: record.ended.day_number(),
    }
  }
}

// The working days that an unfinished task still needs.
pub spec fn days_to_do(task: Task) -> Int {
  if task.progress is some(:under_way(record)) { record.days_left } else { task.days }
}

// **Rule 1.** The work begins and ends on working days, and has just its number of them.
pub spec fn fits(plan: Plan, task: Task, span: Span) -> Bool {
  works_on(plan, span.start)
    and works_on(plan, span.finish)
    and working_days(plan, span.start, span.finish + 1) == days_to_do(task)
}

// **Rule 2.** Work that's still to do may lie on this day. The project has started, and the
// day hasn't been reported on.
pub spec fn is_open(plan: Plan, day: Int) -> Bool {
  plan.start.day_number() <= day
    and if plan.status_date is some(status) { status.day_number() < day }
}

// **Rule 2.** The task has no Not before date, or that has come by this day.
pub spec fn is_released(task: Task, day: Int) -> Bool {
  if task.not_before is some(date) { date.day_number() <= day }
}

// **Rule 2.** The project could be carried out on these dates.
pub spec fn allows(plan: Plan, dates: [Span]) -> Bool {
  dates.size == plan.tasks.size and every row in 0..dates.size { allows_task(plan, dates, row) }
}

// A done task has its recorded dates. All other work starts on an open day, once it's released, and
// after the tasks that it follows have finished and their waits have passed.
pub spec fn allows_task(plan: Plan, dates: [Span], row: Int) -> Bool {
  if not (0 <= row < dates.size and row < plan.tasks.size) { return false }
  task = plan.tasks[row]
  if done_on(task) is some(recorded) { return dates[row] == recorded }
  fits(plan, task, dates[row])
    and is_open(plan, dates[row].start)
    and is_released(task, dates[row].start)
    and every before in task.after { is_over(plan, dates, before, dates[row].start) }
}

// The task that's followed has finished, and the wait after it has passed, before this day.
pub spec fn is_over(plan: Plan, dates: [Span], before: Predecessor, day: Int) -> Bool {
  dates.size == plan.tasks.size and every row, task in plan.tasks {
    if task.id == before.task { dates[row].finish + before.wait < day }
  }
}

// The plan allows these dates, and no others that it allows have a task sooner.
pub spec fn are_earliest(plan: Plan, dates: [Span]) -> Bool {
  allows(plan, dates) and every other: List<Span> {
    if allows(plan, other) {
      every row, span in dates {
        span.start <= other[row].start and span.finish <= other[row].finish
      }
    }
  }
}

// The last day of any work, or none if there's no work.
pub spec fn is_finish(dates: [Span], finish: DayNumber?) -> Bool {
  day = finish else return dates.is_empty()
  ends_by(dates, day) and any span in dates { span.finish == day }
}

pub spec fn ends_by(dates: [Span], day: Int) -> Bool {
  every span in dates { span.finish <= day }
}

// **Rule 3.** On these dates the project ends by `finish`, and it can't if any task starts later.
pub spec fn are_latest(plan: Plan, dates: [Span], finish: Int) -> Bool {
  allows(plan, dates) and ends_by(dates, finish) and every other: List<Span> {
    if allows(plan, other) and ends_by(other, finish) {
      every row, span in dates { other[row].start <= span.start }
    }
  }
}

// **Rule 5.** The task has a deadline, and no dates that the plan allows would meet it.
pub spec fn has_impossible_deadline(plan: Plan, row: Int) -> Bool {
  0 <= row < plan.tasks.size
    and plan.tasks[row].deadline is some(deadline)
    and every dates: List<Span> {
      if allows(plan, dates) { dates[row].finish > deadline.day_number() }
    }
}
