// Moves the status date on, and records that the work up to it went as scheduled.
import time { Date }
import ./calendar { Calendar, Span, tally_counts_working_days }
import ./ordering { calendar_counts_right, is_calendar_of }
import ./plan { Done, Plan, Progress, Task, UnderWay }
import ./rules
import ./schedule { Schedule, earliest_of }

part catch_up_proof

// This is the progress of a task whose work was on these dates, and went as planned up to `day`.
pub spec fn is_progress_by(
  plan: Plan,
  task: Task,
  work: Span,
  day: Int,
  progress: Progress?,
) -> Bool {
  if day < work.start { return progress == task.progress }
  started = rules.start_and_end(task, work).start
  match progress {
    none => false
    some(:done(record)) => work.finish <= day
      and record.started.day_number() == started
      and record.ended.day_number() == work.finish
    some(:under_way(record)) => day < work.finish
      and record.started.day_number() == started
      and record.days_left == rules.working_days(plan, day + 1, work.finish + 1)
  }
}

// `next` has the new status date and that progress, and is otherwise the same plan.
pub spec fn is_caught_up(plan: Plan, work: [Span], status: Date, next: Plan) -> Bool {
  next == Plan { ..plan, status_date: status, tasks: next.tasks }
    and next.tasks.size == plan.tasks.size
    and work.size == plan.tasks.size
    and every row, task in plan.tasks {
      next.tasks[row] == Task { ..task, progress: next.tasks[row].progress }
        and is_progress_by(plan, task, work[row], status.day_number(), next.tasks[row].progress)
    }
}

pub fn as_planned(schedule: Schedule, status: Date) -> Plan {
  require is_forward(schedule.plan, status)
  claim is_caught_up(schedule.plan, earliest_of(schedule.timings), status, result)

  tasks = List.filled_by(schedule.plan.tasks.size, row => Task {
    ..schedule.plan.tasks[row],
    progress: progress_by(schedule, row, status),
  })

  Plan { ..schedule.plan, status_date: status, tasks }
}

// **Rule 12.** Catching up never changes any task's Start or End.
pub proof fn nothing_moves(before: Schedule, after: Schedule, status: Date, row: Size) {
  require is_forward(before.plan, status), after.plan == as_planned(before, status)
  require row < before.plan.tasks.size
  claim after.dates(row) == before.dates(row)

  spec change = CatchUp {
    plan: before.plan,
    next: after.plan,
    status,
    calendar: before.calendar(),
    work: earliest_of(before.timings),
    next_work: earliest_of(after.timings),
  }

  nothing_ends_later(change)
  nothing_is_sooner(change)
}

// What has been reported can't be taken back this way.
pub fn is_forward(plan: Plan, status: Date) -> Bool {
  present = plan.status_date else return true
  present.day_number() <= status.day_number()
}

fn progress_by(schedule: Schedule, row: Size, status: Date) -> Progress? {
  claim is_progress_by(
    schedule.plan,
    schedule.plan.tasks[row],
    schedule.timings[row].earliest,
    status.day_number(),
    result,
  )

  (work, day) = (schedule.timing(row).earliest, status.day_number())
  if day < work.start { return schedule.plan.tasks[row].progress }

  started = Date.from_day_number(schedule.dates(row).start)
  if work.finish <= day {
    Progress.done(Done { started, ended: Date.from_day_number(work.finish) })
  } else {
    proof calendar_counts_right(schedule.plan, schedule.calendar(), day + 1, work.finish + 1)
    days_left = schedule.calendar().working_days(day + 1, work.finish + 1)
    Progress.under_way(UnderWay { started, days_left })
  }
}
