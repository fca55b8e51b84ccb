// Checks the progress that has been recorded, and says what it leaves to be scheduled.
import time { Date }
import ./calendar { Calendar, Length, Span }
import ./ordering { is_calendar_of }
import ./plan { Plan, Task }
import ./problem { Fault, Problem }
import ./rules

// Fails at the first recorded date that breaks rule 11.
pub fn check(plan: Plan, calendar: Calendar) {
  proved require is_calendar_of(plan, calendar)
  claim succeeds == rules.has_sound_records(plan)

  for task in plan.tasks {
    if task.started() is some(date) { check_date(plan, calendar, task, date) }
    if task.progress is some(:done(record)) { check_date(plan, calendar, task, record.ended) }
  }
}

fn check_date(plan: Plan, calendar: Calendar, task: Task, date: Date) {
  if fault(plan, calendar, date) is some(found) { fail Problem.bad_record(task.id, date, found) }
}

fn fault(plan: Plan, calendar: Calendar, date: Date) -> Fault? {
  status = plan.status_date else return Fault.no_status_date
  day = date.day_number()
  if day > status.day_number() { return Fault.after_status }
  if day < plan.start.day_number() { return Fault.before_start }
  if calendar.is_working_day(day) { none } else { Fault.day_off }
}

pub fn days_to_do(task: Task) -> Length {
  if task.progress is some(:under_way(record)) { record.days_left } else { task.days }
}

pub fn done_on(task: Task) -> Span? {
  some(:done(record)) = task.progress else return none
  Span { start: record.started.day_number(), finish: record.ended.day_number() }
}
