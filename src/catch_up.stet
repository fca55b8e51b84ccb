// Moves the status date on, and records that the work up to it went as scheduled.
import time { Date }
import ./plan { Done, Plan, Progress, UnderWay }
import ./schedule { Schedule }

pub fn as_planned(schedule: Schedule, status: Date) -> Plan {
  require is_forward(schedule.plan, status)

  var plan = Plan { ..schedule.plan, status_date: status }
  for row, edit task in plan.tasks { task.progress = progress_by(schedule, row, status) }
  plan
}

// What has been reported can't be taken back this way.
pub fn is_forward(plan: Plan, status: Date) -> Bool {
  present = plan.status_date else return true
  present.day_number() <= status.day_number()
}

fn progress_by(schedule: Schedule, row: Size, status: Date) -> Progress? {
  (work, day) = (schedule.timing(row).earliest, status.day_number())
  if day < work.start { return schedule.plan.tasks[row].progress }

  started = Date.from_day_number(schedule.dates(row).start)
  if work.finish <= day {
    Progress.done(Done { started, ended: Date.from_day_number(work.finish) })
  } else {
    days_left = schedule.calendar().working_days(day + 1, work.finish + 1)
    Progress.under_way(UnderWay { started, days_left })
  }
}
