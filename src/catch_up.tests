import ./calendar { last_day }
import ./model { Offset, Sketch, sketch_date }
import ./plan { Task }
import ./samples { small_plan }

test "whatever was recorded before, just the work up to the day is recorded, and no date moves" (
  sketch: Sketch,
  days: [Offset; 3],
) {
  var plan = sketch.tracked_plan()
  for status in days.sorted().map(offset => sketch_date(offset)) {
    if plan.status_date is some(present) and status < present { continue }

    next = Schedule.new(as_planned(Schedule.new(plan), status)).plan
    expect next.status_date == status and model.carry_out(next) == model.carry_out(plan)
    for row, task in plan.tasks {
      (start, end) = model.work_of(plan, task.id)
      left = start.through(end).count(date => date > status and model.is_working(plan, date))
      started = model.dates_of(plan, task.id).0
      progress: Progress? = if left == 0 {
        Progress.done(Done { started, ended: end })
      } else if started <= status {
        Progress.under_way(UnderWay { started, days_left: left })
      } else {
        none
      }

      expect next.tasks[row] == Task { ..task, progress }
    }

    plan = next
  }
}

test "on the calendar's last day, everything is done" {
  before = Schedule.new(small_plan())
  after = Schedule.new(as_planned(before, Date.from_day_number(last_day)))
  expect after.plan.tasks.all(task => task.is_done()) and after.finish == before.finish
}
