// Edits of every kind for a sketch's plan. None makes a circle, so the slow planner can follow
// them.
import ./editor { Edit }
import ./model { Few, Offset, ProgressSketch, sketch_date }
import ./plan { Plan, Predecessor, Task, TaskId }

pub type Change =
  | set_days(row: Few, days: Few)
  | add_link(row: Few, other: Few, wait: Few)
  | drop_links(row: Few)
  | set_deadline(row: Few, Offset?)
  | set_not_before(row: Few, Offset?)
  | set_progress(row: Few, ProgressSketch)
  | toggle_holiday(Offset)
  | set_start(Few)
  | set_status_date(Offset?)
  | catch_up(Offset)
  | add_task(days: Few)
  | delete_task(row: Few)
  | swap_rows(Few, Few)
  | save_baseline

pub type Changes = [Change?; 6]

// Returns none if the plan has no task that the change could be made to, or if it would catch
// up to a day before the status date.
pub fn Change.edit_for(self, plan: Plan, unused_id: TaskId) -> Edit? {
  match self {
    :set_days(row, days) => replacing(plan, row, task => Task { ..task, days: days + 1 })
    :add_link(row, other, wait) => {
      followed = plan.tasks[try row_in(plan, other)].id
      replacing(plan, row, task => {
        if followed >= task.id { return task }
        Task { ..task, after: task.after + [Predecessor { task: followed, wait }] }
      })
    }
    :drop_links(row) => replacing(plan, row, task => Task { ..task, after: [] })
    :set_deadline(row, offset) =>
      replacing(plan, row, task => Task { ..task, deadline: offset.map(days => sketch_date(days)) })
    :set_not_before(row, offset) => replacing(plan, row, task => Task {
      ..task,
      not_before: offset.map(days => sketch_date(days)),
    })
    :set_progress(row, progress) =>
      Edit.set_progress(try row_in(plan, row), progress.on(model.reported_days(plan)))
    :toggle_holiday(offset) if plan.holidays.has(sketch_date(offset)) =>
      Edit.remove_holiday(sketch_date(offset))
    :toggle_holiday(offset) => Edit.add_holidays([sketch_date(offset)])
    :set_start(offset) => Edit.set_start(sketch_date(offset))
    :set_status_date(offset) => Edit.set_status_date(offset.map(days => sketch_date(days)))
    :catch_up(offset) if plan.status_date is some(status) and sketch_date(offset) < status => none
    :catch_up(offset) => Edit.catch_up(sketch_date(offset))
    :add_task(days) =>
      Edit.add_task(Task { id: unused_id, name: "Job {unused_id}", days: days + 1 })
    :delete_task(row) => Edit.delete_task(try row_in(plan, row))
    :swap_rows(a, b) => Edit.swap_rows(try row_in(plan, a), try row_in(plan, b))
    :save_baseline => Edit.save_baseline
  }
}

fn row_in(plan: Plan, choice: Few) -> Size? {
  if plan.tasks.is_empty() { none } else { choice % plan.tasks.size }
}

fn replacing(plan: Plan, choice: Few, changed: fn(Task) -> Task) -> Edit? {
  row = try row_in(plan, choice)
  Edit.replace_task(row, changed(plan.tasks[row]))
}
