// Says that a deadline is missed, and by which chain of tasks.
import unicode
import ./plan { Task }
import ./records
import ./schedule { Schedule }
import ./wording { days_left, long_date, range, title, waiting, working_days }

pub fn missed_deadline(schedule: Schedule, row: Size) -> Text {
  task = schedule.plan.tasks[row]
  (some(deadline), some(overrun)) =
    (task.deadline, schedule.overrun(row)) else panic("this is only asked of a late row")
  verb = if task.is_done() { "missed" } else { "misses" }
  "Task {task.id} {verb} its deadline, {long_date(deadline.day_number())}, by {working_days(overrun)}"
}

fn title_in_chain(task: Task) -> Text {
  match task.progress {
    none => title(task)
    some(:under_way(record)) => "{title(task)} ({days_left(record.days_left)})"
    some(:done(_)) => "{title(task)} (done)"
  }
}

// As in "1 Order → wait 5 days → 2 Install". It stops after `max_tasks`.
pub fn in_brief(schedule: Schedule, row: Size, max_tasks: Size) -> Text {
  chain = schedule.chain_to(row)
  parts = chain.first_items(max_tasks).map(link => {
    name = title_in_chain(schedule.plan.tasks[link.row])
    if link.wait_before == 0 { name } else { "{waiting(link.wait_before)} → {name}" }
  })

  origin = match schedule.origin(chain) {
    :status_date(_) => "status date → "
    :not_before(date) => "not before {date} → "
    :project_start | :done => ""
  }

  origin + parts.join(" → ")
}

// Has a line for what holds the chain's first task, and for each task and wait from there to this
// row.
pub fn in_full(schedule: Schedule, row: Size) -> Text {
  chain = schedule.chain_to(row)
  var rows = List<List<Text>>()
  match schedule.origin(chain) {
    :project_start => rows.push([schedule.plan.start.text(), "", "project starts"])
    :status_date(status) => rows.push([status.text(), "", "status date"])
    :not_before(date) => rows.push([date.text(), "", "not before"])
    :done => {}
  }

  for link in chain {
    if link.wait_before > 0 { rows.push(["", "", waiting(link.wait_before)]) }
    task = schedule.plan.tasks[link.row]
    days = if task.is_done() { "" } else { "{records.days_to_do(task)}d" }
    rows.push([range(schedule.timing(link.row).earliest), days, title_in_chain(task)])
  }

  unicode.format_table(rows, [:left, :right])
}
