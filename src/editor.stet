// Applies edits to a plan, says what each did to the project's finish, and can undo them.
import time { Date }
import ./baseline { Comparison }
import ./catch_up
import ./plan { Plan, Progress, Task, TaskId }
import ./schedule { Schedule }
import ./wording

// An edit names a task by its row.
pub type Edit =
  | add_task(Task)
  | replace_task(row: Size, Task)
  | set_progress(row: Size, Progress?)
  | delete_task(row: Size)
  | swap_rows(Size, Size)
  | set_start(Date)
  | set_status_date(Date?)
  // The date can't be before the present status date.
  | catch_up(Date)
  | add_holidays(List<Date>)
  | remove_holiday(Date)
  | save_baseline

// The plan after one edit, and all that's worked out from it.
pub type Version {
  pub readonly schedule: Schedule,
  pub readonly comparison: Comparison?,
  description: Text,
}
  claim baseline.describes(@comparison, @schedule)

fn Version.new(take plan: Plan, description: Str) -> Version {
  claim if succeeds { result.schedule.plan == plan } else { Schedule.new(plan) fails }

  schedule = Schedule.new(plan)
  Version { comparison: baseline.compare(schedule), schedule, description }
}

// Versions are frozen because the screen's loop copies the whole state for each key.
pub type Editor {
  pub readonly current: Frozen<Version>,
  pub readonly past: List<Frozen<Version>> = [],
  undone: List<Frozen<Version>> = [],
}

pub fn Editor.new(take plan: Plan) -> Editor {
  Editor { current: Frozen.of(Version.new(plan, "")) }
}

pub fn Editor.plan(self) -> read Plan { @current.schedule.plan }

// Returns a sentence that says what changed, and what that did to the finish.
pub fn Editor.apply(edit self, change: Edit) -> Text {
  // **Nothing is lost.** A refused edit changes nothing, and any other can be undone.
  claim if fails { identical(self, old self) }
  claim identical(self, old self) or identical(@past, old @past + [old @current])

  // **An edit is made** unless the plan that it leads to can't be scheduled.
  spec wanted = edited((old @current).schedule, change)
  claim if succeeds { @plan() == wanted } else { Schedule.new(wanted) fails }

  plan = edited(@current.schedule, change)
  if plan == @plan() { return "Nothing changed." }

  next = Version.new(plan, describe(@plan(), change))
  advice = if changes_estimate(@plan(), change) { " Days moves no date now: use p." } else { "" }
  outcome = "{next.description}: {effect_on_finish(@current.schedule, next.schedule)}.{advice}"
  @past.push(replace(edit @current, Frozen.of(next)))
  @undone.clear()
  outcome
}

pub fn edited(schedule: Schedule, change: Edit) -> Plan {
  var plan = copy schedule.plan
  match change {
    :add_task(task) => plan.tasks.push(task)
    :replace_task(row, task) => plan.tasks[row] = task
    :set_progress(row, progress) => plan.tasks[row].progress = progress
    :delete_task(row) => {
      deleted = plan.tasks.remove(row)
      for edit task in plan.tasks { task.after.retain(before => before.task != deleted.id) }
    }
    :swap_rows(a, b) => plan.tasks.swap(a, b)
    :set_start(date) => plan.start = date
    :set_status_date(date) => plan.status_date = date
    :catch_up(date) => plan = catch_up.as_planned(schedule, date)
    :add_holidays(dates) => {
      plan.holidays.extend(dates)
      plan.holidays.sort_by(date => date.day_number())
      plan.holidays.dedup()
    }
    :remove_holiday(date) => plan.holidays.retain(holiday => holiday != date)
    :save_baseline => plan.baseline = baseline.capture(schedule)
  }

  plan
}

// Whether the edit changes the Days of a task that has started.
fn changes_estimate(before: Plan, change: Edit) -> Bool {
  :replace_task(row, task) = change else return false
  task.progress is not none and task.days != before.tasks[row].days
}

fn describe(before: Plan, change: Edit) -> Text {
  match change {
    :add_task(task) => "Added task {task.id}"
    :replace_task(row, task) if Task { ..before.tasks[row], days: task.days } == task =>
      describe_days(task)
    :replace_task(_, task) => "Changed task {task.id}"
    :set_progress(row, progress) => "Task {before.tasks[row].id} {describe_progress(progress)}"
    :delete_task(row) => {
      id = before.tasks[row].id
      is_followed = before.tasks.any(task => task.after.any(link => link.task == id))
      if is_followed { "Deleted task {id} and its links" } else { "Deleted task {id}" }
    }
    :swap_rows(row, _) => "Reordered task {before.tasks[row].id}"
    :set_start(date) => "Start set to {date}"
    :set_status_date(some(date)) => "Status date set to {date}"
    :set_status_date(none) => "Removed the status date"
    :catch_up(date) => "Recorded work as planned to {date}"
    :add_holidays([date]) => "Added holiday {date}"
    :add_holidays(dates) => "Added {dates.size} holidays"
    :remove_holiday(date) => "Removed holiday {date}"
    :save_baseline => "Saved the baseline"
  }
}

fn describe_days(task: Task) -> Text {
  days = task.days.with_noun("day", "days")
  if task.progress is none {
    "Task {task.id} takes {days}"
  } else {
    "Task {task.id}'s first estimate is {days}"
  }
}

fn describe_progress(progress: Progress?) -> Text {
  match progress {
    none => "hasn't started"
    some(:under_way(record)) => "has {wording.days_left(record.days_left)}"
    some(:done(_)) => "is done"
  }
}

fn effect_on_finish(before: Schedule, after: Schedule) -> Text {
  finish = after.finish else return "there are no tasks"
  was = before.finish else return "the finish is {wording.long_date(finish)}"
  if was == finish { return "the finish stays {wording.long_date(finish)}" }

  shift = wording.shift(after.finish_shift(was, finish))
  "the finish is {shift}, {wording.long_date(finish)}"
}

pub fn Editor.undo(edit self) -> Text {
  // It goes back by just one version, and keeps the one that it leaves.
  claim if (old @past).is_empty() {
    identical(self, old self)
  } else {
    identical(@past + [@current], old @past) and identical(@undone, old @undone + [old @current])
  }

  previous = @past.pop() else return "There's nothing to undo."
  outcome =
    "Undone ({@current.description}): {effect_on_finish(@current.schedule, previous.schedule)}."
  @undone.push(replace(edit @current, previous))
  outcome
}

pub fn Editor.redo(edit self) -> Text {
  claim if (old @undone).is_empty() {
    identical(self, old self)
  } else {
    identical(@undone + [@current], old @undone) and identical(@past, old @past + [old @current])
  }

  next = @undone.pop() else return "There's nothing to redo."
  outcome = "Redone ({next.description}): {effect_on_finish(@current.schedule, next.schedule)}."
  @past.push(replace(edit @current, next))
  outcome
}

// Lists this session's edits, the latest first, with a > beside each that moved the finish.
pub fn Editor.history(self) -> Text {
  if @past.is_empty() { return "There have been no edits in this session." }

  var lines = "", after = @current
  for before in reverse @past {
    mark = if before.schedule.finish == after.schedule.finish { " " } else { ">" }
    lines.add("{mark} {after.description}: {effect_on_finish(before.schedule, after.schedule)}.\n")
    after = before
  }

  lines
}

// Returns a number for a new task, or none if a file has used the largest. It skips the baseline's
// numbers too, or a new task would be compared with a deleted one.
pub fn Editor.unused_id(self) -> TaskId? {
  var highest = 0
  for task in @plan().tasks { highest = max(highest, task.id) }
  if @plan().baseline is some(saved) {
    for dates in saved { highest = max(highest, dates.task) }
  }

  TaskId.of(try highest.checked_add(1))
}
