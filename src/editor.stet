// Applies edits to a plan, and can undo them. answers.stet puts what they did into words.
import time { Date }
import ./answers { Description }
import ./baseline { Comparison }
import ./catch_up
import ./plan { Plan, Progress, Task, TaskId }
import ./schedule { Schedule }

// An edit names a task by its row.
pub type Edit =
  | add_task(Task)
  | replace_task(row: Size, Task)
  | set_progress(row: Size, Progress?)
  | delete_task(row: Size)
  | swap_rows(Size, Size)
  | set_start(Date)
  | set_status_date(Date?)
  // The date can't be before the present status date.
  | catch_up(Date)
  | add_holidays(List<Date>)
  | remove_holiday(Date)
  | save_baseline

// The plan after one edit, and all that's worked out from it.
pub type Version {
  pub readonly schedule: Schedule,
  pub readonly comparison: Comparison?,
  pub readonly description: Description,
}
  claim baseline.describes(@comparison, @schedule)

fn Version.new(take plan: Plan, take description: Description) -> Version {
  claim if succeeds { result.schedule.plan == plan } else { Schedule.new(plan) fails }

  schedule = Schedule.new(plan)
  Version { comparison: baseline.compare(schedule), schedule, description }
}

// Versions are frozen because the screen's loop copies the whole state for each key.
pub type Editor {
  pub readonly current: Frozen<Version>,
  pub readonly past: List<Frozen<Version>> = [],
  undone: List<Frozen<Version>> = [],
}

pub fn Editor.new(take plan: Plan) -> Editor {
  Editor { current: Frozen.of(Version.new(plan, Description { name: "" })) }
}

pub fn Editor.plan(self) -> read Plan { @current.schedule.plan }

// What an edit, an undo or a redo came to. Only one that has changed the plan needs a save.
pub data Outcome { answer: Text, has_changed: Bool }

pub fn Editor.apply(edit self, change: Edit) -> Outcome {
  // **Nothing is lost.** A refused edit changes nothing, and any other can be undone.
  claim if fails { identical(self, old self) }
  claim identical(self, old self) or identical(@past, old @past + [old @current])
  claim if succeeds { result.has_changed == (@plan() != (old self).plan()) }

  // **An edit is made** unless the plan that it leads to can't be scheduled.
  spec wanted = edited((old @current).schedule, change)
  claim if succeeds { @plan() == wanted } else { Schedule.new(wanted) fails }

  plan = edited(@current.schedule, change)
  if plan == @plan() {
    return Outcome { answer: answers.nothing_changed, has_changed: false }
  }

  next = Version.new(plan, answers.describe(@plan(), change))
  answer = answers.made(@current.value, next)
  @past.push(replace(edit @current, Frozen.of(next)))
  @undone.clear()
  Outcome { answer, has_changed: true }
}

pub fn edited(schedule: Schedule, change: Edit) -> Plan {
  var plan = copy schedule.plan
  match change {
    :add_task(task) => plan.tasks.push(task)
    :replace_task(row, task) => plan.tasks[row] = task
    :set_progress(row, progress) => plan.tasks[row].progress = progress
    :delete_task(row) => {
      deleted = plan.tasks.remove(row)
      for edit task in plan.tasks { task.after.retain(before => before.task != deleted.id) }
    }
    :swap_rows(a, b) => plan.tasks.swap(a, b)
    :set_start(date) => plan.start = date
    :set_status_date(date) => plan.status_date = date
    :catch_up(date) => plan = catch_up.as_planned(schedule, date)
    :add_holidays(dates) => {
      plan.holidays.extend(dates)
      plan.holidays.sort_by(date => date.day_number())
      plan.holidays.dedup()
    }
    :remove_holiday(date) => plan.holidays.retain(holiday => holiday != date)
    :save_baseline => plan.baseline = baseline.capture(schedule)
  }

  plan
}

pub fn Editor.undo(edit self) -> Outcome {
  // It goes back by just one version, and keeps the one that it leaves.
  claim if (old @past).is_empty() {
    identical(self, old self)
  } else {
    identical(@past + [@current], old @past) and identical(@undone, old @undone + [old @current])
  }

  claim result.has_changed == not (old @past).is_empty()

  previous = @past.pop() else return Outcome { answer: answers.nothing_to_undo, has_changed: false }
  answer = answers.undone(@current.value, previous.value)
  @undone.push(replace(edit @current, previous))
  Outcome { answer, has_changed: true }
}

pub fn Editor.redo(edit self) -> Outcome {
  claim if (old @undone).is_empty() {
    identical(self, old self)
  } else {
    identical(@undone + [@current], old @undone) and identical(@past, old @past + [old @current])
  }

  claim result.has_changed == not (old @undone).is_empty()

  next = @undone.pop() else return Outcome { answer: answers.nothing_to_redo, has_changed: false }
  answer = answers.redone(@current.value, next.value)
  @past.push(replace(edit @current, next))
  Outcome { answer, has_changed: true }
}

// Returns a number for a new task, or none if a file has used the largest. It skips the baseline's
// numbers too, or a new task would be compared with a deleted one.
pub fn Editor.unused_id(self) -> TaskId? {
  var highest = 0
  for task in @plan().tasks { highest = max(highest, task.id) }
  if @plan().baseline is some(saved) {
    for dates in saved { highest = max(highest, dates.task) }
  }

  TaskId.of(try highest.checked_add(1))
}
