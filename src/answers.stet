// The sentences that say what an edit, an undo or a redo did, and what that did to the finish.
import ./editor { Edit, Editor, Version }
import ./plan { Plan, Progress, Task }
import ./schedule { Schedule }
import ./wording

pub const nothing_changed = "Nothing changed."
pub const nothing_to_undo = "There's nothing to undo."
pub const nothing_to_redo = "There's nothing to redo."

// An edit has its `name` wherever it's mentioned. The `advice` ends only its own answer.
pub data Description { name: Text, advice: Text? = none }

pub fn describe(before: Plan, change: Edit) -> Description {
  name = match change {
    :add_task(task) => "Added task {task.id}"
    :replace_task(row, task) => return describe_change(before.tasks[row], task)
    :set_progress(row, progress) => "Task {before.tasks[row].id} {describe_progress(progress)}"
    :delete_task(row) => {
      id = before.tasks[row].id
      is_followed = before.tasks.any(task => task.after.any(link => link.task == id))
      if is_followed { "Deleted task {id} and its links" } else { "Deleted task {id}" }
    }
    :swap_rows(row, _) => "Reordered task {before.tasks[row].id}"
    :set_start(date) => "Start set to {date}"
    :set_status_date(some(date)) => "Status date set to {date}"
    :set_status_date(none) => "Removed the status date"
    :catch_up(date) => "Recorded work as planned to {date}"
    :add_holidays([date]) => "Added holiday {date}"
    :add_holidays(dates) => "Added {dates.size} holidays"
    :remove_holiday(date) => "Removed holiday {date}"
    :save_baseline => "Saved the baseline"
  }

  Description { name }
}

// **Rule 13.** The Days of a task that has started are only its first estimate.
fn describe_change(was: Task, now: Task) -> Description {
  is_estimate = now.progress is not none and now.days != was.days
  days = now.days.with_noun("day", "days")
  name = if Task { ..was, days: now.days } != now {
    "Changed task {now.id}"
  } else if is_estimate {
    "Task {now.id}'s first estimate is {days}"
  } else {
    "Task {now.id} takes {days}"
  }

  if is_estimate {
    Description { name, advice: "Days moves no date now: use p." }
  } else {
    Description { name }
  }
}

fn describe_progress(progress: Progress?) -> Text {
  match progress {
    none => "hasn't started"
    some(:under_way(record)) => "has {wording.days_left(record.days_left)}"
    some(:done(_)) => "is done"
  }
}

pub fn made(before: Version, after: Version) -> Text {
  answer = report(after.description.name, before, after)
  if after.description.advice is some(advice) { "{answer} {advice}" } else { answer }
}

pub fn undone(before: Version, after: Version) -> Text {
  report("Undone ({before.description.name})", before, after)
}

pub fn redone(before: Version, after: Version) -> Text {
  report("Redone ({after.description.name})", before, after)
}

// Lists this session's edits, the latest first, with a > beside each that moved the finish.
pub fn history(editor: Editor) -> Text {
  if editor.past.is_empty() { return "There have been no edits in this session." }

  var lines = "", after = editor.current
  for before in reverse editor.past {
    mark = if before.schedule.finish == after.schedule.finish { " " } else { ">" }
    lines.add("{mark} {report(after.description.name, before.value, after.value)}\n")
    after = before
  }

  lines
}

fn report(subject: Str, before: Version, after: Version) -> Text {
  "{subject}: {effect_on_finish(before.schedule, after.schedule)}."
}

fn effect_on_finish(before: Schedule, after: Schedule) -> Text {
  finish = after.finish else return "there are no tasks"
  was = before.finish else return "the finish is {wording.long_date(finish)}"
  if was == finish { return "the finish stays {wording.long_date(finish)}" }

  shift = wording.shift(after.finish_shift(was, finish))
  "the finish is {shift}, {wording.long_date(finish)}"
}
