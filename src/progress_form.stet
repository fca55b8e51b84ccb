// The dialog in which a task's progress is typed, and the reading of what was typed.
import time { Date }
import extra/term_ui as ui
import ./calendar { max_days }
import ./plan { Done, Progress, Task, TaskId, UnderWay }
import ./task_form { Field, Mistake, input, parse_length }
import ./task_table { alarm_style }

pub data ProgressForm {
  id: TaskId,
  row: Size,
  started: Text = "",
  ended: Text = "",
  days_left: Text = "",
  error: Text = "",
}

pub fn ProgressForm.for_task(task: Task, row: Size) -> ProgressForm {
  empty = ProgressForm { id: task.id, row }
  match task.progress {
    none => empty
    some(:under_way(record)) => ProgressForm {
      ..empty,
      started: record.started.text(),
      days_left: "{record.days_left}",
    }
    some(:done(record)) => ProgressForm {
      ..empty,
      started: record.started.text(),
      ended: record.ended.text(),
    }
  }
}

// Returns none for a task that hasn't started. Whether the plan can have these dates is decided
// when it's scheduled.
pub fn ProgressForm.to_progress(self) -> Progress? {
  if @started.is_blank() {
    if @ended.is_blank() and @days_left.is_blank() { return none }
    fail Mistake { field: :started, message: "Fill in Started, or leave all three empty." }
  }

  started = parse_date(:started, @started)
  if @ended.is_blank() == @days_left.is_blank() {
    fail Mistake { field: :ended, message: "Fill in either Ended or Days left, and not both." }
  }

  if @ended.is_blank() {
    days_left = parse_length(@days_left.trim()) else fail Mistake {
      field: :days_left,
      message: "Days left must be a whole number from 1 to {max_days.with_commas()}.",
    }

    return Progress.under_way(UnderWay { started, days_left })
  }

  ended = parse_date(:ended, @ended)
  if ended.day_number() < started.day_number() {
    fail Mistake { field: :ended, message: "Task {@id} can't have ended before it started." }
  }

  Progress.done(Done { started, ended })
}

fn parse_date(field: Field, typed: Str) -> Date {
  Date.parse(typed.trim()) else fail Mistake {
    field,
    message: "{field.title} must be a real date, written as YYYY-MM-DD.",
  }
}

pub type Outcome = open | canceled | entered(Progress?)

pub fn ProgressForm.show(edit self) -> Outcome {
  var outcome = Outcome.open
  ui.dialog("progress", "Progress of task {@id}", width: :fixed(68), children: () => {
    entered = [
      input(:started, edit @started),
      input(:ended, edit @ended),
      input(:days_left, edit @days_left),
    ]
    ui.label("")
    ui.text("Tab next field   Ctrl-U clear   Enter save   Esc cancel", style: ui.theme().muted)
    if not @error.is_empty() { ui.text(@error, style: alarm_style) }

    if ui.is_pressed(:escape) { outcome = :canceled }
    if entered.has(true) {
      outcome = Outcome.entered(@to_progress()) catch mistake {
        @error = mistake.message
        ui.focus(mistake.field.name)
        Outcome.open
      }
    }
  })

  outcome
}
