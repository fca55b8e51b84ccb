// The dialog in which a task's progress is typed, and the reading of what was typed.
import extra/term_ui as ui
import ./dialog
import ./form { Mistake, Outcome }
import ./plan { Done, Progress, Task, TaskId, UnderWay }

pub data ProgressForm {
  id: TaskId,
  row: Size,
  started: Text = "",
  ended: Text = "",
  days_left: Text = "",
  error: Text = "",
}

table Field | title: Str  | hint: Str {
  started   | "Started"   | "YYYY-MM-DD, once it has started"
  ended     | "Ended"     | "YYYY-MM-DD, if it's done"
  days_left | "Days left" | "working days, if it's under way"
}

const hint = "Tab next field   Ctrl-U clear   Enter save   Esc cancel"

pub fn ProgressForm.for_task(task: Task, row: Size) -> ProgressForm {
  empty = ProgressForm { id: task.id, row }
  match task.progress {
    none => empty
    some(:under_way(record)) => ProgressForm {
      ..empty,
      started: record.started.text(),
      days_left: "{record.days_left}",
    }
    some(:done(record)) => ProgressForm {
      ..empty,
      started: record.started.text(),
      ended: record.ended.text(),
    }
  }
}

// Returns none for a task that hasn't started. Whether the plan can have these dates is decided
// when it's scheduled.
pub fn ProgressForm.to_progress(self) -> Progress? {
  if @started.is_blank() {
    if @ended.is_blank() and @days_left.is_blank() { return none }
    fail Mistake {
      field: Field.started.title,
      message: "Fill in Started, or leave all three empty.",
    }
  }

  started = form.read_date(Field.started.title, @started)
  if @ended.is_blank() == @days_left.is_blank() {
    fail Mistake {
      field: Field.ended.title,
      message: "Fill in either Ended or Days left, and not both.",
    }
  }

  if @ended.is_blank() {
    days_left = form.read_length(Field.days_left.title, @days_left)
    return Progress.under_way(UnderWay { started, days_left })
  }

  ended = form.read_date(Field.ended.title, @ended)
  if ended.day_number() < started.day_number() {
    fail Mistake {
      field: Field.ended.title,
      message: "Task {@id} can't have ended before it started.",
    }
  }

  Progress.done(Done { started, ended })
}

pub fn ProgressForm.show(edit self) -> Outcome<Progress?> {
  var outcome: Outcome<Progress?> = :open
  dialog.show("progress", "Progress of task {@id}", () => {
    entered = Field.all.map(field => form.input(field.title, field.hint, edit @typed(field)))
    ui.label("")
    outcome = form.finish([hint], @error, entered.has(true), () => @to_progress())
  })

  outcome
}

fn ProgressForm.typed(self, field: Field) -> edit Text {
  match field {
    :started => @started
    :ended => @ended
    :days_left => @days_left
  }
}
