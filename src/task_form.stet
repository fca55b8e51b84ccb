// The dialog in which a task is typed, and the reading of what was typed.
import time { Date }
import unicode
import extra/term_ui as ui
import ./calendar { Length, max_days }
import ./network { Wait }
import ./paragraph
import ./plan { Name, Predecessor, Progress, Task, TaskId }
import ./task_table { alarm_style }
import ./wording

pub data TaskForm {
  id: TaskId,
  // The row that's being changed, or none for a new task.
  row: Size? = none,
  task: Text = "",
  days: Text = "",
  after: Text = "",
  deadline: Text = "",
  not_before: Text = "",
  // This isn't typed here, and is only kept.
  progress: Progress? = none,
  error: Text = "",
}

// The last three are in the form for a task's progress.
pub table Field | title: Str   | hint: Str {
  task          | "Task"       | "what has to be done"
  days          | "Days"       | "working days"
  after         | "After"      | "task numbers, as in 1 3+5"
  deadline      | "Deadline"   | "YYYY-MM-DD, or leave blank"
  not_before    | "Not before" | "YYYY-MM-DD, or leave blank"
  started       | "Started"    | "YYYY-MM-DD, once it has started"
  ended         | "Ended"      | "YYYY-MM-DD, if it's done"
  days_left     | "Days left"  | "working days, if it's under way"
}

pub data Mistake { field: Field, message: Text }

pub fn TaskForm.for_task(task: Task, row: Size) -> TaskForm {
  TaskForm {
    id: task.id,
    row,
    task: task.name,
    days: "{task.days}",
    after: wording.predecessors(task.after),
    deadline: if task.deadline is some(date) { date.text() } else { "" },
    not_before: if task.not_before is some(date) { date.text() } else { "" },
    progress: task.progress,
  }
}

pub fn TaskForm.to_task(self) -> Task {
  name = Name.of("{unicode.trim(@task)}") else fail Mistake {
    field: :task,
    message: "A task needs a name, with no tabs or control characters.",
  }

  days = parse_length(@days.trim()) else fail Mistake {
    field: :days,
    message: "Days must be a whole number from 1 to {max_days.with_commas()}.",
  }

  after = items(@after).map(item => parse_predecessor(item) else fail Mistake {
    field: :after,
    message: "Can't read \"{item}\". Write a task's number, as in 3, or add a wait, as in 3+5.",
  })

  deadline = optional_date(:deadline, @deadline, "A deadline")
  not_before = optional_date(:not_before, @not_before, "Not before")
  Task { id: @id, name, days, after, deadline, not_before, progress: @progress }
}

// Returns none if the field is blank. `subject` is what a mistake's message calls it.
fn optional_date(field: Field, typed: Str, subject: Str) -> Date? {
  if typed.is_blank() { return none }
  Date.parse(typed.trim())
    else fail Mistake { field, message: "{subject} must be a real date, written as YYYY-MM-DD." }
}

// Splits at spaces and commas.
pub fn items(typed: Str) -> List<Text> { typed.replace(",", " ").words().map(word => "{word}") }

pub fn parse_length(typed: Str) -> Length? { Length.of(try typed.parse_digits(10)) }

fn parse_predecessor(item: Str) -> Predecessor? {
  (number, wait) = item.cut('+')
  Predecessor {
    task: try TaskId.of(try number.parse_digits(10)),
    wait: try Wait.of(try (wait else "0").parse_digits(10)),
  }
}

pub type Outcome = open | canceled | entered(Task)

const dialog_columns = 68

// What the dialog's border takes of its width, and the rows of the border, the fields and the
// hints.
const border_columns = 4
const fixed_rows = 9

// `width` and `height` are the window's.
pub fn TaskForm.show(edit self, width: Size, height: Size) -> Outcome {
  var outcome = Outcome.open
  title = if @row is none { "New task {@id}" } else { "Task {@id}" }
  ui.dialog("task", title, width: :fixed(dialog_columns), children: () => {
    entered = [
      input(:task, edit @task),
      input(:days, edit @days),
      input(:after, edit @after),
      input(:deadline, edit @deadline),
      input(:not_before, edit @not_before),
    ]

    // Without this row, the smallest window has room for a reason of three lines.
    if @progress is not none and @has_spare_row(width, height) {
      ui.label("Days is only the first estimate now: use p.")
    } else if @error.is_empty() {
      ui.label("")
    }

    ui.text("3+5 means after task 3 and a wait of 5 calendar days.", style: ui.theme().muted)
    ui.text("Tab next field   Enter save   Esc cancel", style: ui.theme().muted)
    if not @error.is_empty() { ui.text(@error, style: alarm_style) }

    if ui.is_pressed(:escape) { outcome = :canceled }
    if entered.has(true) {
      outcome = Outcome.entered(@to_task()) catch mistake {
        @error = mistake.message
        ui.focus(mistake.field.name)
        Outcome.open
      }
    }
  })

  outcome
}

fn TaskForm.has_spare_row(self, width: Size, height: Size) -> Bool {
  fixed_rows + paragraph.height(@error, min(width, dialog_columns) - border_columns) < height
}

// Returns true at Enter.
pub fn input(field: Field, edit typed: Text) -> Bool {
  var is_entered = false
  ui.row(() => {
    ui.label(field.title, width: :fixed(11))
    is_entered = ui.text_input(field.name, edit typed, placeholder: field.hint)
  })

  is_entered
}
