// The dialog in which a task is typed, and the reading of what was typed.
import unicode
import extra/term_ui as ui
import ./dialog
import ./form { Mistake, Outcome }
import ./network { Wait }
import ./paragraph
import ./plan { Name, Predecessor, Progress, Task, TaskId }
import ./wording

pub data TaskForm {
  id: TaskId,
  // The row that's being changed, or none for a new task.
  row: Size? = none,
  task: Text = "",
  days: Text = "",
  after: Text = "",
  deadline: Text = "",
  not_before: Text = "",
  // This isn't typed here, and is only kept.
  progress: Progress? = none,
  error: Text = "",
}

table Field  | title: Str   | hint: Str {
  task       | "Task"       | "what has to be done"
  days       | "Days"       | "working days"
  after      | "After"      | "task numbers, as in 1 3+5"
  deadline   | "Deadline"   | "YYYY-MM-DD, or leave blank"
  not_before | "Not before" | "YYYY-MM-DD, or leave blank"
}

const hints: [Str; 2] = [
  "3+5 means after task 3 and a wait of 5 calendar days.",
  "Tab next field   Enter save   Esc cancel",
]

pub fn TaskForm.for_task(task: Task, row: Size) -> TaskForm {
  TaskForm {
    id: task.id,
    row,
    task: task.name,
    days: "{task.days}",
    after: wording.predecessors(task.after),
    deadline: if task.deadline is some(date) { date.text() } else { "" },
    not_before: if task.not_before is some(date) { date.text() } else { "" },
    progress: task.progress,
  }
}

pub fn TaskForm.to_task(self) -> Task {
  name = Name.of("{unicode.trim(@task)}") else fail Mistake {
    field: Field.task.title,
    message: "A task needs a name, with no tabs or control characters.",
  }

  days = form.read_length(Field.days.title, @days)
  after = items(@after).map(item => parse_predecessor(item) else fail Mistake {
    field: Field.after.title,
    message: "Can't read \"{item}\". Write a task's number, as in 3, or add a wait, as in 3+5.",
  })

  deadline = form.read_optional_date(Field.deadline.title, @deadline, subject: "A deadline")
  not_before = form.read_optional_date(Field.not_before.title, @not_before)
  Task { id: @id, name, days, after, deadline, not_before, progress: @progress }
}

// Splits at spaces and commas.
pub fn items(typed: Str) -> List<Text> { typed.replace(",", " ").words().map(word => "{word}") }

fn parse_predecessor(item: Str) -> Predecessor? {
  (number, wait) = item.cut('+')
  Predecessor {
    task: try TaskId.of(try number.parse_digits(10)),
    wait: try Wait.of(try (wait else "0").parse_digits(10)),
  }
}

// `width` and `height` are the window's.
pub fn TaskForm.show(edit self, width: Size, height: Size) -> Outcome<Task> {
  var outcome: Outcome<Task> = :open
  title = if @row is none { "New task {@id}" } else { "Task {@id}" }
  dialog.show("task", title, () => {
    entered = Field.all.map(field => form.input(field.title, field.hint, edit @typed(field)))

    // Without this row, the smallest window has room for a reason of three lines.
    if @progress is not none and @has_spare_row(width, height) {
      ui.label("Days is only the first estimate now: use p.")
    } else if @error.is_empty() {
      ui.label("")
    }

    outcome = form.finish(hints, @error, entered.has(true), () => @to_task())
  })

  outcome
}

fn TaskForm.typed(self, field: Field) -> edit Text {
  match field {
    :task => @task
    :days => @days
    :after => @after
    :deadline => @deadline
    :not_before => @not_before
  }
}

fn TaskForm.has_spare_row(self, width: Size, height: Size) -> Bool {
  (columns, rows) = dialog.room(width, height)
  hint_rows = hints.sum(hint => paragraph.height(hint, columns))
  Field.all.size + hint_rows + paragraph.height(@error, columns) < rows
}
