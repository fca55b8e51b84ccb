// Keys for the tests to send, so that they can name a form's fields and not count tabs.

pub const up = "\x1b[A"
pub const down = "\x1b[B"
pub const right = "\x1b[C"
pub const left = "\x1b[D"
pub const escape = "\x1b"

// Ctrl-U empties a field.
pub const clear = "\x15"

// The example's tasks are in the order of their numbers.
pub fn select(id: Int) -> Text { "\x1b[H" + down.repeat(id - 1) }

// The fields of the task form and of the progress form, and where each is in its own.
pub table Field | place: Size {
  task          | 0
  days          | 1
  after         | 2
  deadline      | 3
  not_before    | 4
  started       | 0
  ended         | 1
  days_left     | 2
}

pub fn tab(from: Field, to: Field) -> Text { "\t".repeat(to.place - from.place) }

// Replaces what's in the field that has the cursor, and presses Enter.
pub fn retype(text: Str) -> Text { "{clear}{text}\r" }

pub fn add_task(
  task: Str,
  days: Str,
  after: Str? = none,
  deadline: Str? = none,
  not_before: Str? = none,
) -> Text {
  "a{fill_in([task, days, after, deadline, not_before])}\r"
}

// Changes these fields of the selected task.
pub fn edit_task(
  task: Str? = none,
  days: Str? = none,
  after: Str? = none,
  deadline: Str? = none,
  not_before: Str? = none,
) -> Text {
  "e{fill_in([task, days, after, deadline, not_before])}\r"
}

// Changes these fields of the selected task's progress.
pub fn edit_progress(started: Str? = none, ended: Str? = none, days_left: Str? = none) -> Text {
  "p{fill_in([started, ended, days_left])}\r"
}

// Types over each field that has a value, and stops in the last of those.
fn fill_in(values: [Str?]) -> Text {
  last = values.find_last_where(value => value is not none) else return ""
  values[..last + 1].map(value => value.map(text => "{clear}{text}") else "").join("\t")
}
