// What the task form and the progress form have in common: drawing a field, reading a date or a
// length from one, and refusing a mistake. A field is known by its title.
import time { Date }
import extra/term_ui as ui
import ./calendar { Length, max_days }
import ./dialog

const title_columns = 11

pub data Mistake { field: Text, message: Text }

pub type Outcome<T> = open | canceled | refused(reason: Text) | entered(T)

// Returns true at Enter.
pub fn input(field: Str, hint: Str, edit typed: Text) -> Bool {
  var is_entered = false
  ui.row(() => {
    ui.label(field, width: :fixed(title_columns))
    is_entered = ui.text_input(field, edit typed, placeholder: hint)
  })

  is_entered
}

// Draws the lines below the fields, and acts on Esc and Enter. If `read` finds a mistake, the
// cursor goes to that field.
pub fn finish<T>(
  hints: [Str],
  error: Str,
  is_entered: Bool,
  read: fn() -> T fails Mistake,
) -> Outcome<T> {
  for hint in hints { dialog.show_hint(hint) }
  dialog.show_error(error)

  if ui.is_pressed(:escape) { return :canceled }
  if not is_entered { return :open }
  :entered(read() catch mistake {
    ui.focus(mistake.field)
    return :refused(mistake.message)
  })
}

// `subject` is what a mistake's message calls the field, if that isn't its title.
pub fn read_date(field: Str, typed: Str, subject: Str? = none) -> Date {
  Date.parse(typed.trim()) else fail Mistake {
    field,
    message: "{subject else field} must be a real date, written as YYYY-MM-DD.",
  }
}

pub fn read_optional_date(field: Str, typed: Str, subject: Str? = none) -> Date? {
  if typed.is_blank() { none } else { read_date(field, typed, subject) }
}

pub fn read_length(field: Str, typed: Str) -> Length {
  parse_length(typed.trim()) else fail Mistake {
    field,
    message: "{field} must be a whole number from 1 to {max_days.with_commas()}.",
  }
}

fn parse_length(typed: Str) -> Length? { Length.of(try typed.parse_digits(10)) }
