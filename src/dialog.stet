// What the forms and the other dialogs have in common: their box, and the lines at the foot of it.
import extra/term_ui as ui
import ./styles { alarm_style }

const columns = 68

// What the border takes of a dialog's width and height.
const border_columns = 4
const border_rows = 2

pub fn show(name: Str, title: Str, children: fn()) {
  ui.dialog(name, title, width: :fixed(columns), children: children)
}

// The columns and rows that a dialog's contents can have, in a window of this size.
pub fn room(width: Size, height: Size) -> (Int, Int) {
  (min(width, columns) - border_columns, height - border_rows)
}

pub fn show_hint(hint: Str) { ui.text(hint, style: ui.theme().muted) }

// It takes no row if it's empty.
pub fn show_error(error: Str) {
  if not error.is_empty() { ui.text(error, style: alarm_style) }
}
