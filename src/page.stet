// Text that takes the place of the table, and scrolls both ways.
import extra/term_ui as ui
import extra/tui { Style }

const sideways_step = 20

pub type Page { title: Text, lines: Frozen<List<Text>>, first_column: Size = 0 }

pub fn Page.new(title: Str, text: Str) -> Page {
  Page { title, lines: Frozen.of(text.lines().map(line => "{line}")) }
}

// Returns false when the user closes it.
pub fn Page.show(edit self) -> Bool {
  ui.text(@title, style: Style { bold: true })
  ui.separator()

  // The list is named after the page, so that another page starts at its top.
  lines = @lines.value
  ui.scroll_list(@title, lines.size, at => ui.label(lines[at], first_column: @first_column))
  if ui.is_pressed(:left) { @first_column = max(@first_column - sideways_step, 0) }
  if ui.is_pressed(:right)
      and lines.any(line => tui.display_width(line) > @first_column + sideways_step) {
    @first_column += sideways_step
  }

  not (ui.is_pressed(:escape, help: "back") or ui.is_pressed(:char('q')))
}
