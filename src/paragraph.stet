// Text that runs on to more lines. It's wrapped here as the screen will wrap it.
import unicode
import extra/term_ui as ui
import extra/tui { Run, Style }

// Empty text takes a line too.
pub fn lines(text: Str, width: Size) -> List<Text> {
  if text.is_empty() { return [""] }
  tui.wrap([Run { text }], width).map(runs => "{unicode.trim(runs.map(run => run.text).join(""))}")
}

pub fn height(text: Str, width: Size) -> Size { styled_height([Run { text }], width) }

pub fn styled_height(runs: [Run], width: Size) -> Size { max(tui.wrap(runs, width).size, 1) }

pub fn show(text: Str, rows: Size, style: Style) {
  ui.column(height: :fixed(rows), children: () => ui.text(text, style: style))
}
