// Draws the table of tasks and all that's around it, in as many rows as `layout` gives each part.
import extra/term_ui as ui
import extra/tui { Run, Style }
import ./app { App, Notice, SaveError }
import ./chains
import ./details
import ./heading
import ./layout { Heights }
import ./paragraph
import ./schedule { Schedule }
import ./styles { alarm_style }
import ./task_table

// There's a line above the table, and one below it.
const rule_rows = 2

// In a window that's narrower than this, the list of keys may take a second line.
const columns_for_keys = 80
const wrapped_key_rows = 2

// The short chain is indented under its missed deadline, and cut off after so many rows.
const chain_indent = 2
const chain_rows = 2

// What's said above and below the table.
data Texts {
  heading: List<Run>,
  details: List<Text>,
  // The missed deadline that's shown, if there is one.
  late_row: Size?,
  alarm: Text?,
  save_error: SaveError?,
  notice: Notice,
}

// Returns the row that's now selected. While the screen is hidden, that can't change.
pub fn show(app: App, width: Size, height: Size, is_hidden: Bool) -> Size {
  version = app.editor.current.value
  texts = gather(app, width)
  heights = layout.share(height, texts.measure(width))

  ui.column(height: :fixed(heights.heading), children: () => ui.styled_text(texts.heading))
  if heights.rules > 0 { ui.separator() }
  selected = if is_hidden {
    task_table.keep_place(version, width)
    app.selected
  } else {
    task_table.show(version, app.selected, width)
  }

  if heights.rules > 0 { ui.separator() }
  texts.show_below_table(version.schedule, heights, width)
  if heights.keys > 0 {
    if app.mode is :tasks { ui.key_help() } else { ui.label("") }
  }

  selected
}

fn gather(app: App, width: Size) -> Texts {
  version = app.editor.current.value
  late_row = app.late_row_from(app.selected)
  lines: List<Text> = if app.selected_task() is none {
    ["There are no tasks yet. Press a to add one."]
  } else {
    details.lines(version, app.selected, width)
  }

  Texts {
    heading: heading.runs(version, width),
    details: lines,
    late_row,
    alarm: late_row.map(row => deadline_alarm(version.schedule, row)),
    save_error: app.save_error,
    notice: app.notice,
  }
}

// Returns the rows that each part would like.
fn Texts.measure(self, width: Size) -> Heights {
  Heights {
    heading: paragraph.styled_height(@heading, width),
    alarm: @alarm.map(text => paragraph.height(text, width)) else 0,
    notice: paragraph.height(@notice.text, width),
    save_error: @save_error.map(error => paragraph.height(not_saved(error), width)) else 0,
    rules: rule_rows,
    keys: if width >= columns_for_keys { 1 } else { wrapped_key_rows },
    details: @details.size,
    chain: if @late_row is none { 0 } else { chain_rows },
  }
}

fn Texts.show_below_table(self, schedule: Schedule, heights: Heights, width: Size) {
  for line in @details[..heights.details] { ui.label(line) }
  if @alarm is some(text) { paragraph.show(text, heights.alarm, alarm_style) }
  if @late_row is some(row) and heights.chain > 0 {
    show_chain(schedule, row, width, heights.chain)
  }

  if @save_error is some(error) { show_save_error(error, width, heights.save_error) }
  paragraph.show(
    @notice.text,
    heights.notice,
    if @notice.is_refusal { alarm_style } else { Style {} },
  )
}

// A chain can be as long as the plan, so it's only traced once it has rows to go in.
fn show_chain(schedule: Schedule, row: Size, width: Size, height: Size) {
  // Each task takes several columns, so this many overflow the chain's rows.
  chain = chains.in_brief(schedule, row, max_tasks: width)
  ui.column(height: :at_most(height), padding: (chain_indent, 0), () => {
    ui.text(chain, style: Style { color: :red })
  })
}

fn deadline_alarm(schedule: Schedule, row: Size) -> Text {
  others = schedule.late_rows().size - 1
  more = if others > 0 { " (+{others} more)" } else { "" }
  "! {chains.missed_deadline(schedule, row)}{more}"
}

fn not_saved(error: SaveError) -> Text {
  kept = if error.kept_in is some(name) { "\nKept in {name}." } else { "" }
  "Not saved: {error.reason}{kept}"
}

// A reason that has no room loses its start, since a long one is a path and then the cause.
fn show_save_error(error: SaveError, width: Size, height: Size) {
  if paragraph.height(not_saved(error), width) <= height {
    return paragraph.show(not_saved(error), height, alarm_style)
  }

  ending = error.reason.last_bytes(width - tui.display_width("Not saved: …"))
  paragraph.show(not_saved(SaveError { ..error, reason: "…{ending}" }), height, alarm_style)
}
