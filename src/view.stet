// The main screen and its keys.
import extra/term_ui as ui
import extra/tui { Run, Style }
import ./app { App, SaveError }
import ./bars
import ./editor { Version }
import ./explain
import ./help
import ./holiday_list
import ./layout { Heights, least_columns, least_rows }
import ./paragraph
import ./schedule { Schedule }
import ./styles { alarm_style, moved_style }
import ./task_table
import ./wording

pub const save_delay = 50ms

// In a narrower window, the list of keys may take a second line.
const columns_for_keys = 80

// This runs again after every key, so it changes the state only inside a handler.
pub fn show(edit app: App) {
  ui.with_size((columns, rows) => {
    // A widget that isn't drawn forgets its cursor, focus and scrolling. So in a window that's too
    // small they're all still there, but have no rows and are covered up.
    is_hidden = columns < least_columns or rows < least_rows
    (width, height) = (max(columns, least_columns), max(rows, least_rows))
    ui.column(height: if is_hidden { :fixed(0) } else { :fill }, children: () => {
      contents(edit app, width, height, is_hidden)
    })

    dialogs(edit app, width, height)
    if is_hidden { too_small() }
  })

  // A save is an event of its own. If it ran in the edit's, a panic would take the edit back after
  // the file had changed.
  if app.is_save_due and ui.every("save", save_delay) { app.save() }
}

fn contents(edit app: App, width: Size, height: Size, is_hidden: Bool) {
  if edit app.mode is :reading(page) {
    if not page.show() { app.mode = :tasks }
    if ui.is_pressed(:char('!')) { app.open_chain(app.next_late_row()) }
    return ui.key_help()
  }

  has_room_for_keys = main_screen(edit app, width, height, is_hidden)
  handle_keys(edit app, width)
  if not has_room_for_keys { return }
  if app.mode is :tasks { ui.key_help() } else { ui.label("") }
}

// The dialog takes every key and click, and the overlay hides it and any others.
fn too_small() {
  ui.dialog("too small", "", () => {
    if ui.is_pressed(:char('q')) { ui.quit() }
  })

  ui.overlay(:top_left, width: :fill, height: :fill, children: () => {
    ui.text("Window too small: {least_columns} by {least_rows} is needed.")
  })
}

fn dialogs(edit app: App, width: Size, height: Size) {
  if edit app.mode is :typing_task(form) {
    row = form.row
    match form.show(width, height) {
      :open => {}
      :canceled => app.mode = :tasks
      :refused(reason) => app.refuse(reason)
      :entered(task) => app.enter_task(row, task)
    }
  }

  if edit app.mode is :typing_progress(form) {
    row = form.row
    match form.show() {
      :open => {}
      :canceled => app.mode = :tasks
      :refused(reason) => app.refuse(reason)
      :entered(progress) => app.enter_progress(row, progress)
    }
  }

  if edit app.mode is :asking(prompt) {
    match prompt.show() {
      :open => {}
      :canceled => app.mode = if prompt.question == :holidays { :holidays(0) } else { :tasks }
      :entered => app.answer(prompt.question, prompt.typed)
    }
  }

  if app.mode is :confirming(replacement) and replacement.show() is some(is_agreed) {
    app.answer_replacement(replacement, is_agreed)
  }

  if edit app.mode is :holidays(selected) {
    match holiday_list.show(app.editor.plan().holidays, edit selected) {
      :open => {}
      :closed => app.mode = :tasks
      :add => app.ask(:holidays)
      :delete(date) => _ = app.apply(:remove_holiday(date))
    }
  }
}

// Draws all but the list of keys, and returns whether there's room for that.
fn main_screen(edit app: App, width: Size, height: Size, is_hidden: Bool) -> Bool {
  version = app.editor.current
  late_row = app.late_row_from(app.selected)
  (top, alarm) =
    (heading(version.value, width), late_row.map(row => deadline_alarm(version.schedule, row)))
  details = if app.selected_task() is none {
    ["There are no tasks yet. Press a to add one."]
  } else {
    explain.details(version.value, app.selected, width)
  }

  heights = layout.share(height, Heights {
    heading: paragraph.styled_height(top, width),
    alarm: alarm.map(text => paragraph.height(text, width)) else 0,
    notice: paragraph.height(app.notice.text, width),
    save_error: app.save_error.map(error => paragraph.height(not_saved(error), width)) else 0,
    rules: 2,
    keys: if width >= columns_for_keys { 1 } else { 2 },
    details: details.size,
    chain: if late_row is none { 0 } else { 2 },
  })

  ui.column(height: :fixed(heights.heading), children: () => ui.styled_text(top))
  if heights.rules > 0 { ui.separator() }
  if is_hidden {
    task_table.keep_place(version.value, width)
  } else {
    app.selected = task_table.show(version.value, app.selected, width)
  }

  if heights.rules > 0 { ui.separator() }
  for line in details[..heights.details] { ui.label(line) }
  if alarm is some(text) { paragraph.show(text, heights.alarm, alarm_style) }
  if late_row is some(row) and heights.chain > 0 {
    // Each task takes several columns, so this many overflow two lines.
    chain = explain.chain_in_brief(version.schedule, row, max_tasks: width)
    ui.column(height: :at_most(heights.chain), padding: (2, 0), () => {
      ui.text(chain, style: Style { color: :red })
    })
  }

  if app.save_error is some(error) { show_save_error(error, width, heights.save_error) }
  paragraph.show(
    app.notice.text,
    heights.notice,
    if app.notice.is_refusal { alarm_style } else { Style {} },
  )
  heights.keys > 0
}

fn deadline_alarm(schedule: Schedule, row: Size) -> Text {
  others = schedule.late_rows().size - 1
  more = if others > 0 { " (+{others} more)" } else { "" }
  "! {explain.missed_deadline(schedule, row)}{more}"
}

// The status date comes last, and takes a line of its own sooner than be split between two.
fn heading(version: Version, width: Size) -> List<Run> {
  dates = project_dates(version)
  as_of = wording.as_of(version.schedule.plan.status_date else return dates)
  joined = dates + [Run { text: "   {as_of}" }]
  is_room = paragraph.styled_height(joined, width) == paragraph.styled_height(dates, width)
  if is_room { joined } else { dates + [Run { text: "\n{as_of}" }] }
}

fn project_dates(version: Version) -> List<Run> {
  start = wording.long_date(version.schedule.plan.start.day_number())
  finish = version.schedule.finish else return [Run { text: "Start {start}" }]
  moved = version.comparison?.finish is some(was) and was != finish
  [
    Run { text: "Start {start}   " },
    Run { text: "Finish {wording.long_date(finish)}   ", style: Style { bold: true } },
    Run { text: version.against_baseline(), style: if moved { moved_style } else { Style {} } },
  ]
}

fn not_saved(error: SaveError) -> Text {
  kept = if error.kept_in is some(name) { "\nKept in {name}." } else { "" }
  "Not saved: {error.reason}{kept}"
}

// A reason that has no room loses its start, since a long one is a path and then the cause.
fn show_save_error(error: SaveError, width: Size, height: Size) {
  if paragraph.height(not_saved(error), width) <= height {
    return paragraph.show(not_saved(error), height, alarm_style)
  }

  ending = error.reason.last_bytes(width - tui.display_width("Not saved: …"))
  paragraph.show(not_saved(SaveError { ..error, reason: "…{ending}" }), height, alarm_style)
}

fn handle_keys(edit app: App, width: Size) {
  if ui.is_pressed(:char('a'), help: "add") { app.begin_adding() }
  if ui.is_pressed(:char('e'), help: "edit") or ui.is_pressed(:enter) { app.begin_editing() }
  if ui.is_pressed(:char('d')) { app.delete_selected() }
  if ui.is_pressed(:char('K')) { app.move_selected(-1) }
  if ui.is_pressed(:char('J')) { app.move_selected(1) }
  if ui.is_pressed(:char('+')) or ui.is_pressed(:char('=')) { app.lengthen(1) }
  if ui.is_pressed(:char('-')) { app.lengthen(-1) }
  if ui.is_pressed(:char('s')) { app.ask(:start) }
  if ui.is_pressed(:char('t')) { app.ask(:status_date) }
  if ui.is_pressed(:char('T')) { app.ask(:catch_up) }
  if ui.is_pressed(:char('p')) { app.begin_recording() }
  if ui.is_pressed(:char('h'), help: "holidays") { app.mode = :holidays(0) }
  if ui.is_pressed(:char('b'), help: "baseline") { _ = app.apply(:save_baseline) }
  if ui.is_pressed(:char('x'), help: "export") { app.ask(:export) }
  if ui.is_pressed(:char('u'), help: "undo") { app.undo() }
  if ui.is_pressed(:char('r')) { app.redo() }
  chain_help = if app.late_row_from(0) is none { "" } else { "chain" }
  if ui.is_pressed(:char('!'), help: chain_help) { app.open_chain(app.late_row_from(app.selected)) }
  if ui.is_pressed(:char('g')) {
    app.open_page("Bars", bars.chart(app.editor.current.schedule, width))
  }

  if ui.is_pressed(:char('l')) {
    app.open_page("Edits (> moved the finish)", app.editor.history())
  }

  if ui.is_pressed(:char('?'), help: "help") { app.open_page("Help", help.text) }
  if ui.is_pressed(:char('q'), help: "quit") { ui.quit() }
}
