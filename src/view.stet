// The main screen and its keys.
import extra/term_ui as ui
import extra/tui { Run, Style }
import ./app { App, Replacement }
import ./bars
import ./editor { Version }
import ./explain
import ./task_table { alarm_style, moved_style }
import ./wording

const help = """
  Up, Down   choose a task                  b   save the dates as the baseline
  a          add a task                     l   list the edits and their effects
  e, Enter   edit the task                  !   show the next missed deadline
  + -        a day longer or shorter        g   show the bars
  d          delete the task                x   export to a text file
  K J        move the row up or down        s   set the project's start
  u r        undo, redo                     h   list, add and delete holidays
  q          quit (each edit is saved as it's made)

  *          critical: the task has no slack
  !          the task misses its deadline
  After      the tasks it follows; 3+5 is task 3, then 5 calendar days' wait
  Start, End          the earliest dates
  Start by, End by    the latest dates that don't delay the finish
  Slack      the working days it can slip without delaying the finish
  Moved      the working days that its end has moved since the baseline
  """

pub const save_delay = 50ms

// This runs again after every key, so it changes the state only inside a handler.
pub fn show(edit app: App) {
  if edit app.mode is :reading(page) {
    if not page.show() { app.mode = :tasks }
    if ui.is_pressed(:char('!')) { app.open_chain(app.selected + 1) }
  } else {
    main_screen(edit app)
    handle_keys(edit app)
  }

  if app.mode is :tasks | :reading(_) { ui.key_help() } else { ui.label("") }
  dialogs(edit app)

  // A save is an event of its own. If it ran in the edit's, a panic would take the edit back after
  // the file had changed.
  if app.is_save_due and ui.every("save", save_delay) { app.save() }
}

fn dialogs(edit app: App) {
  if edit app.mode is :typing_task(form) {
    row = form.row
    match form.show() {
      :open => {}
      :canceled => app.mode = :tasks
      :entered(task) => app.enter_task(row, task)
    }
  }

  if edit app.mode is :asking(prompt) {
    match prompt.show() {
      :open => {}
      :canceled => app.mode = if prompt.question == :holidays { :holidays(0) } else { :tasks }
      :entered => app.answer(prompt.question, prompt.typed)
    }
  }

  if app.mode is :confirming(replacement) { replacement_dialog(edit app, replacement) }
  if app.mode is :holidays(selected) { holiday_dialog(edit app, selected) }
}

// It has no buttons, since one Enter too many would press the first.
fn replacement_dialog(edit app: App, replacement: Replacement) {
  ui.dialog("replace", "Earlier export", width: :fixed(68), children: () => {
    ui.text("Replace {replacement.name}? What it holds now will be lost.")
    if replacement.has_changed {
      ui.text("It has changed since you were asked.", style: alarm_style)
    }

    ui.text("y replace   n or Esc go back to the name", style: ui.theme().muted)
    if ui.is_pressed(:char('y')) { app.answer_replacement(replacement, is_agreed: true) }
    if ui.is_pressed(:char('n')) or ui.is_pressed(:escape) {
      app.answer_replacement(replacement, is_agreed: false)
    }
  })
}

fn holiday_dialog(edit app: App, was_selected: Size) {
  ui.dialog("holiday list", "Holidays", width: :fixed(40), children: () => {
    holidays = app.editor.plan().holidays
    selected = ui.list("dates", holidays.size, was_selected, height: :fixed(8), item: at => {
      ui.label(wording.long_date(holidays[at].day_number()))
    })

    app.mode = :holidays(selected)
    if ui.is_pressed(:char('a'), help: "add") { app.ask(:holidays) }
    if holidays.get(selected) is some(date) and ui.is_pressed(:char('d'), help: "delete") {
      _ = app.apply(:remove_holiday(date))
    }

    if ui.is_pressed(:escape, help: "back") or ui.is_pressed(:char('q')) { app.mode = :tasks }
    ui.key_help()
  })
}

fn main_screen(edit app: App) {
  heading(app.editor.current.value)
  ui.separator()
  ui.with_size((width, _) => {
    app.selected = task_table.show(app.editor.current.value, app.selected, width)
    if ui.is_pressed(:char('g')) {
      app.open_page("Bars", bars.chart(app.editor.current.schedule, width))
    }
  })

  ui.separator()
  if app.selected_task() is not none {
    for line in explain.details(app.editor.current.value, app.selected) { ui.label(line) }
  } else {
    ui.label("There are no tasks yet. Press a to add one.")
  }

  deadline_alarm(app)
  status(app)
}

fn deadline_alarm(app: App) {
  row = app.late_row_from(app.selected) else return
  schedule = app.editor.current.schedule
  others = schedule.late_rows().size - 1
  more = if others > 0 { " (+{others} more)" } else { "" }
  ui.label("! {explain.missed_deadline(schedule, row)}{more}", style: alarm_style)
  ui.column(height: :at_most(2), padding: (2, 0), () => {
    ui.text(explain.chain_in_brief(schedule, row), style: Style { color: :red })
  })
}

fn heading(version: Version) {
  start = wording.long_date(version.schedule.plan.start.day_number())
  finish = version.schedule.finish else return ui.label("Start {start}")
  moved = version.comparison?.finish is some(was) and was != finish
  ui.styled_text([
    Run { text: "Start {start}   " },
    Run { text: "Finish {wording.long_date(finish)}   ", style: Style { bold: true } },
    Run { text: version.against_baseline(), style: if moved { moved_style } else { Style {} } },
  ])
}

fn status(app: App) {
  if app.save_error is some(error) {
    ui.text("Not saved: {error.reason}", style: alarm_style)
    if error.kept_in is some(name) { ui.text("Kept in {name}.", style: alarm_style) }
  }

  ui.text(app.notice.text, style: if app.notice.is_refusal { alarm_style } else { Style {} })
}

fn handle_keys(edit app: App) {
  if ui.is_pressed(:char('a'), help: "add") { app.begin_adding() }
  if ui.is_pressed(:char('e'), help: "edit") or ui.is_pressed(:enter) { app.begin_editing() }
  if ui.is_pressed(:char('d')) { app.delete_selected() }
  if ui.is_pressed(:char('K')) { app.move_selected(-1) }
  if ui.is_pressed(:char('J')) { app.move_selected(1) }
  if ui.is_pressed(:char('+')) or ui.is_pressed(:char('=')) { app.lengthen(1) }
  if ui.is_pressed(:char('-')) { app.lengthen(-1) }
  if ui.is_pressed(:char('s')) { app.ask(:start) }
  if ui.is_pressed(:char('h'), help: "holidays") { app.mode = :holidays(0) }
  if ui.is_pressed(:char('b'), help: "baseline") { _ = app.apply(:save_baseline) }
  if ui.is_pressed(:char('x'), help: "export") { app.ask(:export) }
  if ui.is_pressed(:char('u'), help: "undo") { app.undo() }
  if ui.is_pressed(:char('r')) { app.redo() }
  chain_help = if app.late_row_from(0) is none { "" } else { "chain" }
  if ui.is_pressed(:char('!'), help: chain_help) { app.open_chain(app.selected) }
  if ui.is_pressed(:char('l')) {
    app.open_page("Edits (> moved the finish)", app.editor.history())
  }

  if ui.is_pressed(:char('?'), help: "help") { app.open_page("Help", help) }
  if ui.is_pressed(:char('q'), help: "quit") { ui.quit() }
}
