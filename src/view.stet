// The main screen and its keys.
import extra/term_ui as ui
import extra/tui { Run, Style }
import ./app { App }
import ./editor { Version }
import ./task_table { alarm_style, moved_style }
import ./wording

// This runs again after every key, so it changes the state only inside a handler.
pub fn show(edit app: App) {
  heading(app.editor.current.value)
  ui.separator()
  ui.with_size((width, _) => {
    app.selected = task_table.show(app.editor.current.value, app.selected, width)
  })

  ui.separator()
  status(app)
  handle_keys(edit app)
  ui.key_help()
}

fn heading(version: Version) {
  start = wording.long_date(version.schedule.plan.start.day_number())
  finish = version.schedule.finish else return ui.label("Start {start}")
  moved = version.comparison?.finish is some(was) and was != finish
  ui.styled_text([
    Run { text: "Start {start}   " },
    Run { text: "Finish {wording.long_date(finish)}   ", style: Style { bold: true } },
    Run { text: version.against_baseline(), style: if moved { moved_style } else { Style {} } },
  ])
}

fn status(app: App) {
  if app.save_error is some(reason) { ui.text("Not saved: {reason}", style: alarm_style) }
  ui.text(app.notice.text, style: if app.notice.is_refusal { alarm_style } else { Style {} })
}

fn handle_keys(edit app: App) {
  if ui.is_pressed(:char('+'), help: "longer") or ui.is_pressed(:char('=')) { app.lengthen(1) }
  if ui.is_pressed(:char('-'), help: "shorter") { app.lengthen(-1) }
  if ui.is_pressed(:char('b'), help: "baseline") { _ = app.apply(:save_baseline) }
  if ui.is_pressed(:char('u'), help: "undo") { app.undo() }
  if ui.is_pressed(:char('r')) { app.redo() }
  if ui.is_pressed(:char('q'), help: "quit") { ui.quit() }
}
