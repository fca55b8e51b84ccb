// Chooses what the window shows, and says what each key and each dialog's answer does.
import extra/term_ui as ui
import ./answers
import ./app { App }
import ./bars
import ./help
import ./holiday_list
import ./layout { least_columns, least_rows }
import ./main_screen

pub const save_delay = 50ms

// This runs again after every key, so it changes the state only inside a handler.
pub fn show(edit app: App) {
  ui.with_size((columns, rows) => {
    // A widget that isn't drawn forgets its cursor, focus and scrolling. So in a window that's too
    // small they're all still there, but have no rows and are covered up.
    is_hidden = columns < least_columns or rows < least_rows
    (width, height) = (max(columns, least_columns), max(rows, least_rows))
    ui.column(height: if is_hidden { :fixed(0) } else { :fill }, children: () => {
      contents(edit app, width, height, is_hidden)
    })

    dialogs(edit app, width, height)
    if is_hidden { too_small() }
  })

  // A save is an event of its own. If it ran in the edit's, a panic would take the edit back after
  // the file had changed.
  if app.is_save_due and ui.every("save", save_delay) { app.save() }
}

fn contents(edit app: App, width: Size, height: Size, is_hidden: Bool) {
  if edit app.mode is :reading(page) {
    if not page.show() { app.mode = :tasks }
    if ui.is_pressed(:char('!')) { app.open_chain(app.next_late_row()) }
    return ui.key_help()
  }

  app.selected = main_screen.show(app, width, height, is_hidden)
  handle_keys(edit app, width)
}

// The dialog takes every key and click, and the overlay hides it and any others.
fn too_small() {
  ui.dialog("too small", "", () => {
    if ui.is_pressed(:char('q')) { ui.quit() }
  })

  ui.overlay(:top_left, width: :fill, height: :fill, children: () => {
    ui.text("Window too small: {least_columns} by {least_rows} is needed.")
  })
}

fn dialogs(edit app: App, width: Size, height: Size) {
  if edit app.mode is :typing_task(form) {
    row = form.row
    match form.show(width, height) {
      :open => {}
      :canceled => app.mode = :tasks
      :refused(reason) => app.refuse(reason)
      :entered(task) => app.enter_task(row, task)
    }
  }

  if edit app.mode is :typing_progress(form) {
    row = form.row
    match form.show() {
      :open => {}
      :canceled => app.mode = :tasks
      :refused(reason) => app.refuse(reason)
      :entered(progress) => app.enter_progress(row, progress)
    }
  }

  if edit app.mode is :asking(prompt) {
    match prompt.show() {
      :open => {}
      :canceled => app.mode = if prompt.question == :holidays { :holidays(0) } else { :tasks }
      :entered => app.answer(prompt.question, prompt.typed)
    }
  }

  if app.mode is :confirming(replacement) and replacement.show() is some(is_agreed) {
    app.answer_replacement(replacement, is_agreed)
  }

  if edit app.mode is :holidays(selected) {
    match holiday_list.show(app.editor.plan().holidays, edit selected) {
      :open => {}
      :closed => app.mode = :tasks
      :add => app.ask(:holidays)
      :delete(date) => _ = app.apply(:remove_holiday(date))
    }
  }
}

fn handle_keys(edit app: App, width: Size) {
  if ui.is_pressed(:char('a'), help: "add") { app.begin_adding() }
  if ui.is_pressed(:char('e'), help: "edit") or ui.is_pressed(:enter) { app.begin_editing() }
  if ui.is_pressed(:char('d')) { app.delete_selected() }
  if ui.is_pressed(:char('K')) { app.move_selected(-1) }
  if ui.is_pressed(:char('J')) { app.move_selected(1) }
  if ui.is_pressed(:char('+')) or ui.is_pressed(:char('=')) { app.lengthen(1) }
  if ui.is_pressed(:char('-')) { app.lengthen(-1) }
  if ui.is_pressed(:char('s')) { app.ask(:start) }
  if ui.is_pressed(:char('t')) { app.ask(:status_date) }
  if ui.is_pressed(:char('T')) { app.ask(:catch_up) }
  if ui.is_pressed(:char('p')) { app.begin_recording() }
  if ui.is_pressed(:char('h'), help: "holidays") { app.mode = :holidays(0) }
  if ui.is_pressed(:char('b'), help: "baseline") { _ = app.apply(:save_baseline) }
  if ui.is_pressed(:char('x'), help: "export") { app.ask(:export) }
  if ui.is_pressed(:char('u'), help: "undo") { app.undo() }
  if ui.is_pressed(:char('r')) { app.redo() }
  chain_help = if app.late_row_from(0) is none { "" } else { "chain" }
  if ui.is_pressed(:char('!'), help: chain_help) { app.open_chain(app.late_row_from(app.selected)) }
  if ui.is_pressed(:char('g')) {
    app.open_page("Bars", bars.chart(app.editor.current.schedule, :window(width)))
  }

  if ui.is_pressed(:char('l')) {
    app.open_page("Edits (> moved the finish)", answers.history(app.editor))
  }

  if ui.is_pressed(:char('?'), help: "help") { app.open_page("Help", help.text) }
  if ui.is_pressed(:char('q'), help: "quit") { ui.quit() }
}
