// A dialog that asks for one line.
import extra/term_ui as ui
import ./dialog

pub table Question | title: Str                              | hint: Str {
  start            | "Project start"                         | "YYYY-MM-DD"
  status_date      | "Status date: the last day reported on" | "YYYY-MM-DD, or leave empty to remove it"
  catch_up         | "Record all work as planned, up to"     | "YYYY-MM-DD, the new status date"
  holidays         | "Add holidays"                          | "YYYY-MM-DD, or several with spaces between"
  export           | "Export to a file in this folder"       | "a file name"
}

pub data Prompt { question: Question, typed: Text = "", error: Text = "" }

pub type Outcome = open | canceled | entered

pub fn Prompt.show(edit self) -> Outcome {
  var outcome = Outcome.open
  dialog.show(@question.name, @question.title, () => {
    if ui.text_input("answer", edit @typed, placeholder: @question.hint) { outcome = :entered }
    if ui.is_pressed(:escape) { outcome = :canceled }
    dialog.show_hint("Enter accept   Ctrl-U clear   Esc cancel")
    dialog.show_error(@error)
  })

  outcome
}
