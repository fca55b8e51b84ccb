// The dialog that asks before an export replaces an earlier one.
import extra/term_ui as ui
import ./dialog
import ./export { Digest }

// An earlier export that the user is asked about. A yes is good only for what was found in it.
pub data Replacement { name: Text, found: Digest, has_changed: Bool }

// Returns whether the user has agreed, or none until they answer. It has no buttons, since one
// Enter too many would press the first.
pub fn Replacement.show(self) -> Bool? {
  var is_agreed: Bool? = none
  dialog.show("replace", "Earlier export", () => {
    ui.text("Replace {@name}? What it holds now will be lost.")
    if @has_changed { dialog.show_error("It has changed since you were asked.") }
    dialog.show_hint("y replace   n or Esc go back to the name")
    if ui.is_pressed(:char('y')) { is_agreed = true }
    if ui.is_pressed(:char('n')) or ui.is_pressed(:escape) { is_agreed = false }
  })

  is_agreed
}
