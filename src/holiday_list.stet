// The dialog that lists the plan's holidays.
import time { Date }
import extra/term_ui as ui
import ./wording

const dialog_columns = 40
const list_rows = 8

pub type Outcome = open | closed | add | delete(Date)

pub fn show(holidays: [Date], edit selected: Size) -> Outcome {
  var outcome = Outcome.open
  ui.dialog("holiday list", "Holidays", width: :fixed(dialog_columns), children: () => {
    selected = ui.list("dates", holidays.size, selected, height: :fixed(list_rows), item: at => {
      ui.label(wording.long_date(holidays[at].day_number()))
    })

    if ui.is_pressed(:char('a'), help: "add") { outcome = :add }
    if holidays.get(selected) is some(date) and ui.is_pressed(:char('d'), help: "delete") {
      outcome = :delete(date)
    }

    if ui.is_pressed(:escape, help: "back") or ui.is_pressed(:char('q')) { outcome = :closed }
    ui.key_help()
  })

  outcome
}
