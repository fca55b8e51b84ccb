// Runs the view with no terminal, for the tests to share.
import file_details
import extra/term_ui as ui
import extra/tui { Frame }
import ./app { App }
import ./export
import ./plan { Plan }
import ./plan_file
import ./samples { example }
import ./view

// There's room for each of the example's rows, and for its short chain on one line.
pub const roomy = (110, 32)

// The heading, a rule and the columns' titles come before the table's first row.
pub const first_row = 3

pub data Screen { app: App, session: ui.Session }

pub fn Screen.new(plan: Plan, size: (Int, Int) = (80, 24), path: Path = "plan.json") -> Screen {
  (file, _) = plan_file.open(path)
  app = App.new(file, plan)
  Screen { app, session: ui.Session.new(size) }
}

// Opens the plan, and presses b.
pub fn after_saving_baseline(plan: Plan, size: (Int, Int) = roomy) -> Screen {
  var screen = Screen.new(plan, size)
  _ = screen.press("b")
  screen
}

// The example with a baseline, as it stands if all went as planned up to Wednesday, March 24. Tasks
// 1 to 5, 11 and 12 are done, and task 6 is under way.
pub fn on_march_24(size: (Int, Int) = roomy) -> Screen {
  var screen = after_saving_baseline(example(), size)
  _ = screen.press("T\x152027-03-24\r")
  screen
}

pub fn Screen.render(edit self) -> Frame {
  @session.render((edit provider) => with ui.View = edit provider { view.show(edit @app) })
}

// Returns the screen's text after these keys, with each run of spaces made into one.
pub fn Screen.press(edit self, keys: Str) -> Text {
  @session.send_keys(keys)
  _ = @render()
  @session.advance(view.save_delay)
  @render().text().lines().map(line => squeezed(line)).join("\n")
}

// The same on one line, so that a sentence is whole wherever it was wrapped.
pub fn Screen.read_after(edit self, keys: Str) -> Text { @press(keys).replace("\n", " ") }

pub fn Screen.line_at_cursor(edit self) -> Text {
  frame = @render()
  (_, row) = frame.cursor else panic("there's no cursor")
  squeezed(frame.text().lines()[row])
}

pub fn squeezed(line: Str) -> Text { line.words().list().join(" ") }

// For comparing text that may have been wrapped inside a word, or at a space of any kind.
pub fn without_spaces(text: Str) -> Text {
  text.replace("\u{3000}", " ").replace("\u{a0}", " ").words().list().join("")
}

pub fn saved_plan() -> Plan? { plan_file.open("plan.json").1 }

pub fn mode_of(name: Str) -> Int? { file_details.metadata("./{name}", follow: false)?.mode }

pub fn Screen.exported(self) -> Text { export.text(@app.editor.current.value) }

// The numbers of the example's tasks whose rows have this text, if they're all in view.
pub fn Screen.rows_with(edit self, text: Str) -> List<Int> {
  rows = @press("").lines()[first_row..first_row + 14].map(line => "{line}")
  List.filled_by(14, row => row + 1).filter(id => rows[id - 1].contains(text))
}

// The numbers of the tasks that are highlighted, if they're all in view. Nothing but the heading
// and their rows may be, and a row's highlight has to take in its name.
pub fn Screen.highlighted_tasks(edit self) -> List<Int> {
  var found = List<Int>()
  for line, text in @yellow_lines() {
    if line == 0 or text.is_empty() { continue }
    task = @app.editor.plan().tasks[line - first_row]
    expect text.contains(task.name)
    found.push(task.id)
  }

  found
}

// This looks at the heading too.
pub fn Screen.has_highlight(edit self) -> Bool { @yellow_lines().any(text => not text.is_empty()) }

// What's yellow in each line of the screen.
pub fn Screen.yellow_lines(edit self) -> List<Text> {
  @render()
    .runs()
    .map(runs => runs.filter(run => run.style.color == :yellow).map(run => run.text).join(""))
}
