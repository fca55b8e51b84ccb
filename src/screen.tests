// Runs the view with no terminal, for the tests to share.
import file_details
import extra/term_ui as ui
import extra/tui { Frame }
import ./app { App }
import ./export
import ./plan { Plan }
import ./plan_file
import ./view

pub data Screen { app: App, session: ui.Session }

pub fn Screen.new(plan: Plan, size: (Int, Int) = (80, 24), path: Path = "plan.json") -> Screen {
  (file, _) = plan_file.open(path)
  app = App.new(file, plan)
  Screen { app, session: ui.Session.new(size) }
}

pub fn Screen.render(edit self) -> Frame {
  @session.render((edit provider) => with ui.View = edit provider { view.show(edit @app) })
}

// Returns the screen's text after these keys, with each run of spaces made into one.
pub fn Screen.press(edit self, keys: Str) -> Text {
  @session.send_keys(keys)
  _ = @render()
  @session.advance(view.save_delay)
  @render().text().lines().map(line => line.words().list().join(" ")).join("\n")
}

// The same on one line, so that a sentence is whole wherever it was wrapped.
pub fn Screen.read_after(edit self, keys: Str) -> Text { @press(keys).replace("\n", " ") }

pub fn saved_plan() -> Plan? { plan_file.open("plan.json").1 }

pub fn mode_of(name: Str) -> Int? { file_details.metadata("./{name}", follow: false)?.mode }

pub fn Screen.exported(self) -> Text { export.text(@app.editor.current.value) }

// The numbers of the example's tasks whose rows have this text, if they're all in view.
pub fn Screen.rows_with(edit self, text: Str) -> List<Int> {
  rows = @press("").lines()[3..17].map(line => "{line}")
  List.filled_by(14, row => row + 1).filter(id => rows[id - 1].contains(text))
}

pub fn Screen.has_highlight(edit self) -> Bool {
  @render().runs().any(runs => runs.any(run => run.style.color == :yellow))
}

// The numbers of the example's tasks that are highlighted, if they're all in view.
pub fn Screen.highlighted_rows(edit self) -> List<Int> {
  runs = @render().runs()
  List
    .filled_by(14, row => row + 1)
    .filter(id => runs[id + 2].any(run => run.style.color == :yellow))
}
