// Runs the view with no terminal, for the tests to share.
import extra/term_ui as ui
import extra/tui { Frame }
import ./app { App }
import ./plan { Plan }
import ./plan_file
import ./view

pub const down = "\x1b[B"

pub data Screen { app: App, session: ui.Session }

pub fn Screen.new(plan: Plan, size: (Int, Int) = (80, 24), path: Path = "plan.json") -> Screen {
  (file, _) = plan_file.open(path)
  app = App.new(file, plan)
  Screen { app, session: ui.Session.new(size) }
}

pub fn Screen.render(edit self) -> Frame {
  @session.render((edit provider) => with ui.View = edit provider { view.show(edit @app) })
}

// Returns the screen's text after these keys, with each run of spaces made into one.
pub fn Screen.press(edit self, keys: Str) -> Text {
  @session.send_keys(keys)
  _ = @render()
  @session.advance(view.save_delay)
  @render().text().lines().map(line => line.words().list().join(" ")).join("\n")
}

pub fn saved_plan() -> Plan? { plan_file.open("plan.json").1 }
