// slack PLAN [--print]
//
// A task table that works out dates and slack. Each edit is saved in PLAN as it's made.
import cli
import io
import screen_io { ScreenIo }
import system
import terminal
import extra/term_ui as ui
import ./app { App }
import ./export
import ./plan { Plan }
import ./plan_file
import ./today { today }
import ./view

// A file can only be replaced by one of these two saves, which both check what was there.
claim never uses files except [files.read, plan_file.PlanFile.save, export.save]

// Works out a project's dates and slack. PLAN is a JSON file, which the first edit creates.
data Options {
  plan: cli.File,
  print: Bool,  // print the schedule with its bars, and exit
}

Options is cli.Cli { plan as "PLAN" }

// How long the program has to finish after a signal such as SIGTERM.
const time_to_stop = 5s

type Failure { message: Text }

fn new_plan() -> Plan {
  Plan { start: today() catch e { fail Failure { message: "{e}" } } }
}

fn load(path: Path, may_be_new: Bool) -> App {
  (file, saved) = plan_file.open(path) catch e {
    fail Failure { message: "can't read the plan: {e}" }
  }

  if saved is none and not may_be_new {
    fail Failure { message: "there's no such plan: {path.display()}" }
  }

  plan = saved else new_plan()
  App.new(file, plan) catch problem {
    fail Failure { message: "can't schedule the plan. {problem.message()}" }
  }
}

// Takes over the terminal, runs the view until it ends, and then puts the terminal back.
fn run_on_screen(edit app: App) -> ui.Ending {
  (ending, received) = terminal.full_screen(time_to_stop, screen => with ScreenIo = screen.io() {
    ui.run(edit app, (edit draft, edit provider) => with ui.View = edit provider {
      view.show(edit draft)
    })
  }) catch e {
    fail Failure { message: "can't use the terminal: {e}" }
  }

  // If a signal stopped the program, it exits by that signal once main has returned.
  if received is some(signal) { Signals.exit_with_signal(signal) }
  ending
}

// Says where a plan that couldn't be saved is. If no file has it, this prints it.
fn rescue(plan: Plan, kept_in: Text?) -> Text {
  if kept_in is some(name) { return "Your version is in {name}." }
  Console.print(plan_file.encode(plan))
  "Your version is printed above."
}

fn run(options: Options) -> u8 {
  var app = load(options.plan.path(), may_be_new: not options.print)
  if options.print {
    Console.print(export.text(app.editor.current.value).trim_end())
    return 0
  }

  ending = run_on_screen(edit app)
  if app.is_save_due or app.save_error is not none { app.save() }
  if app.save_error is some(error) {
    whereabouts = rescue(app.editor.plan(), error.kept_in)
    fail Failure { message: "can't save the plan: {error.reason}. {whereabouts}" }
  }

  match ending {
    :quit => 0
    :interrupted => 130  // as a shell reports Ctrl-C
  }
}

fn main() -> u8 {
  options = cli.read<Options>("slack") catch e { return cli.report(e) }
  run(options) catch failure {
    io.report(1, "slack: {system.unquoted_line(failure.message)}")
  }
}
