// The state of the interface, and what the user can do to it. Each edit is saved as it's made.
import ./calendar { Length }
import ./editor { Edit, Editor }
import ./plan { Plan, Task }
import ./plan_file { PlanFile }

pub data Notice { text: Text = "", is_refusal: Bool = false }

pub data App {
  editor: Editor,
  file: PlanFile,
  // A row of the table, or 0 if it's empty.
  selected: Size = 0,
  notice: Notice = Notice {},
  // Why the file doesn't hold the plan that's on the screen.
  save_error: Text? = none,
}

pub fn App.new(take file: PlanFile, take plan: Plan) -> App {
  App { editor: Editor.new(plan), file }
}

pub fn App.selected_task(self) -> read Task? { @editor.plan().tasks.get(@selected) }

// Returns false if the edit is refused. Either way, the notice says what happened.
pub fn App.apply(edit self, change: Edit) -> Bool {
  outcome = @editor.apply(change) catch problem {
    @refuse(problem.message())
    return false
  }

  @finish_edit(outcome)
  true
}

pub fn App.refuse(edit self, reason: Str) { @notice = Notice { text: reason, is_refusal: true } }

fn App.finish_edit(edit self, outcome: Str) {
  @notice = Notice { text: outcome }
  @selected = min(@selected, max(@editor.plan().tasks.size - 1, 0))
  @save()
}

pub fn App.save(edit self) {
  @save_error = none
  @file.save(@editor.plan()) catch e { @save_error = "{e}" }
}

pub fn App.lengthen(edit self, change: Int) {
  task = @selected_task() else return
  days = Length.of(task.days + change) else return @refuse("A task takes at least 1 working day.")
  _ = @apply(:replace_task(@selected, Task { ..task, days }))
}

pub fn App.undo(edit self) {
  outcome = @editor.undo()
  @finish_edit(outcome)
}

pub fn App.redo(edit self) {
  outcome = @editor.redo()
  @finish_edit(outcome)
}
