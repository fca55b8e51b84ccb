// The state of the interface, and what the user can do to it.
import time { Date }
import ./calendar { Length }
import ./catch_up
import ./chains
import ./editor { Edit, Editor, Outcome }
import ./export { Digest, NeedsConsent }
import ./page { Page }
import ./plan { Plan, Progress, Task, UnderWay }
import ./plan_file { PlanFile }
import ./progress_form { ProgressForm }
import ./prompt { Prompt, Question }
import ./replacement { Replacement }
import ./schedule { Schedule }
import ./task_form { TaskForm }
import ./today { today }

pub data Notice { text: Text = "", is_refusal: Bool = false }

// Why a save failed, and the spare file that has the plan instead, unless that failed too.
pub data SaveError { reason: Text, kept_in: Text? }

// What has the keyboard.
pub type Mode =
  | tasks
  | reading(Page)
  | typing_task(TaskForm)
  | typing_progress(ProgressForm)
  | holidays(selected: Size)
  | asking(Prompt)
  | confirming(Replacement)

pub type App {
  pub readonly editor: Editor,
  file: PlanFile,
  spare: PlanFile? = none,
  // A row of the table, or 0 if it's empty.
  pub selected: Size = 0,
  pub mode: Mode = :tasks,
  pub readonly notice: Notice = Notice {},
  export_name: Text = "schedule.txt",
  // What this session last exported under each name.
  last_exports: Map<Text, Digest> = Map(),
  // There's an edit that no save has been tried for.
  pub readonly is_save_due: Bool = false,
  // This is none unless the last save failed.
  pub readonly save_error: SaveError? = none,
}
  // **No edit is forgotten.** Whatever changes the plan leaves a save due.
  claim every method { @editor.plan() == (old @editor).plan() or @is_save_due }

pub fn App.new(take file: PlanFile, take plan: Plan) -> App {
  App { editor: Editor.new(plan), file }
}

pub fn App.selected_task(self) -> read Task? { @editor.plan().tasks.get(@selected) }

// Returns false if the edit is refused. Either way, the screen says what happened.
pub fn App.apply(edit self, change: Edit) -> Bool {
  claim result or (identical(@editor, old @editor) and @is_save_due == old @is_save_due)

  spec wanted = editor.edited((old @editor).current.schedule, change)
  claim if result { @editor.plan() == wanted } else { Schedule.new(wanted) fails }

  outcome = @editor.apply(change) catch problem {
    @refuse(problem.message())
    return false
  }

  @finish_edit(outcome)
  true
}

// Puts the reason where the user is looking.
pub fn App.refuse(edit self, reason: Str) {
  match edit @mode {
    :typing_task(form) => form.error = reason
    :typing_progress(form) => form.error = reason
    :asking(prompt) => prompt.error = reason
    :tasks | :reading(_) | :holidays(_) | :confirming(_) => @notice = Notice {
      text: reason,
      is_refusal: true,
    }
  }
}

fn App.finish_edit(edit self, outcome: Outcome) {
  @notice = Notice { text: outcome.answer }
  @selected = min(@selected, max(@editor.plan().tasks.size - 1, 0))
  if outcome.has_changed { @is_save_due = true }
}

pub fn App.save(edit self) {
  // **No save fails in silence.** With no error to show, the plan was saved at the first try.
  claim if @save_error is none {
    PlanFile.save(_, @editor.plan()) returned _ and PlanFile.save never failed
  }

  (@is_save_due, @save_error) = (false, none)
  @file.save(@editor.plan()) catch e {
    @save_error = SaveError { reason: "{e}", kept_in: @save_spare() }
  }
}

// Returns the file's name, or none if it can't be saved. A session keeps to one spare file for as
// long as it can.
fn App.save_spare(edit self) -> Text? {
  if edit @spare is some(spare) and keep_in(edit spare, @editor.plan()) is some(name) {
    return name
  }

  var fresh = plan_file.spare()
  name = try keep_in(edit fresh, @editor.plan())
  @spare = fresh
  name
}

fn keep_in(edit spare: PlanFile, plan: Plan) -> Text? {
  spare.save(plan) catch _ { return none }
  "{spare.path.display().trim_prefix("./")}"
}

pub fn App.begin_adding(edit self) {
  id = @editor.unused_id() else return @refuse("The task numbers have run out.")
  @mode = :typing_task(TaskForm { id })
}

pub fn App.begin_editing(edit self) {
  task = @selected_task() else return
  @mode = :typing_task(TaskForm.for_task(task, @selected))
}

// If the task is refused, the form stays open with the reason.
pub fn App.enter_task(edit self, row: Size?, task: Task) {
  if @apply(if row is some(changed) { :replace_task(changed, task) } else { :add_task(task) }) {
    (@selected, @mode) = (row else @editor.plan().tasks.size - 1, :tasks)
  }
}

pub fn App.begin_recording(edit self) {
  if @editor.plan().status_date is none { return @refuse("Set a status date first, with t or T.") }
  task = @selected_task() else return
  @mode = :typing_progress(ProgressForm.for_task(task, @selected))
}

pub fn App.enter_progress(edit self, row: Size, progress: Progress?) {
  if @apply(:set_progress(row, progress)) { @mode = :tasks }
}

pub fn App.delete_selected(edit self) {
  if @selected_task() is not none { _ = @apply(:delete_task(@selected)) }
}

// Moves the selected row up or down the table, which changes no date.
pub fn App.move_selected(edit self, offset: Int) {
  target = @selected + offset
  if 0 <= target < @editor.plan().tasks.size and @apply(:swap_rows(@selected, target)) {
    @selected = target
  }
}

pub fn App.lengthen(edit self, change: Int) {
  task = @selected_task() else return
  match task.progress {
    none => {
      days =
        Length.of(task.days + change) else return @refuse("A task takes at least 1 working day.")
      _ = @apply(:replace_task(@selected, Task { ..task, days }))
    }
    some(:under_way(record)) => {
      days_left = Length.of(record.days_left + change)
        else return @refuse("A task under way has at least 1 day left. Press p if it's done.")

      _ = @apply(:set_progress(@selected, Progress.under_way(UnderWay { ..record, days_left })))
    }
    some(:done(_)) =>
      @refuse("Task {task.id} is done, so it has no days to change. Press p for its dates.")
  }
}

pub fn App.ask(edit self, question: Question) {
  typed = match question {
    :start => @editor.plan().start.text()
    :status_date | :catch_up => today().text() catch e {
      @mode = :asking(Prompt { question, error: "Can't tell today's date: {e}" })
      return
    }
    :holidays => ""
    :export => @export_name
  }

  @mode = :asking(Prompt { question, typed })
}

pub fn App.answer(edit self, question: Question, typed: Str) {
  match question {
    :start => @enter_start(typed)
    :status_date => @enter_status_date(typed)
    :catch_up => @enter_catch_up(typed)
    :holidays => @enter_holidays(typed)
    :export => @export_to(typed.trim(), agreed: none)
  }
}

fn App.enter_start(edit self, typed: Str) {
  date = Date.parse(typed.trim()) else return @refuse(not_a_date(typed))
  if @apply(:set_start(date)) { @mode = :tasks }
}

fn App.enter_status_date(edit self, typed: Str) {
  date = Date.parse(typed.trim())
  if date is none and not typed.is_blank() { return @refuse(not_a_date(typed)) }
  if @apply(:set_status_date(date)) { @mode = :tasks }
}

fn App.enter_catch_up(edit self, typed: Str) {
  if typed.is_blank() { return @refuse("Type a date, as YYYY-MM-DD.") }
  date = Date.parse(typed.trim()) else return @refuse(not_a_date(typed))
  if not catch_up.is_forward(@editor.plan(), date) {
    return @refuse("{date} is before the present status date.")
  }

  if @apply(:catch_up(date)) { @mode = :tasks }
}

fn App.enter_holidays(edit self, typed: Str) {
  var dates = List<Date>()
  for item in task_form.items(typed) {
    dates.push(Date.parse(item) else return @refuse(not_a_date(item)))
  }

  first = dates.first() else return @refuse("Type a date, as YYYY-MM-DD.")
  if @apply(:add_holidays(dates)) {
    @mode = :holidays(@editor.plan().holidays.find(first) else panic("it was just added"))
  }
}

// Goes back to the export's name. After a yes it tries again, so that a refusal is shown there.
pub fn App.answer_replacement(edit self, replacement: Replacement, is_agreed: Bool) {
  @mode = :asking(Prompt { question: :export, typed: replacement.name })
  if is_agreed { @export_to(replacement.name, agreed: replacement.found) }
}

fn App.export_to(edit self, name: Str, agreed: Digest?) {
  if name.is_empty() or name.contains("/") { return @refuse("Type a file name, with no slash.") }
  expendable = [@last_exports.get(name), agreed].filter_map(digest => digest)
  written = export.save(@editor.current.value, "./{name}", @file.path, expendable) catch e {
    match e {
      NeedsConsent { found } =>
        @mode = :confirming(Replacement { name, found, has_changed: agreed is not none })
      else => @refuse("Not exported: {e}")
    }

    return
  }

  @last_exports[name] = written
  @export_name = name
  (@notice, @mode) = (Notice { text: "Exported to {name}." }, :tasks)
}

fn not_a_date(typed: Str) -> Text { "\"{typed}\" isn't a real date, written as YYYY-MM-DD." }

pub fn App.undo(edit self) { @finish_edit(@editor.undo()) }

pub fn App.redo(edit self) { @finish_edit(@editor.redo()) }

// Returns the first row that misses its deadline, from this one down and then from the top. It's a
// done task's only if no unfinished one is late.
pub fn App.late_row_from(self, first: Size) -> Size? {
  schedule = @editor.current.schedule
  late = schedule.late_rows()
  top = try late.first()
  is_done = schedule.timing(top).is_done
  late.first_where(row => row >= first and schedule.timing(row).is_done == is_done) else top
}

// Returns the missed deadline that's listed after the selected task's, and after the last, the
// first.
pub fn App.next_late_row(self) -> Size? {
  late = @editor.current.schedule.late_rows()
  at = late.find(@selected) else return @late_row_from(@selected)
  late[(at + 1) % late.size]
}

pub fn App.open_chain(edit self, late_row: Size?) {
  row = late_row else {
    @notice = Notice { text: "No deadline is missed." }
    return
  }

  schedule = @editor.current.schedule
  (title, chain) = (chains.missed_deadline(schedule, row), chains.in_full(schedule, row))
  @selected = row
  @open_page(title, chain)
}

pub fn App.open_page(edit self, title: Str, text: Str) { @mode = :reading(Page.new(title, text)) }
