// These tests read the table that's really drawn. For generated plans, they compare it with the
// slow planner.
import system { FakeDisk }
import ./changes { Changes }
import ./editor
import ./keys { down, edit_task }
import ./model { Few, Offset, Sketch, sketch_date }
import ./plan { Plan, SavedDates, Task }
import ./samples { january, small_plan }
import ./screen { Screen, first_row, squeezed }

with Fs, Disk, FileInfo, FileControl = FakeDisk.new()

// There's room for every column and every row of a sketch.
const large_screen = (240, 32)

// What the Moved column should say, which is nothing if the row hasn't moved.
fn moved(plan: Plan, saved: Plan?, task: Task) -> Text {
  (old_start, old_end) = model.carry_out(saved else return "").get(task.id) else return "new"
  (start, end) = model.dates_of(plan, task.id)
  if end.is_after(old_end) { return "+{model.days_moved(plan, old_end, end)}" }
  if end.is_before(old_end) { return "-{model.days_moved(plan, old_end, end)}" }
  if start == old_start { "" } else { "start" }
}

fn expected_line(plan: Plan, saved: Plan?, task: Task) -> Text {
  slack = model.slack(plan, task.id)
  (start, end) = model.dates_of(plan, task.id)
  (start_by, end_by) = model.work_of(plan, task.id, slip: slack)
  latest = if task.is_done() { "done" } else { "{start_by} {end_by} {slack}" }
  critical = if slack == 0 and not task.is_done() { "*" } else { "" }
  under_way = if task.progress is some(:under_way(_)) { ">" } else { "" }
  late = if model.late_tasks(plan).has(task.id) { "!" } else { "" }
  after = task.after.map(link => "{link.task}+{link.wait}").map(text => "{text.trim_suffix("+0")}")
  deadline = task.deadline.map(date => date.text()) else ""
  squeezed(
    "{critical}{late}{under_way} {task.id} {task.name} {task.days} {after.join(" ")} {start} {end} "
      + "{latest} {deadline} {moved(plan, saved, task)}"
  )
}

test "after edits of any kind, every row is right on the screen and in an export" (
  sketch: Sketch,
  has_baseline: Bool,
  changes: Changes,
) {
  var screen = Screen.new(sketch.tracked_plan(), large_screen), saved: Plan? = none
  if has_baseline and screen.app.apply(:save_baseline) { saved = sketch.tracked_plan() }
  for change in changes.filter_map(change => change) {
    unused_id = screen.app.editor.unused_id() else panic("a sketch has small numbers")
    wanted = change.edit_for(screen.app.editor.plan(), unused_id) else continue
    is_sound =
      model.misrecorded_tasks(editor.edited(screen.app.editor.current.schedule, wanted)).is_empty()
    expect screen.app.apply(wanted) == is_sound
    if change is :save_baseline { saved = screen.app.editor.plan() }
  }

  plan = copy screen.app.editor.plan()
  text = screen.render().text()
  exported = screen.exported().lines().map(line => squeezed(line))
  for row, task in plan.tasks {
    expected = expected_line(plan, saved, task)
    expect squeezed(text.lines()[first_row + row]) == expected and exported.has(expected)
  }

  moved_tasks = plan.tasks.filter(task => not moved(plan, saved, task).is_empty())
  expect screen.highlighted_tasks() == moved_tasks.map(task => Int(task.id))
}

test "however an end moves among the holidays, its row, the heading and the export count alike" (
  old_end: Offset,
  start: Offset,
  days: Few,
  holidays: List<Offset>,
) {
  (was, task) = (sketch_date(old_end), Task { id: 1, name: "Job", days: days + 1 })
  plan = Plan {
    start: sketch_date(start),
    holidays: holidays.map(offset => sketch_date(offset)),
    tasks: [task],
    baseline: [SavedDates { task: 1, start: was, finish: was }],
  }

  end = model.dates_of(plan, 1).1
  if end == was { return }

  count = model.days_moved(plan, was, end)
  (sign, side) = if end.is_after(was) { ("+", "after") } else { ("-", "before") }
  var screen = Screen.new(plan)
  for text in [screen.press(""), screen.exported()] {
    expect count > 0 and text.contains(" {sign}{count}\n")
    expect text.replace("(", " ").contains(" {count.with_noun("day", "days")} {side} baseline")
  }
}

fn alarm(plan: Plan, task: Task) -> Text {
  deadline = task.deadline else panic("it's late")
  days = model.working_days_after(plan, deadline, model.dates_of(plan, task.id).1)
  verb = if task.is_done() { "missed" } else { "misses" }
  "Task {task.id} {verb} its deadline, {wording.long_date(deadline.day_number())}, by {days} working day"
}

test "every missed deadline is on the screen, under ! and in an export, and no other" (
  sketch: Sketch,
  selected: u8,
) {
  plan = sketch.tracked_plan()
  late = plan.tasks.filter(task => model.late_tasks(plan).has(task.id))
  var screen = Screen.new(plan, large_screen)
  table_text = screen.press(down.repeat(selected % 8))
  expect late.count(task => table_text.contains("! {alarm(plan, task)}")) == min(late.size, 1)
  expect table_text.contains("its deadline,") == not late.is_empty()
  expect table_text.contains("misses its deadline") == late.any(task => not task.is_done())
  expect table_text.contains("(+{late.size - 1} more)") == (late.size > 1)

  exported = screen.exported()
  expect exported.count("its deadline,") == late.size
  expect exported.lines()
      .filter(line => line.starts_with("! Task "))
      .map(line => line.words().get(2)?.to_int() else 0)
    == model.late_tasks(plan).map(id => Int(id))

  // From any row, as many presses as there are missed deadlines show each one's chain.
  pages = late.map(_ => screen.press("!"))
  for task in late {
    (start, end) = model.work_of(plan, task.id)
    title = "{task.id} {task.name}"
    last_link = "{start} to {end} " + match task.progress {
      none => "{task.days}d {title}"
      some(:under_way(record)) =>
        "{record.days_left}d {title} ({record.days_left.with_noun("day", "days")} left)"
      some(:done(_)) => "{title} (done)"
    }

    expect pages.any(page => page.starts_with(alarm(plan, task)) and page.contains(last_link))
    expect exported.contains("! {alarm(plan, task)}")
  }
}

test "a row that's earlier is highlighted, and so is one whose start alone has moved" {
  var screen = Screen.new(small_plan())
  expect screen.press("b{down}{down}" + edit_task(days: "3", after: "1+2"))
    .contains("Jan 07 Jan 11 Jan 11 Jan 13 2 start\n")
  text = screen.press("{down}-")
  expect text.contains("1 day before baseline") and text.contains("Jan 14 Jan 15 0 -1\n")
  expect screen.highlighted_tasks() == [3, 4]
}

fn one_week() -> Screen {
  Screen.new(Plan { start: january(4), tasks: [Task { id: 1, name: "Paint", days: 5 }] })
}

test "an end that comes forward from what's now a holiday has moved by a day" {
  var screen = one_week()
  text = screen.press("b-ha2027-01-08\rq")
  expect text.contains("Finish Thu 2027-01-07 1 day before baseline\n")
  expect text.contains("1 Paint 4 Jan 04 Jan 07 Jan 04 Jan 07 0 -1\n")

  exported = screen.exported()
  expect exported.contains("(1 day before baseline)") and exported.contains(" -1\n")

  shorter = screen.press("-")
  expect shorter.contains("Finish Wed 2027-01-06 2 days before baseline\n")
  expect shorter.contains("1 Paint 3 Jan 04 Jan 06 Jan 04 Jan 06 0 -2\n")
}

test "an end that's pushed back by a holiday has moved by a day" {
  var screen = one_week()
  text = screen.press("bha2027-01-08\rq")
  expect text.contains("Finish Mon 2027-01-11 1 day after baseline\n")
  expect text.contains("1 Paint 5 Jan 04 Jan 11 Jan 04 Jan 11 0 +1\n")
}

test "the table shows earliest and latest dates, slack and critical marks" {
  var screen = Screen.new(small_plan())
  text = screen.press("")
  expect text.contains("Start Mon 2027-01-04 Finish Mon 2027-01-18 No baseline")
  expect text.contains("\n* 2 Paint 3 1 Jan 05 Jan 08 Jan 05 Jan 08 0\n")
  expect text.contains("\n3 Pack 4 1 Jan 05 Jan 11 Jan 08 Jan 13 2\n")
  expect text.contains("\n* 4 Move in 3 2+5 3 Jan 14 Jan 18 Jan 14 Jan 18 0\n")

  screen.session.resize((120, 24))
  expect screen.press("").contains("3 Pack 4 1 2027-01-05 2027-01-11 2027-01-08 2027-01-13 2")
}

test "an edit highlights the rows that moved against the baseline" {
  var screen = Screen.new(small_plan())
  expect screen.press("b{down}{down}++").contains("Task 3 takes 6 days: the finish stays")
  expect screen.highlighted_tasks() == [3]

  text = screen.press("+")
  expect text.contains("1 day after baseline") and text.contains("Jan 15 Jan 19 0 +1\n")
  expect screen.highlighted_tasks() == [3, 4]

  expect screen.press("uuu").contains("Same as baseline")
  expect screen.highlighted_tasks().is_empty()
}
