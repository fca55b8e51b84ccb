// These tests change the Days of tasks that have started, which is only a first estimate by then.
import system { FakeDisk }
import ./answers
import ./editor { Editor }
import ./keys { edit_task, retype, select, tab }
import ./model { Few, Offset, Sketch }
import ./screen { on_march_24 }

with Fs, Disk, FileInfo, FileControl = FakeDisk.new()

const reminder = "Days is only the first estimate now: use p."

test "new Days for a task under way are called its first estimate, which moves no date" {
  var screen = on_march_24(each((80, 24), (60, 12)))
  expect screen.press("{select(6)}e").contains(reminder)
  expect screen.press(tab(from: :task, to: :days) + retype("0"))
    .contains("Days must be a whole number from 1 to 3,652,425.")

  (name, effect) = ("Task 6's first estimate is 20 days", "the finish stays Mon 2027-04-19.")
  expect screen.read_after(retype("20")).contains("{name}: {effect} Days moves no date now: use p.")
  expect screen.exported().contains("6 Build partitions: under way, with 5 days left")

  _ = screen.press("u")
  expect screen.app.notice.text == "Undone ({name}): {effect}"
  _ = screen.press("r")
  expect screen.app.notice.text == "Redone ({name}): {effect}"
  expect screen.press("l").contains("\n{name}: the finish stays")
  expect screen.press("qu{"+".repeat(12)}").contains("Finish Mon 2027-05-03")
}

test "only an edit of a started task's Days is answered that it moves no date" {
  (keys, answer) = each(
    (
      select(2) + edit_task(task: "Draw", days: "6"),
      "Changed task 2: the finish stays Mon 2027-04-19. Days moves no date now: use p.",
    ),
    (select(2) + edit_task(task: "Draw"), "Changed task 2: the finish stays Mon 2027-04-19."),
    (select(2) + edit_task(), "Nothing changed."),
    (
      select(8) + edit_task(days: "2"),
      "Task 8 takes 2 days: the finish is 1 working day earlier, Fri 2027-04-16.",
    ),
  )
  var screen = on_march_24((80, 24))
  _ = screen.press(keys)
  expect screen.app.notice.text == answer
}

test "the form says nothing of an estimate until its task has started" {
  var screen = on_march_24((80, 24))
  expect not screen.press("{select(8)}{each("e", "a")}").contains("estimate")
}

test "the form's reminder gives way only to a refusal that needs its row" {
  long_item = "sign_the_lease_and_then_design_the_floor_plan"
  (size, typed, has_room) = each(
    ((60, 12), "x", true),
    ((60, 12), long_item, false),
    ((60, 13), long_item, true),
    ((80, 24), long_item, true),
  )
  var screen = on_march_24(size)
  text = screen.press(select(2) + edit_task(after: typed))
  expect ["Task Design", "Not before", "Can't read", "3+5."].all(part => text.contains(part))
  expect text.contains(reminder) == has_room
}

test "a task is said to take its new Days only if it will, and else that they move no date" (
  sketch: Sketch,
  choice: Few,
  days: Few?,
  hold: Offset?,
) {
  before = sketch.tracked_plan()
  if before.tasks.is_empty() { return }

  row = choice % before.tasks.size
  var task = copy before.tasks[row]
  if days is some(few) { task.days = few + 1 }
  if hold is some(offset) { task.not_before = model.sketch_date(offset) }
  var editor = Editor.new(before)
  answer = editor.apply(:replace_task(row, task)).answer

  // The slow planner says whether the new Days made any difference.
  var with_old_days = copy editor.plan()
  with_old_days.tasks[row].days = before.tasks[row].days
  has_effect = model.carry_out(editor.plan()) != model.carry_out(with_old_days)
  is_idle = editor.plan() != with_old_days and not has_effect
  expect answer.ends_with(" Days moves no date now: use p.") == is_idle

  is_all = with_old_days == before
  for report in [answer, answers.history(editor), editor.undo().answer, editor.redo().answer] {
    expect report.contains(" takes ") == (is_all and has_effect)
    expect report.contains("'s first estimate is {task.days} day") == (is_all and is_idle)
  }
}
