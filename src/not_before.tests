// These tests hold tasks in README.md's example, from the keyboard.
import system { FakeDisk }
import time { Date }
import ./keys { add_task, edit_task, select }
import ./samples { example }
import ./screen { Screen, after_saving_baseline, roomy, saved_plan }

with Fs, Disk, FileInfo, FileControl = FakeDisk.new()

// The example with no deadlines and a baseline, on a screen with room for every row.
fn without_deadlines() -> Screen {
  var plan = example()
  for edit task in plan.tasks { task.deadline = none }
  after_saving_baseline(plan)
}

fn Screen.hold(edit self, id: Int, date: Str) -> Text {
  @press(select(id) + edit_task(not_before: date))
}

test "a held task takes its followers with it, and those ahead of it gain slack" {
  var screen = without_deadlines()
  text = screen.hold(13, "2027-04-22")
  expect text.contains("Changed task 13: the finish is 5 working days later, Mon 2027-04-26.")
  expect text.contains("\n* 13 Move 2 9 10 12 Apr 22 Apr 23 Apr 22 Apr 23 0 +5\n")
  expect screen.rows_with("*") == [13, 14] and screen.rows_with(" +5") == [13, 14]
  expect screen.highlighted_tasks() == [13, 14]
  expect text.contains("\n9 Assemble furniture 3 4+21 8+2 Apr 12 Apr 14 Apr 19 Apr 21 5\n")
  expect text.contains("\n6 Build partitions 8 3+10 Mar 22 Apr 02 Apr 02 Apr 13 7\n")
  expect text.contains("Not before Thu 2027-04-22")
}

test "the details have room for a deadline, a Not before date and the baseline's dates" {
  var screen = after_saving_baseline(example(), (each(60, 80, 110), 24))
  text = screen.hold(14, "2027-04-22")
  expect text.contains("Deadline Fri 2027-04-16, missed")
  expect text.contains("Not before Thu 2027-04-22")
  expect text.contains("Baseline 2027-04-19 to 2027-04-19")
  expect text.contains("\nnot before 2027-04-22 → 14 Hand back the old keys\n")
}

test "holding a task is one edit, which is saved, and can be undone and redone" {
  var screen = without_deadlines()
  before = saved_plan()
  _ = screen.hold(13, "2027-04-22")
  after = saved_plan() else panic("it was saved")
  expect after.tasks[12].not_before == Date.of(2027, 4, 22)
  expect screen.press("u").contains("Finish Mon 2027-04-19") and saved_plan() == before
  expect screen.press("r").contains("Finish Mon 2027-04-26") and saved_plan() == after
}

test "a held task stays put until the earlier work has used up its slack" {
  var screen = without_deadlines()
  _ = screen.hold(13, "2027-04-22")
  expect screen.press("{select(6)}+++++++").contains(" 13 Move 2 9 10 12 Apr 22 Apr 23 ")
  expect screen.rows_with("*").has(6)

  text = screen.press("+")
  expect text.contains(" 13 Move 2 9 10 12 Apr 27 Apr 28 ")
  expect text.contains("Finish Thu 2027-04-29")
}

test "the date can be a holiday or before the project's start, and can be removed" {
  var screen = without_deadlines()
  before = saved_plan()
  held = screen.hold(12, "2027-03-26")
  expect held.contains("\n12 Pack 4 2 Mar 30 Apr 02 Apr 09 Apr 14 8 +12\n")
  expect held.contains("the finish stays Mon 2027-04-19")

  early = screen.hold(12, "2027-02-01")
  expect early.contains("\n12 Pack 4 2 Mar 10 Mar 15 ") and not screen.has_highlight()
  expect early.contains("Not before Mon 2027-02-01")
  expect screen.exported().contains("\n12 Pack: not before Mon 2027-02-01\n")

  emptied = screen.hold(12, "")
  expect emptied.contains("Changed task 12: the finish stays") and saved_plan() == before
  expect not emptied.contains("Not before") and not screen.exported().contains("not before")
}

test "T starts a held task only once its date has come, and e keeps both date and progress" {
  var screen = without_deadlines()
  _ = screen.hold(12, "2027-04-05")
  expect screen.press("T\x152027-03-24\r").contains("\n12 Pack 4 2 Apr 05 Apr 08 Apr 09 Apr 14 4 ")
  expect screen.app.editor.plan().tasks[11].progress is none

  begun = screen.press("T\x152027-04-06\r")
  expect begun.contains("\n> 12 Pack 4 2 Apr 05 Apr 08 ") and begun.contains("2 days left")

  renamed = screen.press("e up\r")
  expect renamed.contains("\n> 12 Pack up 4 2 Apr 05 Apr 08 ") and renamed.contains("2 days left")
  expect screen.app.editor.plan().tasks[11].not_before == Date.of(2027, 4, 5)
}

test "a held task can be added in the smallest window" {
  var screen = without_deadlines()
  screen.session.resize((60, 12))
  party = add_task("Opening party", days: "1", not_before: "2027-05-01")
  expect screen.press(party.trim_suffix("\r")).contains("Not before 2027-05-01")
  expect screen.press("\r").contains("Finish Mon 2027-05-03")

  screen.session.resize(roomy)
  text = screen.press(select(1))
  expect text.contains("\n* 15 Opening party 1 May 03 May 03 ") and screen.rows_with("*").is_empty()
  expect text.contains("\n14 Hand back the old keys 1 13 11 Apr 19 Apr 19 May 03 May 03 10\n")
}

test "a date that isn't real or leaves no room is refused, and the reason can be read" {
  (date, reason) = each(
    ("2027-02-30", "Not before must be a real date, written as YYYY-MM-DD."),
    ("soon", "Not before must be a real date, written as YYYY-MM-DD."),
    ("9999-12-31", "The project would run past the year 9999."),
  )
  var screen = without_deadlines()
  screen.session.resize(each((80, 24), (60, 12)))
  (plan, edits) = (saved_plan(), screen.app.editor.past.size)
  text = screen.hold(13, date)
  expect text.contains(reason) and text.contains("Not before {date}")
  expect saved_plan() == plan and screen.app.editor.plan() == plan
  expect screen.app.editor.past.size == edits
}
