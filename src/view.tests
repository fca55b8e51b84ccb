// These tests press the table's keys, alone and in any order.
import io
import system { FakeDisk }
import ./keys { add_task, edit_progress, edit_task }
import ./plan { Plan }
import ./plan_file
import ./samples { january, small_plan }
import ./screen { Screen, saved_plan }

with Fs, Disk, FileInfo, FileControl = FakeDisk.new()

test "a plan can be typed from nothing" {
  var screen = Screen.new(Plan { start: january(4), holidays: [january(6)] })
  expect screen.press("ed+J").contains("There are no tasks yet")
  _ = screen.press(
    add_task("Sign lease", days: "1")
      + add_task("Paint", days: "3", after: "1")
      + add_task("Pack", days: "4", after: "1")
      + add_task("Move in", days: "3", after: "2+5, 3")
  )
  expect saved_plan() == small_plan() and screen.app.selected == 3
}

test "rows can be moved and deleted, and a new one is highlighted" {
  var screen = Screen.new(small_plan())
  _ = screen.press("bKJJJJ")
  expect screen.app.editor.plan().tasks.map(task => task.id) == [2, 3, 4, 1]
  expect screen.highlighted_tasks().is_empty()

  expect screen.press("d").contains("baseline, 1 deleted") and screen.app.selected == 2
  expect screen.press("u" + add_task("Clean", days: "1")).contains(" new\n")
  expect screen.highlighted_tasks() == [5]
}

const short_gestures: List<Text> = [
  "a", "e", "d", "+", "-", "K", "J", "u", "r", "b", "s", "h", "x", "g", "l", "!", "?", "t", "T",
  "p", "\r", "\t", "\x1b", "\x1b[A", "\x1b[B", "\x1b[C", "\x15", "2", " 1+9", "2027-01-12",
  "0000-01-01", "9999-12-31",
]

// Whole entries are among these, since single keys would seldom get through a dialog.
const gestures: List<Text> = short_gestures + [
  "ha2027-01-05\rq",
  "s\x150000-01-01\r",
  "t\x152027-01-08\r",
  "T\x152027-01-07\r",
  "T\x159999-12-31\r",
  add_task("家具", days: "2", deadline: "2027-01-04"),
  add_task("Party", days: "1", not_before: "9999-12-31"),
  edit_task(deadline: "2027-01-08"),
  edit_task(not_before: "2027-01-16"),
  edit_task(not_before: "0000-01-01"),
  edit_progress(started: "2027-01-05", ended: "", days_left: "2"),
]

// Each gesture draws the screen several times, so thousands of them would take minutes.
type Choices = List<u8> where it.size <= 100

test "after any keys, a task is selected and the file holds the plan" (choices: Choices) {
  io.save("plan.json", plan_file.encode(small_plan()))
  var screen = Screen.new(small_plan())
  for choice in choices {
    _ = screen.press(gestures[choice % gestures.size])
    plan = screen.app.editor.plan()
    expect screen.app.selected < max(plan.tasks.size, 1) and saved_plan() == plan
  }
}

test "a screen of any size can be drawn" (columns: u8, rows: u8, choice: u8) {
  var plan = small_plan()
  plan.tasks[3].deadline = january(5)
  var screen = Screen.new(plan, (Int(columns), Int(rows)))
  _ = screen.press(gestures[choice % gestures.size])
}
