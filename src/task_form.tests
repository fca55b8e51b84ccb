import system { FakeDisk }
import time { Date }
import ./keys { edit_task, retype, tab }
import ./model { Sketch }
import ./samples { example, small_plan }
import ./screen { Screen }

with Fs, Disk, FileInfo, FileControl = FakeDisk.new()

fn filled() -> TaskForm { TaskForm { id: 7, task: " Paint ", days: "3" } }

test "predecessors are separated by spaces or commas, and may have a wait" {
  after = [Predecessor { task: 1 }, Predecessor { task: 3, wait: 5 }, Predecessor { task: 4 }]
  expect TaskForm { ..filled(), after: " 1, 3+5 4+0" }.to_task()
    == Task { id: 7, name: "Paint", days: 3, after }
}

test "a mistake names its field" {
  expect TaskForm { ..filled(), task: each("", " ", "a\tb") }.to_task() fails Mistake {
    field: "Task",
    ..,
  }
}

test "a length is a whole number of days that could fit the calendar" {
  days = each("", "0", "-1", "1.5", "3652426", "99999999999999999999")
  expect TaskForm { ..filled(), days }.to_task() fails Mistake { field: "Days", .. }
}

test "a link that could be misread is refused" {
  after = each("0", "x", "2 +5", "2+", "2+-1", "2-1", "2+1+1", "2+3652426")
  expect TaskForm { ..filled(), after }.to_task() fails Mistake { field: "After", .. }
}

test "a deadline is a real date" {
  deadline = each("2027-02-29", "1/2/2027", "soon")
  expect TaskForm { ..filled(), deadline }.to_task() fails Mistake { field: "Deadline", .. }
}

test "Not before is a real date, or blank" {
  expect TaskForm { ..filled(), not_before: " 2027-05-01 " }.to_task().not_before
    == Date.of(2027, 5, 1)
  expect TaskForm { ..filled(), not_before: " " }.to_task().not_before is none

  not_before = each("2027-02-29", "1/2/2027", "soon")
  expect TaskForm { ..filled(), not_before }.to_task() fails Mistake { field: "Not before", .. }
}

test "opening a task and saving it changes nothing" (sketch: Sketch) {
  for row, task in sketch.tracked_plan().tasks {
    expect TaskForm.for_task(task, row).to_task() == task
  }
}

test "a mistake keeps the form open, with the cursor in its field" {
  var screen = Screen.new(small_plan())
  expect screen.press("aClean\r").contains("Days must be a whole number")
  expect screen.press("2{tab(from: :days, to: :after)}9\r").contains("Task 5 can't follow 9")
  expect screen.press("\x7f4\r").contains("Added task 5: the finish is 2 working days later")
}

test "Esc leaves a task as it was, after a circle has been refused" {
  var screen = Screen.new(small_plan())
  expect screen.press(edit_task(after: "4")).contains("A task can't follow itself")
  _ = screen.press("\x1b")
  expect screen.app.mode is :tasks and screen.app.editor.plan() == small_plan()
}

test "a mistake in an earlier field takes the cursor back there" {
  var screen = Screen.new(example())
  _ = screen.press("\r{tab(from: :task, to: :deadline)}soon")
  expect screen.press("{tab(from: :deadline, to: :not_before)}\r")
    .contains("A deadline must be a real date, written as YYYY-MM-DD.")
  expect screen.line_at_cursor().contains("Deadline soon")

  text = screen.press(retype("2027-03-02"))
  expect text.contains("Changed task 1: the finish stays Mon 2027-04-19.")
  expect text.contains("Slack of 2 working days, but a slip of 1 would break a deadline.")
  expect text.contains("Deadline Tue 2027-03-02, met")
}
