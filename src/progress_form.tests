import io
import system { FakeDisk }
import ./keys { retype, select, tab }
import ./model { Sketch }
import ./samples { example, january }
import ./screen { Screen }

with Fs, Disk, FileInfo, FileControl = FakeDisk.new()

test "only three combinations of the fields are accepted" {
  (started, ended, days_left) = (each(" ", "2027-01-04"), each("", "2027-01-04 "), each("", " 2"))
  form = ProgressForm { id: 1, row: 0, started, ended, days_left }
  match (started.is_blank(), ended.is_blank(), days_left.is_blank()) {
    (true, true, true) => expect form.to_progress() is none
    (false, true, false) => expect form.to_progress()
      == Progress.under_way(UnderWay { started: january(4), days_left: 2 })
    (false, false, true) =>
      expect form.to_progress() == Progress.done(Done { started: january(4), ended: january(4) })
    else => expect form.to_progress() fails Mistake { .. }
  }
}

test "a mistake in the progress names its field" {
  form = ProgressForm { id: 1, row: 0, started: "2027-01-05" }
  expect ProgressForm { ..form, started: "Monday", days_left: "1" }.to_progress() fails Mistake {
    field: "Started",
    ..,
  }

  expect ProgressForm {
    ..form,
    ended: each("2027-01-04", "2027-02-29"),
  }.to_progress() fails Mistake { field: "Ended", .. }

  expect ProgressForm {
    ..form,
    days_left: each("0", "-1", "1.5", "3652426"),
  }.to_progress() fails Mistake { field: "Days left", .. }
}

test "opening a task's progress and saving it changes nothing" (sketch: Sketch) {
  for row, task in sketch.tracked_plan().tasks {
    expect ProgressForm.for_task(task, row).to_progress() == task.progress
  }
}

test "each mistake takes the cursor to its field, and Esc leaves the file as it was" {
  var screen = Screen.new(example())
  _ = screen.press("T" + retype("2027-03-24"))
  before = io.read_text("plan.json")

  _ = screen.press("{select(2)}p\x15soon")
  expect screen.press("{tab(from: :started, to: :days_left)}\r")
    .contains("Started must be a real date, written as YYYY-MM-DD.")
  expect screen.line_at_cursor().contains("Started soon")

  expect screen.press(retype("2027-03-10")).contains("Task 2 can't have ended before it started.")
  expect screen.line_at_cursor().contains("Ended 2027-03-09")
  expect screen.press(retype("later")).contains("Ended must be a real date, written as YYYY-MM-DD.")

  _ = screen.press("\x1b")
  expect screen.app.mode is :tasks and io.read_text("plan.json") == before
}
