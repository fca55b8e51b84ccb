import ./model { Sketch }
import ./samples { january }

test "only three combinations of the fields are accepted" {
  (started, ended, days_left) = (each(" ", "2027-01-04"), each("", "2027-01-04 "), each("", " 2"))
  form = ProgressForm { id: 1, row: 0, started, ended, days_left }
  match (started.is_blank(), ended.is_blank(), days_left.is_blank()) {
    (true, true, true) => expect form.to_progress() is none
    (false, true, false) => expect form.to_progress()
      == Progress.under_way(UnderWay { started: january(4), days_left: 2 })
    (false, false, true) =>
      expect form.to_progress() == Progress.done(Done { started: january(4), ended: january(4) })
    else => expect form.to_progress() fails Mistake { .. }
  }
}

test "a mistake in the progress names its field" {
  form = ProgressForm { id: 1, row: 0, started: "2027-01-05" }
  expect ProgressForm { ..form, started: "Monday", days_left: "1" }.to_progress() fails Mistake {
    field: :started,
    ..,
  }

  expect ProgressForm {
    ..form,
    ended: each("2027-01-04", "2027-02-29"),
  }.to_progress() fails Mistake { field: :ended, .. }

  expect ProgressForm {
    ..form,
    days_left: each("0", "-1", "1.5", "3652426"),
  }.to_progress() fails Mistake { field: :days_left, .. }
}

test "opening a task's progress and saving it changes nothing" (sketch: Sketch) {
  for row, task in sketch.tracked_plan().tasks {
    expect ProgressForm.for_task(task, row).to_progress() == task.progress
  }
}
