import json
import ./model { Offset, ProgressSketch, Sketch, sketch_date }
import ./plan { Done, Progress, UnderWay }
import ./plan_file
import ./samples { january, refusal, small_plan }

// The small plan as of Monday the 11th, with this progress on painting.
fn with_paint(progress: Progress) -> Plan {
  var plan = Plan { ..small_plan(), status_date: january(11) }
  plan.tasks[1].progress = progress
  plan
}

fn done(started: Int, ended: Int) -> Progress {
  :done(Done { started: january(started), ended: january(ended) })
}

test "a recorded date is a working day from the project's start to the status date" {
  expect refusal(with_paint(done(4, 11))) == "none"
  expect refusal(with_paint(done(1, 11)))
    == "Task 2's recorded date, Fri 2027-01-01, can't be before the project's start."
  expect refusal(with_paint(done(4, 12)))
    == "Task 2's recorded date, Tue 2027-01-12, can't be after the status date."
  expect refusal(with_paint(done(4, 6)))
    == "Task 2's recorded date, Wed 2027-01-06, has to be a working day."
  expect refusal(with_paint(:under_way(UnderWay { started: january(9), days_left: 1 })))
    == "Task 2's recorded date, Sat 2027-01-09, has to be a working day."
  expect refusal(Plan { ..with_paint(done(4, 11)), status_date: none })
    == "Task 2's recorded date, Mon 2027-01-04, needs a status date."
}

test "with any dates recorded, a plan is refused just if it should be, naming a task at fault" (
  sketch: Sketch,
  row: u8,
  progress: ProgressSketch,
) {
  var plan = sketch.tracked_plan()
  if plan.tasks.is_empty() { return }

  any_days = List.filled_by(41, offset => sketch_date(offset))
  plan.tasks[row % plan.tasks.size].progress = progress.on(any_days)
  at_fault = model.misrecorded_tasks(plan)
  expect refusal(plan).starts_with(at_fault.first().map(id => "Task {id}'s ") else "none")
}

test "a file with progress that isn't one of the three kinds can't be read" {
  (good, bad) = each(
    (`"ended": "2027-01-08"`, `"ended": "2027-01-04"`),
    (`"ended": "2027-01-08"`, `"days_left": 2`),
    (`"ended": "2027-01-08"`, `"ended": "2027-01-08", "days_left": 2`),
    (`"done"`, `"under_way"`),
  )
  contents = plan_file.encode(with_paint(done(5, 8)))
  expect json.decode_strict<Plan>(contents) == with_paint(done(5, 8))
  expect json.decode_strict<Plan>(contents.replace(good, bad)) fails json.Error { .. }
}

test "a plan with no status date is written as it always was" {
  contents = plan_file.encode(small_plan())
  expect not contents.contains("status") and not contents.contains("progress")
}
