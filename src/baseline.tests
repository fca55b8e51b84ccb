import ./model { Sketch }
import ./plan { Plan, Task }
import ./samples { day, office_move, span }

fn with_baseline(plan: Plan) -> Plan { Plan { ..plan, baseline: capture(Schedule.new(plan)) } }

test "there's nothing to compare until a baseline is saved" {
  expect compare(Schedule.new(office_move())) is none
}

test "rows are matched by number, wherever they are in the table" {
  var plan = with_baseline(office_move())
  plan.tasks[2].days = 5
  plan.tasks[3] = Task { id: 5, name: "Celebrate", days: 1 }
  plan.tasks.reverse()
  expect compare(Schedule.new(plan)) == Comparison {
    movements: [:added, :moved(span(5, 11)), :unmoved, :unmoved],
    deleted: 1,
    finish: day(18),
  }
}

test "a row has moved exactly when the slow planner's dates have" (sketch: Sketch, row: u8) {
  before = with_baseline(sketch.plan())
  if before.tasks.is_empty() { return }

  var after = copy before
  after.tasks[row % after.tasks.size].days += 2
  comparison = compare(Schedule.new(after)) else panic("it has a baseline")
  for at, task in after.tasks {
    is_same = model.dates_of(before, task.id) == model.dates_of(after, task.id)
    expect (comparison.movements[at] is :moved(_)) == not is_same
  }
}
