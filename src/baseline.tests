import ./changes { Changes }
import ./editor { Editor, edited }
import ./model { Sketch }
import ./plan { Plan, Task }
import ./samples { day, january, small_plan, span }

fn with_baseline(plan: Plan) -> Plan { Plan { ..plan, baseline: capture(Schedule.new(plan)) } }

test "there's nothing to compare until a baseline is saved" {
  expect compare(Schedule.new(small_plan())) is none
}

test "rows are matched by number, wherever they are in the table" {
  var plan = with_baseline(small_plan())
  plan.tasks[2].days = 5
  plan.tasks[3] = Task { id: 5, name: "Celebrate", days: 1 }
  plan.tasks.reverse()
  expect compare(Schedule.new(plan)) == Comparison {
    movements: [:added, :moved(span(5, 11)), :unmoved, :unmoved],
    deleted: 1,
    finish: day(18),
  }
}

test "a row has moved exactly when the slow planner's dates have" (sketch: Sketch, row: u8) {
  before = with_baseline(sketch.plan())
  if before.tasks.is_empty() { return }

  var after = copy before
  after.tasks[row % after.tasks.size].days += 2
  comparison = compare(Schedule.new(after)) else panic("it has a baseline")
  for at, task in after.tasks {
    is_same = model.dates_of(before, task.id) == model.dates_of(after, task.id)
    expect (comparison.movements[at] is :moved(_)) == not is_same
  }
}

fn movements_after(change: fn(edit Plan)) -> List<Movement> {
  var plan = with_baseline(small_plan())
  change(edit plan)
  (compare(Schedule.new(plan)) else panic("it has a baseline")).movements
}

test "a row has moved if it's earlier, or if only its start is different" {
  expect movements_after((edit plan) => plan.tasks[3].days = 2)
    == [:unmoved, :unmoved, :unmoved, :moved(span(14, 18))]

  // Packing starts two days later, and ends as it did.
  expect movements_after((edit plan) => (plan.tasks[2].after[0].wait, plan.tasks[2].days) = (2, 3))
    == [:unmoved, :unmoved, :moved(span(5, 11)), :unmoved]
}

test "a row hasn't moved if only its slack has, or if a holiday misses it" {
  expect movements_after((edit plan) => plan.tasks[3].after.truncate(1))
    == List.filled(4, Movement.unmoved)
  expect movements_after((edit plan) => plan.holidays.push(january(12)))
    == List.filled(4, Movement.unmoved)
}

fn as_span(dates: (Date, Date)) -> Span {
  Span { start: dates.0.day_number(), finish: dates.1.day_number() }
}

test "after edits of any kind, the comparison is the slow planner's" (
  sketch: Sketch,
  changes: Changes,
) {
  var editor = Editor.new(with_baseline(sketch.tracked_plan())), saved = sketch.tracked_plan()
  for change in changes.filter_map(change => change) {
    unused_id = editor.unused_id() else panic("a sketch has small numbers")
    wanted = change.edit_for(editor.plan(), unused_id) else continue
    if not model.misrecorded_tasks(edited(editor.current.schedule, wanted)).is_empty() {
      expect editor.apply(wanted) fails :bad_record(_, _, _)
      continue
    }

    _ = editor.apply(wanted)
    plan = editor.plan()
    if change is :save_baseline { saved = plan }

    (before, now) = (model.carry_out(saved), model.carry_out(plan))
    expect editor.current.comparison == Comparison {
      movements: plan.tasks.map(task => {
        was = before.get(task.id) else return Movement.added
        if now.get(task.id) == was { :unmoved } else { :moved(as_span(was)) }
      }),
      deleted: before.count((id, _) => not now.has(id)),
      finish: model.finish(saved).map(date => date.day_number()),
    }
  }
}
