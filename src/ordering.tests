import ./plan { Predecessor }
import ./samples { january }

// With so few numbers, most plans have a circle, a repeated number or an unknown one.
type Number = Int where 1 <= it <= 5
type Tangle = [(Number, [Number?; 2])?; 4]

fn follows(plan: Plan, id: TaskId, other: TaskId) -> Bool {
  plan.tasks.any(task => task.id == id and task.after.any(before => before.task == other))
}

// Crosses off each task once all that it follows are crossed off, and sees if any are left.
fn can_be_done(plan: Plan) -> Bool {
  var crossed_off = Set<TaskId>()
  for _ in plan.tasks {
    for task in plan.tasks {
      if task.after.all(before => crossed_off.has(before.task)) { crossed_off.add(task.id) }
    }
  }

  crossed_off.size == plan.tasks.size
}

// The plan is refused exactly when it can't be done, and a circle that's reported is really there.
fn check_verdict(tasks: [Task]) {
  plan = Plan { start: january(4), tasks }
  _ = network_of(plan) catch problem {
    expect not can_be_done(plan) or Set.of(tasks.map(task => task.id)).size < tasks.size
    if problem is :circle(ids) {
      expect not ids.is_empty()
      for at, id in ids { expect follows(plan, id, ids[(at + 1) % ids.size]) }
    }

    return
  }

  expect can_be_done(plan)
}

test "a plan with any numbers and links is refused only if it can't be done" (tangle: Tangle) {
  check_verdict(tangle.filter_map(row => row).map(((id, after)) => Task {
    id,
    name: "Job",
    days: 1,
    after: after.filter_map(task => Predecessor { task: try task }),
  }))
}

test "every way of linking four tasks is refused only if it has a circle" {
  ids: List<TaskId> = [7, 2, 9, 4]
  for links in 0..(1 << 16) {
    check_verdict(List.filled_by(4, row => {
      var after = List<Predecessor>()
      for other, task in ids {
        if ((links >> (4 * row + other)) & 1) == 1 { after.push(Predecessor { task }) }
      }

      Task { id: ids[row], name: "Job", days: 1, after }
    }))
  }
}
