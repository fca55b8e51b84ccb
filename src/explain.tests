import ./editor { Editor }
import ./model { Sketch }
import ./plan { Plan }
import ./samples { begun, january, small_plan }

fn details_of(plan: Plan, row: Size, width: Size = 80) -> Text {
  details(Editor.new(plan).current.value, row, width).join("\n")
}

test "the details give a done task's dates, and no latest ones" {
  expect details_of(begun(), 0) == """
    1 Sign lease: first estimated at 1 working day
    Started 2027-01-04, ended 2027-01-05
    This task is done.

    """
}

test "the details give the days left of a task under way, and when they begin" {
  expect details_of(begun(), 1) == """
    2 Paint: first estimated at 3 working days, after 1 Sign lease
    Started 2027-01-07, 2 days left from Mon 2027-01-11
    Earliest 2027-01-11 to 2027-01-12   Latest 2027-01-11 to 2027-01-12
    Critical: any slip delays the finish.

    """
}

test "the details name just the tasks that a recorded date is ahead of" (sketch: Sketch) {
  plan = sketch.tracked_plan()
  for row, task in plan.tasks {
    started = model.dates_of(plan, task.id).0
    skipped = task.after.filter(link => {
      wait_ends = model.dates_of(plan, link.task).1.plus_days(link.wait) else panic("it's short")
      not started.is_after(wait_ends)
    })

    text = details_of(plan, row, width: 200)  // The warning fits one line.
    warning = text.lines().first_where(line => line.contains("out of order")) else ""
    expect warning.is_empty() == skipped.is_empty()
    for other in plan.tasks {
      expect warning.contains(other.name) == skipped.any(link => link.task == other.id)
    }
  }
}

test "a chain stops at a done task, which wins a tie with the status date" {
  var plan = begun()
  plan.tasks[3].deadline = january(8)
  expect chain_in_brief(Schedule.new(plan), 3, max_tasks: 9)
    == "status date → 2 Paint (2 days left) → wait 5 days → 4 Move in"

  // This wait ends on the status date.
  plan.tasks[1].after[0].wait = 3
  expect chain_in_full(Schedule.new(plan), 3) == """
    2027-01-04 to 2027-01-05      1 Sign lease (done)
                                  wait 3 days
    2027-01-11 to 2027-01-12  2d  2 Paint (2 days left)
                                  wait 5 days
    2027-01-18 to 2027-01-20  3d  4 Move in

    """
}

test "a chain begins at the Not before date that breaks the deadline, but a link wins a tie" {
  var plan = small_plan()
  plan.tasks[3].deadline = january(15)
  plan.tasks[1].not_before = january(5)
  expect chain_in_brief(Schedule.new(plan), 3, max_tasks: 9)
    == "1 Sign lease → 2 Paint → wait 5 days → 4 Move in"

  // This is a holiday.
  plan.tasks[1].not_before = january(6)
  expect chain_in_brief(Schedule.new(plan), 3, max_tasks: 9)
    == "not before 2027-01-06 → 2 Paint → wait 5 days → 4 Move in"
  expect chain_in_full(Schedule.new(plan), 3) == """
    2027-01-06                    not before
    2027-01-07 to 2027-01-11  3d  2 Paint
                                  wait 5 days
    2027-01-18 to 2027-01-20  3d  4 Move in

    """
}

test "the project's start and the status date each win a tie with a Not before date" {
  // Either way, work can begin on Monday the 11th.
  (start, status, tie) = each((9, 1, "project starts"), (4, 8, "status date"))
  for (day, origin) in [(11, tie), (12, "not before")] {
    task = Task { id: 1, name: "Move", days: 1, not_before: january(day) }
    plan = Plan { start: january(start), status_date: january(status), tasks: [task] }
    expect chain_in_full(Schedule.new(plan), 0).lines()[0].ends_with(origin)
  }
}
