// These tests read a missed deadline's chain.
import system { FakeDisk }
import ./keys { down }
import ./plan { Plan }
import ./samples { begun, january, small_plan }
import ./screen { Screen }

with Fs, Disk, FileInfo, FileControl = FakeDisk.new()

test "an impossible deadline is shown with its chain, and ! goes through them all" {
  var plan = small_plan()
  plan.tasks[2].deadline = january(7)
  plan.tasks[3].deadline = january(15)
  var screen = Screen.new(plan)
  expect screen.press("{down}{down}{down}").contains("""
    ! Task 4 misses its deadline, Fri 2027-01-15, by 1 working day (+1 more)
    1 Sign lease → 2 Paint → wait 5 days → 4 Move in
    """)
  expect screen.press("").ends_with("! chain ? help q quit")
  expect screen.press("!").contains("""
    2027-01-04 project starts
    2027-01-04 to 2027-01-04 1d 1 Sign lease
    2027-01-05 to 2027-01-08 3d 2 Paint
    wait 5 days
    2027-01-14 to 2027-01-18 3d 4 Move in
    """)
  expect screen.press("!")
    .starts_with("Task 3 misses its deadline, Thu 2027-01-07, by 2 working days")
  expect screen.press("q").contains("\n! 3 Pack") and screen.app.selected == 2
}

test "a chain stops at a done task, which wins a tie with the status date" {
  var plan = begun()
  plan.tasks[3].deadline = january(8)
  expect in_brief(Schedule.new(plan), 3, max_tasks: 9)
    == "status date → 2 Paint (2 days left) → wait 5 days → 4 Move in"

  // This wait ends on the status date.
  plan.tasks[1].after[0].wait = 3
  expect in_full(Schedule.new(plan), 3) == """
    2027-01-04 to 2027-01-05      1 Sign lease (done)
                                  wait 3 days
    2027-01-11 to 2027-01-12  2d  2 Paint (2 days left)
                                  wait 5 days
    2027-01-18 to 2027-01-20  3d  4 Move in

    """
}

test "a chain begins at the Not before date that breaks the deadline, but a link wins a tie" {
  var plan = small_plan()
  plan.tasks[3].deadline = january(15)
  plan.tasks[1].not_before = january(5)
  expect in_brief(Schedule.new(plan), 3, max_tasks: 9)
    == "1 Sign lease → 2 Paint → wait 5 days → 4 Move in"

  // This is a holiday.
  plan.tasks[1].not_before = january(6)
  expect in_brief(Schedule.new(plan), 3, max_tasks: 9)
    == "not before 2027-01-06 → 2 Paint → wait 5 days → 4 Move in"
  expect in_full(Schedule.new(plan), 3) == """
    2027-01-06                    not before
    2027-01-07 to 2027-01-11  3d  2 Paint
                                  wait 5 days
    2027-01-18 to 2027-01-20  3d  4 Move in

    """
}

test "the project's start and the status date each win a tie with a Not before date" {
  // Either way, work can begin on Monday the 11th.
  (start, status, tie) = each((9, 1, "project starts"), (4, 8, "status date"))
  for (day, origin) in [(11, tie), (12, "not before")] {
    task = Task { id: 1, name: "Move", days: 1, not_before: january(day) }
    plan = Plan { start: january(start), status_date: january(status), tasks: [task] }
    expect in_full(Schedule.new(plan), 0).lines()[0].ends_with(origin)
  }
}
