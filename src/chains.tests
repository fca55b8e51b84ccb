// These tests read a missed deadline's chain.
import system { FakeDisk }
import ./keys { down }
import ./samples { january, small_plan }
import ./screen { Screen }

with Fs, Disk, FileInfo, FileControl = FakeDisk.new()

test "an impossible deadline is shown with its chain, and ! goes through them all" {
  var plan = small_plan()
  plan.tasks[2].deadline = january(7)
  plan.tasks[3].deadline = january(15)
  var screen = Screen.new(plan)
  expect screen.press("{down}{down}{down}").contains("""
    ! Task 4 misses its deadline, Fri 2027-01-15, by 1 working day (+1 more)
    1 Sign lease → 2 Paint → wait 5 days → 4 Move in
    """)
  expect screen.press("").ends_with("! chain ? help q quit")
  expect screen.press("!").contains("""
    2027-01-04 project starts
    2027-01-04 to 2027-01-04 1d 1 Sign lease
    2027-01-05 to 2027-01-08 3d 2 Paint
    wait 5 days
    2027-01-14 to 2027-01-18 3d 4 Move in
    """)
  expect screen.press("!")
    .starts_with("Task 3 misses its deadline, Thu 2027-01-07, by 2 working days")
  expect screen.press("q").contains("\n! 3 Pack") and screen.app.selected == 2
}
