// These tests read what an edit is said to have done. Those of a first estimate are in
// estimate.tests.
import system { FakeDisk }
import ./keys { down }
import ./samples { small_plan }
import ./screen { Screen }

with Fs, Disk, FileInfo, FileControl = FakeDisk.new()

test "l lists the edits, and marks those that moved the finish" {
  var screen = Screen.new(small_plan())
  expect screen.press("{down}{down}++++ul").contains("""
    > Task 3 takes 7 days: the finish is 1 working day later, Tue 2027-01-19.
    Task 3 takes 6 days: the finish stays Mon 2027-01-18.
    Task 3 takes 5 days: the finish stays Mon 2027-01-18.
    """)
  expect not screen.press("").contains("8 days")
}
