// These tests read what an edit is said to have done. Those of a first estimate are in
// estimate.tests.
import system { FakeDisk }
import ./keys { add_task, down, select }
import ./samples { example, small_plan }
import ./screen { Screen, first_row }

with Fs, Disk, FileInfo, FileControl = FakeDisk.new()

test "l lists the edits, and marks those that moved the finish" {
  var screen = Screen.new(small_plan())
  expect screen.press("{down}{down}++++ul").contains("""
    > Task 3 takes 7 days: the finish is 1 working day later, Tue 2027-01-19.
    Task 3 takes 6 days: the finish stays Mon 2027-01-18.
    Task 3 takes 5 days: the finish stays Mon 2027-01-18.
    """)
  expect not screen.press("").contains("8 days")
}

test "undo and redo name the edit, and l lists only the edits themselves" {
  stays = "the finish stays Mon 2027-04-19."
  var screen = Screen.new(example())
  expect screen.press("l").contains("There have been no edits in this session.")
  _ = screen.press("\x1b")
  expect screen.press("{select(8)}=").contains("Task 8 takes 4 days: {stays}")
  expect screen.press("K").contains("Reordered task 8: {stays}")
  expect screen.press("u").contains("Undone (Reordered task 8): {stays}")
  expect screen.press("r").contains("Redone (Reordered task 8): {stays}")
  expect screen.press("l").lines()[2..5]
    == ["Reordered task 8: {stays}", "Task 8 takes 4 days: {stays}", ""]
}

test "a plan with no tasks has no bars, and its first task is new to the baseline" {
  var screen = Screen.new(Plan { start: example().start })
  expect screen.press("g").contains("There are no tasks.")
  expect screen.press("qb").contains("Saved the baseline: there are no tasks.")

  text = screen.press(add_task("Paint", days: "3"))
  expect text.contains("Added task 1: the finish is Wed 2027-03-03.")
  expect text.lines()[0].ends_with("Baseline saved")
  expect screen.highlighted_tasks() == [1] and text.lines()[first_row].ends_with(" new")
}
