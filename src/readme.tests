// These tests keep README.md's example true. walkthrough.tests takes its steps as they're written.
import system { FakeDisk }
import ./keys { down, escape, select, up }
import ./samples { example }
import ./screen { Screen, first_row }

with Fs, Disk, FileInfo, FileControl = FakeDisk.new()

const readme: [u8] = embed "../README.md"

fn is_shown(output: Str) -> Bool { readme.contains("```\n{output.trim_end()}\n```") }

test "the screen, the printed schedule and the edit's answer are as README.md shows them" {
  var screen = Screen.new(example())
  expect is_shown(screen.render().text())
  expect is_shown(screen.exported())

  text = screen.press("b{select(8)}-")
  expect is_shown(screen.app.notice.text) and not text.contains("its deadline")
}

const shortened = "Task 8 takes 2 days: the finish is 1 working day earlier, Fri 2027-04-16."

// The example, after ! and Esc.
fn back_from_chain() -> Screen {
  var screen = Screen.new(example())
  _ = screen.press("!")
  _ = screen.press(escape)
  screen
}

test "! selects the late task" {
  var screen = back_from_chain()
  expect screen.app.selected_task()?.id == 14
  expect screen.press("").contains("─\n14 Hand back the old keys")
}

test "after !, task 8 is six rows up, and shortening it meets the deadline" {
  var screen = back_from_chain()
  text = screen.press("b{up.repeat(6)}-")
  expect text.lines().has(shortened) and not text.contains("its deadline")
  expect text.lines()[0].ends_with("1 day before baseline")

  // All 14 rows are in view, but their names are cut short.
  moved: List<Int> = [8, 9, 13, 14]
  expect screen.rows_with(" -1") == moved
  for line, yellow in screen.yellow_lines() {
    expect yellow.is_empty() != (line == 0 or moved.has(line - first_row + 1))
  }
}

test "after !, Down stays on the last task, which can't be shortened" {
  var screen = back_from_chain()
  text = screen.press("b{down.repeat(7)}-")
  expect screen.app.selected_task()?.id == 14
  expect text.lines().has("A task takes at least 1 working day.")
  expect text.lines()[0].ends_with("Same as baseline")
}

test "without !, task 8 is seven rows down" {
  var screen = Screen.new(example())
  expect screen.press("b{down.repeat(7)}-").lines().has(shortened)
}
