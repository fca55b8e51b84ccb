import system { FakeDisk }
import ./keys { left, right }
import ./samples { example, small_plan }
import ./screen { Screen }

with Fs, Disk, FileInfo, FileControl = FakeDisk.new()

test "the line of keys and the help both fit a standard terminal" {
  var screen = Screen.new(small_plan())
  expect screen.press("").contains("? help q quit")
  text = screen.press("?")
  expect ["\nt set the status date", "\nT set it", "\np record"].all(line => text.contains(line))
  expect text.contains("\nNot before holds the task's work until that date")
  expect text.contains("since the baseline") and not text.contains("…")
}

// The page's title and a rule are above it.
fn Screen.first_line_after(edit self, keys: Str) -> Text {
  _ = @press(keys)
  @render().text().lines()[2]
}

test "the help scrolls sideways, as far as its longest line and back" {
  var screen = Screen.new(example(), (60, 24))
  expect screen.first_line_after("?{right}").starts_with("task")
  expect screen.first_line_after(right.repeat(2)) == " as the baseline"
  furthest = screen.press("")
  expect screen.press(right.repeat(2)) == furthest

  expect screen.first_line_after(left.repeat(3)).starts_with("Up, Down")
  leftmost = screen.press("")
  expect screen.press(left) == leftmost
}
