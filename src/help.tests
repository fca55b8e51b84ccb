import system { FakeDisk }
import ./samples { small_plan }
import ./screen { Screen }

with Fs, Disk, FileInfo, FileControl = FakeDisk.new()

test "the line of keys and the help both fit a standard terminal" {
  var screen = Screen.new(small_plan())
  expect screen.press("").contains("? help q quit")
  text = screen.press("?")
  expect ["\nt set the status date", "\nT set it", "\np record"].all(line => text.contains(line))
  expect text.contains("\nNot before holds the task's work until that date")
  expect text.contains("since the baseline") and not text.contains("…")
}
