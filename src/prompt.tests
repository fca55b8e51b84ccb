import system { FakeDisk, FakeEnv }
import ./keys { retype }
import ./samples { example, january, small_plan }
import ./screen { Screen, saved_plan }

with Fs, Disk, FileInfo, FileControl = FakeDisk.new(), Env = FakeEnv { vars: Map(), arguments: [] }

test "the start can be changed, but only to a date that leaves room for the work" {
  var screen = Screen.new(small_plan())
  expect screen.press("s9\r").contains(`"2027-01-049" isn't a real date`)
  expect screen.press("\x159999-12-30\r").contains("would run past the year 9999")
  expect screen.press("\x152027-01-09\r").contains("1 Sign lease 1 Jan 11 Jan 11")
  expect saved_plan()?.start == january(9)
}

test "an empty answer is refused, and the question stays open until Esc" {
  (opening, reason) = each(
    ("s", `"" isn't a real date, written as YYYY-MM-DD.`),
    ("x", "Type a file name, with no slash."),
    ("ha", "Type a date, as YYYY-MM-DD."),
  )
  var screen = Screen.new(example())
  expect screen.press(opening + retype("")).contains(reason)
  expect screen.press("\r").contains(reason) and screen.app.mode is :asking(_)

  text = screen.press("\x1b")
  expect not text.contains(reason)
  if opening == "ha" {
    expect screen.app.mode is :holidays(_) and text.contains("Fri 2027-03-26")
  } else {
    expect screen.app.mode is :tasks
  }
}

test "an empty answer to t changes nothing if there's no status date" {
  var screen = Screen.new(example())
  expect screen.press("t" + retype("")).contains("Nothing changed.")
  expect screen.app.mode is :tasks and saved_plan() is none
}
