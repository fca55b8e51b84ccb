import system { FakeDisk }
import ./samples { january, small_plan }
import ./screen { Screen, saved_plan }

with Fs, Disk, FileInfo, FileControl = FakeDisk.new()

test "the start can be changed, but only to a date that leaves room for the work" {
  var screen = Screen.new(small_plan())
  expect screen.press("s9\r").contains(`"2027-01-049" isn't a real date`)
  expect screen.press("\x159999-12-30\r").contains("would run past the year 9999")
  expect screen.press("\x152027-01-09\r").contains("1 Sign lease 1 Jan 11 Jan 11")
  expect saved_plan()?.start == january(9)
}
