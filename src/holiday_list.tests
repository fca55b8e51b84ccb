import system { FakeDisk }
import ./samples { january, small_plan }
import ./screen { Screen, saved_plan }

with Fs, Disk, FileInfo, FileControl = FakeDisk.new()

test "holidays can be added and deleted" {
  var screen = Screen.new(small_plan())
  expect screen.press("h").contains("Wed 2027-01-06")
  expect screen.press("a2027-01-15 nope\r").contains(`"nope" isn't a real date`)
  expect screen.press("\x152027-01-15, 2027-01-14\r").contains("2 working days later")
  _ = screen.press("d")
  expect saved_plan()?.holidays == [january(6), january(14)]
  _ = screen.press("dddq")
  expect screen.app.editor.plan().holidays.is_empty() and screen.app.mode is :tasks
}
