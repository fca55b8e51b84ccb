// These tests set the status date from the keyboard.
import system { FakeDisk, FakeEnv }
import tasks
import time
import ./plan { Plan }
import ./samples { example, january, small_plan }
import ./screen { Screen, saved_plan }

with Fs, Disk, FileInfo, FileControl = FakeDisk.new(), Env = FakeEnv { vars: Map(), arguments: [] }

test "work starts after the status date, which the heading, the chain and the export name" {
  var screen = Screen.new(example())
  text = screen.press("bt\x152027-03-05\r")
  expect text.contains("Finish Fri 2027-04-23 4 days after baseline\nAs of Fri 2027-03-05\n")
  expect text.contains("1 Sign the lease 2 Mar 08 Mar 09 ")
  expect text.contains("Status date set to 2027-03-05: the finish is 4 working days later")
  expect text.contains("\nstatus date → 1 Sign the lease → 2 Design")
  expect screen.press("!").contains("\n2027-03-05 status date\n2027-03-08 to 2027-03-09 2d 1 Sign")
  expect screen.exported().contains("\nAs of Fri 2027-03-05\n")
  expect saved_plan() == screen.app.editor.plan()
}

test "an empty answer removes the status date, and a mistyped one doesn't" {
  var screen = Screen.new(Plan { ..small_plan(), status_date: january(8) })
  expect screen.press("t\x15soon\r").contains(`"soon" isn't a real date`)
  text = screen.press("\x15\r")
  expect text.contains("Removed the status date: the finish is") and not text.contains("As of")
  expect saved_plan() == small_plan()
  expect screen.press("u").contains("As of Fri 2027-01-08")
}

test "t or T offers the local date of the day that it's pressed, and nothing else moves the date" {
  Env.vars["TZ"] = "JST-9"
  key = each("t", "T")
  var screen = Screen.new(small_plan())
  for _ in 0..3 {
    today = time.date(Clock.now() + 9h)
    expect screen.press(key).contains(today.text())
    _ = screen.press("\r")
    expect tasks.sleep(16h) is :woke
    _ = screen.press("+")
    expect saved_plan()?.status_date == today
  }
}

test "if today's date can't be told, t says so, and still takes a date" {
  Env.vars["TZ"] = "Nowhere/Land"
  var screen = Screen.new(small_plan())
  expect screen.press("t").contains("Can't tell today's date")
  expect screen.press("2027-01-08\r").contains("As of Fri 2027-01-08")
}

test "in a tie with the status date, a chain begins at the project's start" {
  // The project starts on a Saturday, so its first working day is Monday the 4th.
  (status, origin) = each((1, "project starts"), (3, "project starts"), (4, "status date"))
  var plan = Plan { ..small_plan(), start: january(2), status_date: january(status) }
  plan.tasks[0].deadline = january(1)
  var screen = Screen.new(plan)
  expect screen.press("!").contains(origin)
}
