// These tests record progress in README.md's example, from the keyboard.
import system { FakeDisk }
import ./keys { edit_progress, edit_task, select }
import ./samples { example }
import ./screen { Screen, after_saving_baseline, on_march_24, roomy, saved_plan }

with Fs, Disk, FileInfo, FileControl = FakeDisk.new()

fn Screen.record(edit self, id: Int, started: Str, ended: Str = "", left: Str = "") -> Text {
  @press(select(id) + edit_progress(started, ended, left))
}

// The chain of the missed deadline that's shown first, by its tasks' numbers.
fn Screen.chain(edit self) -> Text {
  page = @press("!")
  _ = @press("q")
  links = page.lines()[2..].filter_map(line => {
    words = line.words().list()
    match words[..] {
      [_, "to", _, days, id, ..] if days.ends_with("d") => "{id}"
      [_, "to", _, id, ..] if line.ends_with("(done)") => "{id} (done)"
      [_, "status", "date"] => "status date"
      [_, "project", "starts"] => "project starts"
      ["wait", days, _] => "wait {days}"
      else => none
    }
  })

  links.join(", ")
}

test "progress is recorded by hand, once there's a status date" {
  var screen = after_saving_baseline(example())
  expect screen.press("p").contains("Set a status date first") and screen.app.mode is :tasks

  late = screen.press("t\x152027-03-05\r")
  expect late.contains("1 Sign the lease 2 Mar 08 Mar 09 ")
    and late.contains("Finish Fri 2027-04-23")
  expect screen.chain() == "status date, 1, 2, 3, wait 10, 6, 8, wait 2, 9, 13, 14"

  expect screen.record(1, "2027-03-01", ended: "2027-03-02").contains("Task 1 is done: the finish")
  text = screen.record(2, "2027-03-04", left: "2")
  expect text.contains("\n1 Sign the lease 2 Mar 01 Mar 02 done")
  expect text.contains("\n> 2 Design the floor plan 5 1 Mar 04 Mar 09 Mar 10 Mar 11 2 start\n")
  expect text.contains("\n5 Order the internet line 1 1 Mar 08 Mar 08 Mar 12 Mar 12 4 +3\n")
  expect text.contains(
    "Task 2 has 2 days left: the finish is 4 working days earlier, Mon 2027-04-19."
  )
  expect saved_plan() == screen.app.editor.plan()

  expect screen.record(2, "").contains("Task 2 hasn't started: the finish is 4 working days later")
}

test "+ and - change the days left, down to one, and e leaves them alone" {
  var screen = after_saving_baseline(example())
  _ = screen.press("t\x152027-03-05\r")
  _ = screen.record(1, "2027-03-01", left: "1")
  expect screen.press("-").contains("A task under way has at least 1 day left")
  expect screen.press("++-").contains("Task 1 has 2 days left: the finish")
  text = screen.press(edit_task(days: "20"))
  expect text.contains("> 1 Sign the lease 20 Mar 01 Mar 09 ") and text.contains("the finish stays")
}

test "a done task refuses + and -" {
  var screen = after_saving_baseline(example())
  _ = screen.press("t\x152027-03-05\r")
  _ = screen.record(1, "2027-03-01", ended: "2027-03-02")
  before = saved_plan()
  expect screen.press(each("+", "-")).contains("Task 1 is done, so") and saved_plan() == before
}

test "T records the work up to a day, and moves nothing" {
  var screen = on_march_24()
  text = screen.press(select(6))
  expect text.starts_with(
    "Start Mon 2027-03-01 Finish Mon 2027-04-19 Same as baseline As of Wed 2027-03-24\n"
  )
  expect text.contains("Recorded work as planned to 2027-03-24: the finish stays Mon 2027-04-19.")
  expect screen.rows_with(" done") == [1, 2, 3, 4, 5, 11, 12] and screen.rows_with(">") == [6]
  expect text.contains("\n> 6 Build partitions 8 3+10 Mar 22 Apr 02 Mar 31 Apr 06 2\n")
  expect text.contains("5 days left from Thu 2027-03-25") and not screen.has_highlight()
  expect screen.chain() == "status date, 6, 8, wait 2, 9, 13, 14"

  // The bars begin on March 1.
  expect screen.exported().contains("\n6 Build partitions      {" ".repeat(21)}ooo=    ====  ..\n")
  expect screen.exported().contains("\n11 Tell clients           oo\n")
}

test "T is one edit, which is saved, and can be undone and redone" {
  var screen = after_saving_baseline(example())
  before = saved_plan()
  _ = screen.press("T\x152027-03-24\r")
  (after, exported) = (saved_plan(), screen.exported())
  expect not screen.press("u").contains("done\n") and saved_plan() == before
  expect screen.press("r").contains("As of Wed 2027-03-24") and saved_plan() == after

  var reopened = Screen.new(saved_plan() else panic("it was saved"), roomy)
  expect reopened.rows_with(" done") == [1, 2, 3, 4, 5, 11, 12] and reopened.exported() == exported
}

test "more days left move the finish, and a new first estimate doesn't" {
  var screen = on_march_24()
  text = screen.press("{select(6)}+++")
  expect text.contains("\n*> 6 Build partitions 8 3+10 Mar 22 Apr 07 Mar 25 Apr 07 0 +3\n")
  expect text.contains("8 days left from") and text.contains("Finish Thu 2027-04-22")
  expect text.contains("Task 14 misses its deadline, Fri 2027-04-16, by 4 working days")

  expect screen.press(edit_task(days: "20")).lines()[..17]
    == text.replace("partitions 8 3", "partitions 20 3").lines()[..17]
  expect screen.press("{select(1)}+").contains("Task 1 is done, so")
}

test "a task that ended late holds back its followers, and begins the chain" {
  var screen = after_saving_baseline(example())
  _ = screen.press("T\x152027-03-17\r")
  text = screen.press(select(3) + edit_progress(ended: "2027-03-16"))
  expect text.contains("\n3 Get the building permit 1 2 Mar 10 Mar 16 done +4\n")
  expect text.contains("\n* 6 Build partitions 8 3+10 Mar 30 Apr 08 ")
  expect text.contains("Finish Fri 2027-04-23")
  expect text.contains("Task 14 misses its deadline, Fri 2027-04-16, by 5 working days")
  expect text.contains("\n3 Get the building permit (done) → wait 10 days → 6 Build partitions →")
  expect screen.chain() == "3 (done), wait 10, 6, 8, wait 2, 9, 13, 14"
}

test "work that's out of order stands, and only its days left wait for the earlier task" {
  var screen = on_march_24()
  begun = screen.record(8, "2027-03-24", left: "2")
  expect begun.contains("out of order, ahead of 6 Build partitions\n")
  expect begun.contains("2 days left from Mon 2027-04-05\nEarliest 2027-04-05 to 2027-04-06 ")
  expect begun.contains("Finish Fri 2027-04-16") and not begun.contains("its deadline")

  done = screen.record(8, "2027-03-23", ended: "2027-03-24")
  expect done.contains("out of order, ahead of 6 Build partitions\n")
  expect done.contains("\n9 Assemble furniture 3 4+21 8+2 Apr 02 Apr 06 Apr 08 Apr 12 4 ")
  expect screen.rows_with("*") == [6, 7, 10, 13, 14] and done.contains("Finish Thu 2027-04-15")
}

test "a task that was done after its deadline is its own chain, and is listed last" {
  var screen = on_march_24()
  text = screen.record(11, "2027-03-19", ended: "2027-03-22")
  expect text.contains("\n! 11 Tell clients 2 1 Mar 19 Mar 22 done Mar 19 +12\n")
  expect text.contains("! Task 14 misses its deadline, Fri 2027-04-16, by 1 working day (+1 more)")
  expect screen.press("!").starts_with("Task 14 misses")

  page = screen.press("!")
  expect page.starts_with("Task 11 missed its deadline, Fri 2027-03-19, by 1 working day\n")
  expect page.lines()[2..4] == ["2027-03-19 to 2027-03-22 11 Tell clients (done)", ""]
  expect screen.press("!").starts_with("Task 14 misses")
  expect screen.exported().contains("\n11 Tell clients         {" ".repeat(18)}o  !\n")
}

test "an edit that would break a recorded date, or isn't progress, is refused" {
  (keys, reason) = each(
    (
      select(7) + edit_progress(started: "2027-03-25", days_left: "2"),
      "Task 7's recorded date, Thu 2027-03-25, can't be after",
    ),
    (
      select(7) + edit_progress(started: "2027-03-20", days_left: "2"),
      "Task 7's recorded date, Sat 2027-03-20, has to be a",
    ),
    (select(7) + edit_progress(started: "2027-03-24"), "Fill in either Ended or Days left"),
    (select(7) + edit_progress(ended: "2027-03-24"), "Fill in Started"),
    (
      select(7) + edit_progress(started: "2027-03-23", ended: "2027-03-24", days_left: "2"),
      "Fill in either Ended or Days left",
    ),
    (select(6) + edit_progress(days_left: "0"), "Days left must be a whole number from 1"),
    ("t\x152027-03-19\r", "Task 6's recorded date, Mon 2027-03-22, can't be after"),
    ("t\x15\r", "Task 1's recorded date, Mon 2027-03-01, needs a status date."),
    ("T\x152027-03-23\r", "2027-03-23 is before the present status date."),
    ("T\x15\r", "Type a date"),
    ("ha2027-03-22\r", "Task 6's recorded date, Mon 2027-03-22, has to be a"),
    ("s\x152027-03-02\r", "Task 1's recorded date, Mon 2027-03-01, can't be before"),
  )
  var screen = on_march_24()
  (plan, edits) = (saved_plan(), screen.app.editor.past.size)
  expect screen.press(keys).contains(reason)
  expect saved_plan() == plan and screen.app.editor.plan() == plan
  expect screen.app.editor.past.size == edits
}

test "a holiday between recorded dates moves nothing" {
  var screen = on_march_24()
  expect screen.press("ha2027-03-23\rq").contains("Added holiday 2027-03-23: the finish stays")
  expect not screen.has_highlight() and screen.exported().contains(" o o=    ====  ..\n")
}

test "when all is done, nothing is critical, and a missed deadline is still shown" {
  var screen = on_march_24()
  expect screen.press("T\x152027-04-30\r").contains("Finish Mon 2027-04-19")
  expect screen.rows_with(" done").size == 14 and screen.rows_with("*").is_empty()
  expect screen.rows_with("!") == [14] and not screen.has_highlight()
  expect screen.chain() == "14 (done)"

  screen.session.resize((60, 12))
  text = screen.press("")
  expect text.contains("Finish Mon 2027-04-19") and text.contains("As of Fri 2027-04-30")
  expect text.contains(" Slack Moved\n") and text.lines().count(line => line.contains(" done")) >= 3
  expect screen.read_after("")
    .contains("Task 14 missed its deadline, Fri 2027-04-16, by 1 working day")
}
