// These tests record progress in README.md's example, from the keyboard.
import system { FakeDisk }
import ./samples { example }
import ./screen { Screen, down, saved_plan }

with Fs, Disk, FileInfo, FileControl = FakeDisk.new()

// There's room for every row, and for the short chain on one line.
const large_screen = (110, 32)

fn with_baseline() -> Screen {
  var screen = Screen.new(example(), large_screen)
  _ = screen.press("b")
  screen
}

// The example's tasks are in the order of their numbers.
fn select(id: Int) -> Text { "\x1b[H" + down.repeat(id - 1) }

fn Screen.record(edit self, id: Int, started: Str, ended: Str = "", left: Str = "") -> Text {
  @press("{select(id)}p\x15{started}\t\x15{ended}\t\x15{left}\r")
}

// Task 14's chain, or another's if that's the one that's shown first, by the tasks' numbers.
fn Screen.chain(edit self) -> Text {
  page = @press("!")
  _ = @press("q")
  links = page.lines()[2..].filter_map(line => {
    words = line.words().list()
    match words[..] {
      [_, "to", _, days, id, ..] if days.ends_with("d") => "{id}"
      [_, "to", _, id, ..] if line.ends_with("(done)") => "{id} (done)"
      [_, "status", "date"] => "status date"
      [_, "project", "starts"] => "project starts"
      ["wait", days, _] => "wait {days}"
      else => none
    }
  })

  links.join(", ")
}

test "progress is recorded by hand, once there's a status date" {
  var screen = with_baseline()
  expect screen.press("p").contains("Set a status date first") and screen.app.mode is :tasks

  late = screen.press("t\x152027-03-05\r")
  expect late.contains("1 Sign the lease 2 Mar 08 Mar 09 ")
    and late.contains("Finish Fri 2027-04-23")
  expect screen.chain() == "status date, 1, 2, 3, wait 10, 6, 8, wait 2, 9, 13, 14"

  expect screen.record(1, "2027-03-01", ended: "2027-03-02").contains("Task 1 is done: the finish")
  text = screen.record(2, "2027-03-04", left: "2")
  expect text.contains("\n1 Sign the lease 2 Mar 01 Mar 02 done")
  expect text.contains("\n> 2 Design the floor plan 5 1 Mar 04 Mar 09 Mar 10 Mar 11 2 start\n")
  expect text.contains("\n5 Order the internet line 1 1 Mar 08 Mar 08 Mar 12 Mar 12 4 +3\n")
  expect text.contains(
    "Task 2 has 2 days left: the finish is 4 working days earlier, Mon 2027-04-19."
  )
  expect saved_plan() == screen.app.editor.plan()

  expect screen.record(2, "").contains("Task 2 hasn't started: the finish is 4 working days later")
}

test "+ and - change the days left, down to one, and e leaves them alone" {
  var screen = with_baseline()
  _ = screen.press("t\x152027-03-05\r")
  _ = screen.record(1, "2027-03-01", left: "1")
  expect screen.press("-").contains("A task under way has at least 1 day left")
  expect screen.press("++-").contains("Task 1 has 2 days left: the finish")
  text = screen.press("e\t\x1520\r")
  expect text.contains("> 1 Sign the lease 20 Mar 01 Mar 09 ") and text.contains("the finish stays")
}

test "a done task refuses + and -" {
  var screen = with_baseline()
  _ = screen.press("t\x152027-03-05\r")
  _ = screen.record(1, "2027-03-01", ended: "2027-03-02")
  before = saved_plan()
  expect screen.press(each("+", "-")).contains("Task 1 is done, so") and saved_plan() == before
}
