import file_details
import io
import system { FakeDisk }
import tasks
import ./keys { add_task, down, edit_progress, edit_task, tab }
import ./plan { Plan, Task }
import ./plan_file
import ./samples { example, january, small_plan }
import ./screen { Screen, mode_of, saved_plan }

with Fs, Disk, FileInfo, FileControl = FakeDisk.new()

test "the table shows earliest and latest dates, slack and critical marks" {
  var screen = Screen.new(small_plan())
  text = screen.press("")
  expect text.contains("Start Mon 2027-01-04 Finish Mon 2027-01-18 No baseline")
  expect text.contains("\n* 2 Paint 3 1 Jan 05 Jan 08 Jan 05 Jan 08 0\n")
  expect text.contains("\n3 Pack 4 1 Jan 05 Jan 11 Jan 08 Jan 13 2\n")
  expect text.contains("\n* 4 Move in 3 2+5 3 Jan 14 Jan 18 Jan 14 Jan 18 0\n")

  screen.session.resize((120, 24))
  expect screen.press("").contains("3 Pack 4 1 2027-01-05 2027-01-11 2027-01-08 2027-01-13 2")
}

test "an edit highlights the rows that moved against the baseline" {
  var screen = Screen.new(small_plan())
  expect screen.press("b{down}{down}++").contains("Task 3 takes 6 days: the finish stays")
  expect screen.highlighted_tasks() == [3]

  text = screen.press("+")
  expect text.contains("1 day after baseline") and text.contains("Jan 15 Jan 19 0 +1\n")
  expect screen.highlighted_tasks() == [3, 4]

  expect screen.press("uuu").contains("Same as baseline")
  expect screen.highlighted_tasks().is_empty()
}

test "each edit is saved, and one that's refused isn't" {
  var screen = Screen.new(small_plan())
  expect screen.press("u").contains("nothing to undo")
  expect screen.press("-").contains("at least 1 working day") and saved_plan() is none
  _ = screen.press("+")
  expect saved_plan() == screen.app.editor.plan()
  _ = screen.press("u")
  expect saved_plan() == small_plan()
}

test "a save that fails is shown until one succeeds" {
  var screen = Screen.new(small_plan())
  io.save("plan.json", "someone else's")
  expect screen.press("+").contains("Not saved: another program has changed the file")
  io.remove("plan.json")
  expect not screen.press("+").contains("Not saved")
}

test "while saves fail, one spare file keeps up with the edits, and the screen names it" {
  var screen = Screen.new(small_plan())
  io.save("plan.json", "someone else's")
  _ = screen.press("+")
  expect tasks.sleep(1s) is :woke
  text = screen.press("+")
  ["plan.json", spare] = io.list_names(".") else panic("there should be just one spare")
  expect text.contains("Kept in {spare}.")
  expect plan_file.open("./{spare}").1 == screen.app.editor.plan()

  // The spare is now out of date, so it mustn't be offered.
  Fs.free_bytes = 0
  expect not screen.press("+").contains("Kept in")
}

test "a spare file is private, and the plan and a later export have their usual modes" {
  plan_mode = each(0o600, 0o644)
  io.save("plan.json", plan_file.encode(example()))
  file_details.chmod("plan.json", plan_mode)
  var screen = Screen.new(example())
  io.save("plan.json", plan_file.encode(example()) + " ")
  for days in [3, 4] {
    _ = screen.press("+")
    ["plan.json", spare] = io.list_names(".") else panic("there should be just one spare")
    expect mode_of(spare) == 0o600
    expect plan_file.open("./{spare}").1.map(plan => plan.tasks[0].days) == days
  }

  _ = screen.press("x\r")
  expect mode_of("plan.json") == plan_mode and mode_of("schedule.txt") == 0o644
}

test "a new plan has the usual mode, and a save keeps any other" {
  var screen = Screen.new(small_plan())
  _ = screen.press("+")
  expect mode_of("plan.json") == 0o644

  mode = each(0o600, 0o664)
  file_details.chmod("plan.json", mode)
  _ = screen.press("+")
  expect mode_of("plan.json") == mode and saved_plan() == screen.app.editor.plan()
}

test "the details warn of a deadline that would break before the slack runs out" {
  var plan = small_plan()
  plan.tasks[2].deadline = january(12)
  var screen = Screen.new(plan)
  expect screen.press("").contains("Critical: any slip delays the finish.")
  expect screen.press("{down}{down}").contains("""
    3 Pack: 4 working days, after 1 Sign lease
    Earliest 2027-01-05 to 2027-01-11 Latest 2027-01-08 to 2027-01-13
    Slack of 2 working days, but a slip of 2 would break a deadline.
    Deadline Tue 2027-01-12, met
    """)
  expect screen.press("!").contains("No deadline is missed.")
}

test "an impossible deadline is shown with its chain, and ! goes through them all" {
  var plan = small_plan()
  plan.tasks[2].deadline = january(7)
  plan.tasks[3].deadline = january(15)
  var screen = Screen.new(plan)
  expect screen.press("{down}{down}{down}").contains("""
    ! Task 4 misses its deadline, Fri 2027-01-15, by 1 working day (+1 more)
    1 Sign lease → 2 Paint → wait 5 days → 4 Move in
    """)
  expect screen.press("").ends_with("! chain ? help q quit")
  expect screen.press("!").contains("""
    2027-01-04 project starts
    2027-01-04 to 2027-01-04 1d 1 Sign lease
    2027-01-05 to 2027-01-08 3d 2 Paint
    wait 5 days
    2027-01-14 to 2027-01-18 3d 4 Move in
    """)
  expect screen.press("!")
    .starts_with("Task 3 misses its deadline, Thu 2027-01-07, by 2 working days")
  expect screen.press("q").contains("\n! 3 Pack") and screen.app.selected == 2
}

test "a plan can be typed from nothing" {
  var screen = Screen.new(Plan { start: january(4), holidays: [january(6)] })
  expect screen.press("ed+J").contains("There are no tasks yet")
  _ = screen.press(
    add_task("Sign lease", days: "1")
      + add_task("Paint", days: "3", after: "1")
      + add_task("Pack", days: "4", after: "1")
      + add_task("Move in", days: "3", after: "2+5, 3")
  )
  expect saved_plan() == small_plan() and screen.app.selected == 3
}

test "a mistake keeps the form open, with the cursor in its field" {
  var screen = Screen.new(small_plan())
  expect screen.press("aClean\r").contains("Days must be a whole number")
  expect screen.press("2{tab(from: :days, to: :after)}9\r").contains("Task 5 can't follow 9")
  expect screen.press("\x7f4\r").contains("Added task 5: the finish is 2 working days later")
}

test "Esc leaves a task as it was, after a circle has been refused" {
  var screen = Screen.new(small_plan())
  expect screen.press(edit_task(after: "4")).contains("A task can't follow itself")
  _ = screen.press("\x1b")
  expect screen.app.mode is :tasks and screen.app.editor.plan() == small_plan()
}

test "rows can be moved and deleted, and a new one is highlighted" {
  var screen = Screen.new(small_plan())
  _ = screen.press("bKJJJJ")
  expect screen.app.editor.plan().tasks.map(task => task.id) == [2, 3, 4, 1]
  expect screen.highlighted_tasks().is_empty()

  expect screen.press("d").contains("baseline, 1 deleted") and screen.app.selected == 2
  expect screen.press("u" + add_task("Clean", days: "1")).contains(" new\n")
  expect screen.highlighted_tasks() == [5]
}

test "the start can be changed, but only to a date that leaves room for the work" {
  var screen = Screen.new(small_plan())
  expect screen.press("s9\r").contains(`"2027-01-049" isn't a real date`)
  expect screen.press("\x159999-12-30\r").contains("would run past the year 9999")
  expect screen.press("\x152027-01-09\r").contains("1 Sign lease 1 Jan 11 Jan 11")
  expect saved_plan()?.start == january(9)
}

test "holidays can be added and deleted" {
  var screen = Screen.new(small_plan())
  expect screen.press("h").contains("Wed 2027-01-06")
  expect screen.press("a2027-01-15 nope\r").contains(`"nope" isn't a real date`)
  expect screen.press("\x152027-01-15, 2027-01-14\r").contains("2 working days later")
  _ = screen.press("d")
  expect saved_plan()?.holidays == [january(6), january(14)]
  _ = screen.press("dddq")
  expect screen.app.editor.plan().holidays.is_empty() and screen.app.mode is :tasks
}

test "g shows the bars" {
  var screen = Screen.new(small_plan())
  expect screen.press("g").contains("3 Pack = == =..")
}

test "the bars on the screen fit its width, even where an export's would run on" {
  // This is 97 days from a Friday, and 101 from the Monday before.
  plan = Plan { start: january(8), tasks: [Task { id: 1, name: "A", days: 69 }] }
  (width, scale) = each((80, 2), (124, 2), (125, 1))
  var screen = Screen.new(plan, (width, 24))
  expect screen.press("g").contains("Each mark is {scale} calendar day")
}

test "an export replaces an earlier one, but no other file" {
  var screen = Screen.new(small_plan())
  expect screen.press("x\r").contains("Exported to schedule.txt.")
  _ = screen.press("+x\r")
  expect io.read_text("schedule.txt").contains("Finish    Wed 2027-01-20")

  expect screen.press("x\x15plan.json\r").contains("isn't an earlier export")
  expect screen.press("\x15../up.txt\r").contains("no slash")
  expect saved_plan() == screen.app.editor.plan()
}

test "an export can't take the name of a plan that hasn't been saved yet" {
  var screen = Screen.new(Plan { start: january(4) })
  expect screen.press("x\x15plan.json\r").contains("isn't an earlier export")
  _ = screen.press("\x1b")
  _ = screen.press(add_task("Paint", days: "3"))
  expect saved_plan() == screen.app.editor.plan()
}

test "l lists the edits, and marks those that moved the finish" {
  var screen = Screen.new(small_plan())
  expect screen.press("{down}{down}++++ul").contains("""
    > Task 3 takes 7 days: the finish is 1 working day later, Tue 2027-01-19.
    Task 3 takes 6 days: the finish stays Mon 2027-01-18.
    Task 3 takes 5 days: the finish stays Mon 2027-01-18.
    """)
  expect not screen.press("").contains("8 days")
}

test "the line of keys and the help both fit a standard terminal" {
  var screen = Screen.new(small_plan())
  expect screen.press("").contains("? help q quit")
  text = screen.press("?")
  expect ["\nt set the status date", "\nT set it", "\np record"].all(line => text.contains(line))
  expect text.contains("\nNot before holds the task's work until that date")
  expect text.contains("since the baseline") and not text.contains("…")
}

const short_gestures: List<Text> = [
  "a", "e", "d", "+", "-", "K", "J", "u", "r", "b", "s", "h", "x", "g", "l", "!", "?", "t", "T",
  "p", "\r", "\t", "\x1b", "\x1b[A", "\x1b[B", "\x1b[C", "\x15", "2", " 1+9", "2027-01-12",
  "0000-01-01", "9999-12-31",
]

// Whole entries are among these, since single keys would seldom get through a dialog.
const gestures: List<Text> = short_gestures + [
  "ha2027-01-05\rq",
  "s\x150000-01-01\r",
  "t\x152027-01-08\r",
  "T\x152027-01-07\r",
  "T\x159999-12-31\r",
  add_task("家具", days: "2", deadline: "2027-01-04"),
  add_task("Party", days: "1", not_before: "9999-12-31"),
  edit_task(deadline: "2027-01-08"),
  edit_task(not_before: "2027-01-16"),
  edit_task(not_before: "0000-01-01"),
  edit_progress(started: "2027-01-05", ended: "", days_left: "2"),
]

// Each gesture draws the screen several times, so thousands of them would take minutes.
type Choices = List<u8> where it.size <= 100

test "after any keys, a task is selected and the file holds the plan" (choices: Choices) {
  io.save("plan.json", plan_file.encode(small_plan()))
  var screen = Screen.new(small_plan())
  for choice in choices {
    _ = screen.press(gestures[choice % gestures.size])
    plan = screen.app.editor.plan()
    expect screen.app.selected < max(plan.tasks.size, 1) and saved_plan() == plan
  }
}

test "a screen of any size can be drawn" (columns: u8, rows: u8, choice: u8) {
  var plan = small_plan()
  plan.tasks[3].deadline = january(5)
  var screen = Screen.new(plan, (Int(columns), Int(rows)))
  _ = screen.press(gestures[choice % gestures.size])
}
