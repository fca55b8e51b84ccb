// These tests read what's drawn in windows of different sizes.
import io
import system { FakeDisk, FakeEnv }
import time { Date }
import unicode
import extra/term_ui as ui
import extra/tui
import ./baseline
import ./chains
import ./columns { Column }
import ./details
import ./keys { down, edit_task, tab }
import ./model { Few, Sketch }
import ./plan { Plan, Predecessor, SavedDates, Task, UnderWay }
import ./samples { example, january }
import ./schedule { Schedule }
import ./screen { Screen, saved_plan, without_spaces }
import ./wording

with Fs, Disk, FileInfo, FileControl = FakeDisk.new(), Env = FakeEnv { vars: Map(), arguments: [] }

const too_small = "Window too small: 60 by 12 is needed."

test "twelve rows have the table, the missed deadline and the last edit's result" {
  var screen = Screen.new(example(), (each(80, 60), 12))
  text = screen.press(down.repeat(7))
  expect text.contains("# Task Days After Start End ") and text.contains(" Slack Moved\n")
  expect ["\n6 Build partit", "\n7 Run cables 4", "\n8 Paint 3"].all(row => text.contains(row))
  expect text.replace("\n", " ")
    .contains("Task 14 misses its deadline, Fri 2027-04-16, by 1 working day")

  edited = screen.press("-")
  expect edited.lines().any(line => line.starts_with("* 8 Paint 2 6 ") and line.contains(" 0"))
  expect edited.replace("\n", " ").contains("the finish is 1 working day earlier, Fri 2027-04-16")
}

test "sixty columns have the start of each name, and the latest dates in the details" {
  var screen = Screen.new(example(), (60, 24))
  row = screen.press("").lines().first_where(line => line.starts_with("2 ")) else ""
  expect row.starts_with("2 Design the f") and row.contains(" Mar 03 Mar 09 2")
  expect screen.press(down.repeat(7)).contains("Latest 2027-04-07 to 2027-04-09")
}

test "a window that's too small says so, and takes no key but q" {
  var screen = Screen.new(example())
  before = screen.press(down.repeat(2))
  screen.session.resize((40, 24))
  expect screen.press("+d").trim() == too_small

  screen.session.resize((80, 24))
  expect screen.press("") == before and screen.app.selected == 2
  expect screen.app.editor.plan() == example() and saved_plan() is none

  screen.session.resize((80, 11))
  expect screen.press("").trim() == too_small
  _ = screen.press("q")
  expect screen.session.has_quit()
}

test "a standard terminal has everything" {
  var screen = Screen.new(example())
  expect screen.render().text().trim_end() == """
    Start Mon 2027-03-01   Finish Mon 2027-04-19   No baseline
    ────────────────────────────────────────────────────────────────────────────────
        # Task              Days After    Start  End    Start by End by Slack Moved
        1 Sign the lease       2          Mar 01 Mar 02 Mar 03   Mar 04     2      ┃
        2 Design the floor…    5 1        Mar 03 Mar 09 Mar 05   Mar 11     2      ┃
        3 Get the building…    1 2        Mar 10 Mar 10 Mar 12   Mar 12     2      ┃
        4 Order furniture      2 2        Mar 10 Mar 11 Mar 18   Mar 19     6      ┃
        5 Order the intern…    1 1        Mar 03 Mar 03 Mar 12   Mar 12     7      ┃
        6 Build partitions     8 3+10     Mar 22 Apr 02 Mar 24   Apr 06     2      ┃
        7 Run cables           4 6        Apr 05 Apr 08 Apr 07   Apr 12     2      ┃
        8 Paint                3 6        Apr 05 Apr 07 Apr 07   Apr 09     2      ┃
    *   9 Assemble furnitu…    3 4+21 8+2 Apr 12 Apr 14 Apr 12   Apr 14     0
       10 Connect the netw…    2 5+30 7   Apr 09 Apr 12 Apr 13   Apr 14     2
       11 Tell clients         2 1        Mar 03 Mar 04 Apr 15   Apr 16    29
    ────────────────────────────────────────────────────────────────────────────────
    1 Sign the lease: 2 working days
    Earliest 2027-03-01 to 2027-03-02   Latest 2027-03-03 to 2027-03-04
    Can slip 2 working days without delaying the finish.

    ! Task 14 misses its deadline, Fri 2027-04-16, by 1 working day
      1 Sign the lease → 2 Design the floor plan → 3 Get the building permit →
      wait 10 days → 6 Build partitions → 8 Paint → wait 2 days → 9 Assemble     …

    a add  e edit  h holidays  b baseline  x export  u undo  ! chain  ? help  q quit
    """
}

table Script | rest_of_name: Str {
  short      | ""
  latin      | " and then some more, to be done in time"
  wide       | "新しい事務所に家具を運び込んで組み立てる"
  accented   | "e\u{301}e\u{301}e\u{301} the cafe\u{301} and its kitchen"
}

table Scale | ids_from: Int             | days: Int {
  small     | 0                         | 1
  large     | 50_000                    | 200
  largest   | 9_000_000_000_000_000_000 | 20_000
}

// Each name begins with one of these, by which its row is known.
const initials = "αβγδεζηθ"

data Shape { sketch: Sketch, scripts: [Script; 8], ids: Scale, days: Scale }

// A sketch's plan, with names, numbers and lengths that need more room.
fn Shape.plan(self) -> Plan {
  var plan = @sketch.tracked_plan()
  for row, edit task in plan.tasks {
    task.name = "{initials.char_list()[row]}{@scripts[row].rest_of_name}"
    task.id += @ids.ids_from
    task.days *= @days.days
    if edit task.progress is some(:under_way(record)) { record.days_left *= @days.days }
    for edit link in task.after { link.task += @ids.ids_from }
  }

  plan
}

// Most sizes are near the smallest, where there's least to spare.
data Window { columns: Few, more_columns: Few?, rows: Few, more_rows: Few? }

fn Window.size(self) -> (Int, Int) {
  (60 + @columns + (@more_columns else 0) * 10, 12 + @rows / 3 + (@more_rows else 0) * 2)
}

// Returns what a line has in these columns of the screen.
fn cut_out(line: Str, from: Int, to: Int) -> Text {
  // A frame's text leaves out the blanks at the end of each line.
  padded = line + " ".repeat(to)
  var found = "", at = 0
  for grapheme in unicode.graphemes(padded) {
    if from <= at < to { found.add(grapheme) }
    at += tui.display_width(grapheme)
  }

  found
}

// Whether the text is in the line, and level with that column's heading.
fn is_under(headings: Str, column: Column, line: Str, text: Str) -> Bool {
  heading = headings.find_bytes(" {column.title}") else return false
  (left, width) = (tui.display_width(headings[..heading + 1]), tui.display_width(text))
  from = if column.is_number { left + column.title.size - width } else { left }
  cut_out(line, from - 1, from + width) == " {text}"
}

fn Screen.check_table(edit self) {
  frame = @render()
  (text, version) = (frame.text(), @app.editor.current.value)
  (lines, tasks) = (text.lines(), version.schedule.plan.tasks)
  top = lines.find_where(line => line.contains(" Slack ")) else panic("it has no headings")
  var shown = 0
  for line in lines[top + 1..] {
    row = tasks.find_where(task => {
      is_under(lines[top], :task, line, unicode.first_graphemes(task.name, 1))
    }) else break

    shown += 1
    expect line.starts_with(columns.cell(version, row, :marks, wording.iso_date))
    expect is_under(lines[top], :task, line, unicode.first_graphemes(tasks[row].name, 12))
    date = if frame.columns >= 120 { wording.iso_date } else { wording.short_date }
    for column in [Column.start, :end, :start_by, :end_by, :slack, :moved] {
      if column is :start_by | :end_by and frame.columns < 80 { continue }
      expect is_under(lines[top], column, line, columns.cell(version, row, column, date))
    }
  }

  expect shown >= min(tasks.size, if @app.save_error is none { 3 } else { 1 })
  task = @app.selected_task() else return
  expect ui.highlighted_text(frame).contains(unicode.first_graphemes(task.name, 12))
}

fn Screen.check_messages(edit self) {
  (text, schedule) = (without_spaces(@render().text()), @app.editor.current.schedule)
  var wanted = List<Text>()
  if schedule.finish is some(finish) { wanted.push("Finish {wording.long_date(finish)}") }
  if schedule.plan.status_date is some(status) {
    expect @render().text().contains("As of {wording.long_date(status.day_number())}")
  }

  if @app.late_row_from(@app.selected) is some(row) {
    wanted.push(chains.missed_deadline(schedule, row))
  }

  // An export's name and a plan's path can be longer than the whole screen.
  wanted.push(@app.notice.text.first_bytes(150))
  if @app.save_error is some(error) {
    wanted.extend([
      "Not saved:",
      error.reason.last_bytes(40),
      error.kept_in else panic("it's kept"),
    ])
  }

  if text.contains("Earliest") or text.contains("Critical:") or text.contains("slip") {
    latest = schedule.timing(@app.selected).latest
    wanted.push("Latest {wording.iso_date(latest.start)} to {wording.iso_date(latest.finish)}")
  }

  for message in wanted { expect text.contains(without_spaces(message)) }
}

// Each of these ends back at the table, unless its date clashes with the progress.
const table_gestures: List<Text> = [
  down,
  "\x1b[A",
  "\x1b[F",
  "\x1b[H",
  "\x1b[6~",
  "+",
  "-",
  "d",
  "du",
  "J",
  "K",
  "b",
  "bd",
  "u",
  "r",
  "!q",
  "!!q",
  "ha2026-12-22\rq",
  "s\x152426-01-01\r",
  "s\x150001-01-01\r",
  "T\x152027-01-05\r",
  "T\x152426-01-01\r",
  "t\x152426-01-01\r",
  edit_task(not_before: "2426-01-01"),
  "x\x15{"long name ".repeat(20)}\r",
]

fn Screen.press_and_return(edit self, keys: Str) {
  _ = @press(keys)
  :asking(prompt) = @app.mode else return
  expect prompt.error.contains("recorded date") or prompt.error.contains("present status date")
  _ = @press("\x1b")
  if @app.mode is :holidays(_) { _ = @press("q") }
}

type Step = press(u8) | resize(Window) | block_saves

test "from 60 by 12 upward, the screen has all that it must, whatever the plan" (
  shape: Shape,
  window: Window,
  missing_folders: u8?,
  steps: [Step; 6],
) {
  path = system.any_path("missing/".repeat(missing_folders else 0) + "plan.json")
  var screen = Screen.new(shape.plan(), window.size(), path)
  _ = screen.press("b")
  for step in steps {
    match step {
      :press(choice) => screen.press_and_return(table_gestures[choice % table_gestures.size])
      :resize(next) => screen.session.resize(next.size())
      :block_saves => io.save("plan.json", "someone else's")
    }

    screen.check_table()
    screen.check_messages()
  }
}

test "below their first line, the details say all that they would in the widest window" (
  shape: Shape,
  more_columns: Few,
) {
  // With a deadline on its End, a task that has any slack gets the longest warning.
  var plan = shape.plan()
  ends = baseline.capture(Schedule.new(plan)).map(dates => dates.finish)
  for row, edit task in plan.tasks { task.deadline = task.deadline else ends[row] }

  var screen = Screen.new(plan, (60 + more_columns, 30))
  _ = screen.press("b+")
  for row in 0..plan.tasks.size {
    screen.app.selected = row
    text = without_spaces(screen.render().text())
    for line in details.lines(screen.app.editor.current.value, row, width: 1000)[1..] {
      // Work that's out of order has shorter forms, which details.tests reads.
      expect text.contains(without_spaces(line.cut_text(", ahead of").0))
    }
  }
}

// These open pages and dialogs, scroll, click, type, and move a cursor or the focus.
const any_gestures: List<Text> = [
  "\x1b[F\x1b[A\x1b[A",
  "\x1b[6~",
  down,
  "\x1b[D",
  "\x1b[C",
  "\t",
  "\r",
  "\x1b",
  "e" + tab(from: :task, to: :after),
  "a",
  "d",
  "+",
  "u",
  "b",
  "h",
  "s",
  "t",
  "T\x152027-03-24\r",
  "p" + tab(from: :started, to: :ended),
  "x",
  "x\r",
  "?",
  "g",
  "!",
  "2",
  "y",
  "\x1b[<0;9;5M\x1b[<0;9;5m",
  "\x1b[<65;9;5M",
  "\x1b[200~pasted\x1b[201~",
]

fn gesture(choice: u8) -> Str { any_gestures[choice % any_gestures.size] }

type TooFewColumns = Int where 0 <= it < 60
type TooFewRows = Int where 0 <= it < 12
type Small = narrow(TooFewColumns, u8) | low(u8, TooFewRows)

test "after any time in a window that's too small, all is as it was" (
  window: Window,
  small: Small,
  steps: [(u8, u8); 4],
) {
  (columns, rows) = match small {
    :narrow(few, any_rows) => (Int(few), Int(any_rows))
    :low(any_columns, few) => (Int(any_columns), Int(few))
  }

  io.save("schedule.txt", "PROJECT DATES AND SLACK\nAn export that has to be asked about\n")
  var screen = Screen.new(example(), window.size()), left_alone = copy screen
  for (real, ignored) in steps {
    _ = screen.press(gesture(real))
    _ = left_alone.press(gesture(real))

    screen.session.resize((columns, rows))
    text = screen.press(gesture(ignored))
    if columns >= too_small.size and rows > 0 { expect text.trim() == too_small }

    screen.session.resize(window.size())
    (frame, expected) = (screen.render(), left_alone.render())
    expect frame.text() == expected.text()
    expect frame.runs() == expected.runs() and frame.cursor == expected.cursor
    expect screen.app.editor.plan() == left_alone.app.editor.plan()
  }
}

test "a chain that's too long for its two lines fills them, and ends in an ellipsis" {
  var tasks = List.filled_by(300, at => Task { id: at + 1, name: "A", days: 1 })
  for at in 1..tasks.size { tasks[at].after = [Predecessor { task: at }] }
  tasks[299].deadline = january(4)
  var screen = Screen.new(Plan { start: january(4), tasks }, (each(60, 200), 24))
  text = screen.press("")
  lines = text.lines().filter(line => line.contains("→"))
  expect lines.size == 2 and lines[0].starts_with("1 A → 2 A → ") and lines[1].ends_with("…")
}

test "the smallest window has room for three marks, a wide name and the largest numbers" {
  long_ago = Date.of(1, 1, 1) else panic("it's a date")
  name = "α{Script.wide.rest_of_name}"
  var screen = Screen.new(
    Plan {
      start: january(4),
      status_date: january(5),
      tasks: [
        Task {
          id: 1,
          name,
          days: 1,
          deadline: january(4),
          progress: :under_way(UnderWay { started: january(4), days_left: 2_000_000 }),
        },
        Task { id: 2, name: Script.wide.rest_of_name, days: 1 },
      ],
      baseline: List.filled_by(1000, at => SavedDates {
        task: at + 1,
        start: long_ago,
        finish: long_ago,
      }),
    },
    (60, 12),
  )
  text = screen.press("")
  expect text.contains("\n*!> α新") and text.contains(" 1999999 ")
  screen.check_table()
  screen.check_messages()
}

test "the smallest window has room for the progress form, and for why it's refused" {
  var screen = Screen.new(example(), (60, 12))
  text = screen.press("T\x152027-03-24\rp\x152027-02-26\r")
  expect ["Started 2027-02-26", "Ended 2027-03-02", "Days left"].all(row => text.contains(row))
  expect text.contains("Task 1's recorded date, Fri 2027-02-26") and text.contains("start.")
}

test "the smallest window has room for the task form, and a reason of three lines" {
  var screen = Screen.new(example(), (60, 12))
  text = screen.press(edit_task(after: "sign_the_lease_and_then_design_the_floor_plan"))
  expect ["Task Sign", "Not before", "Can't read", "as in 3+5."].all(part => text.contains(part))
}

test "sixty columns have the whole of a missed deadline above its chain" {
  var screen = Screen.new(example(), (60, 12))
  text = screen.read_after("!")
  expect text.starts_with("Task 14 misses its deadline, Fri 2027-04-16, by 1 working day ─")
  expect text.contains("project starts") and text.contains("back")
}
