// These tests read the selected task's details, most of them off the screen.
import system { FakeDisk }
import extra/tui { Run }
import ./editor { Editor }
import ./keys { down, edit_progress, edit_task, select }
import ./model { Few, Sketch }
import ./plan { Plan, Predecessor, Task, UnderWay }
import ./samples { begun, example, january, small_plan }
import ./screen { Screen, without_spaces }

with Fs, Disk, FileInfo, FileControl = FakeDisk.new()

const lead = "Started out of order, ahead of "

test "sixty columns have the whole warning that a deadline would break" {
  var screen = Screen.new(example(), (60, 24))
  text = screen.read_after(select(11))
  expect text.contains("Slack of 29 working days, but a slip of 12 would break a deadline.")
  expect text.contains("Deadline Fri 2027-03-19, met")
  expect text.contains("11 Tell clients 2 1 Mar 03 Mar 04 29")
}

test "work that's out of order has all of its names, or else there are no details" {
  var screen = Screen.new(example(), (each(80, 60), 24))
  _ = screen.press("T\x152027-03-12\r")
  _ = screen.press(select(13) + edit_progress(started: "2027-03-12", days_left: "1"))
  expect screen.read_after(edit_task(after: "9 10 12 6"))
    .contains("{lead}9 Assemble furniture, 10 Connect the network, 12 Pack, 6 Build partitions")

  screen.session.resize((60, 12))
  text = screen.press("")
  expect text.contains("> 13 Move ") and not text.contains("Started")
  expect not text.contains("first estimated")
}

// Its first row is a task that has started, though the ones that it follows haven't.
fn started_early(others: [Task], after: [Predecessor]) -> Plan {
  start = example().start
  early = Task {
    id: others[others.size - 1].id + 1,
    name: "Move",
    days: 1,
    after,
    progress: :under_way(UnderWay { started: start, days_left: 1 }),
  }

  Plan { start, status_date: start, tasks: [early] + others }
}

// Returns the lines of the warning. In such a plan, a blank one follows them.
fn warning_in(plan: Plan, width: Int) -> List<Text> {
  var screen = Screen.new(plan, (width, 24))
  text = screen.press("")
  from = text.find_bytes(lead) else return []
  text[from..].cut_text("\n\n").0.lines().map(line => "{line}")
}

fn ahead_of_rooms(count: Size) -> List<Text> {
  rooms = List.filled_by(60, at => Task { id: at + 1, name: "Prepare a room", days: 1 })
  warning_in(started_early(rooms, rooms[..count].map(room => Predecessor { task: room.id })), 80)
}

test "if the names don't fit two lines, the numbers are given alone" {
  expect ahead_of_rooms(12) == ["{lead}1, 2, 3, 4, 5, 6, 7, 8, 9, 10, 11, 12"]
}

test "if the numbers don't fit either, the rest are counted" {
  expect ahead_of_rooms(60) == [
    "{lead}1, 2, 3, 4, 5, 6, 7, 8, 9, 10, 11, 12, 13, 14,",
    "15, 16, 17, 18, 19, 20, 21, 22, 23, 24, 25, 26, 27, 28, 29, 30, 31 and 29 more",
  ]
}

const awkward_names: List<Text> = [
  "A",
  "Prepare a room",
  "Re-paint   the in/out door  ",
  "新しい事務所に\u{3000}家具を運び込む\u{3000}",
  "cafe\u{301} 👩‍👩‍👧\u{a0}",
  "x".repeat(70),
]

type Links = List<(u8, Few?)> where 1 <= it.size <= 100

test "each task that it started ahead of is named, numbered or counted, as fully as two lines allow" (
  links: Links,
  more_columns: u8,
  id_digits: Few,
) {
  (width, first_id) = (60 + more_columns / 4, Int(100).pow(id_digits))
  others = List.filled_by(256, at => Task {
    id: first_id + at,
    name: awkward_names[at % awkward_names.size],
    days: 1,
  })

  var after = List<Predecessor>(), titles = List<Text>(), ids = List<Text>()
  for (at, wait) in links {
    (other, days) = (others[at], wait else 0)
    after.push(Predecessor { task: other.id, wait: days })
    waiting = if days == 0 { "" } else { " (wait {days.with_noun("day", "days")})" }
    titles.push("{other.id} {other.name}{waiting}")
    ids.push_unique("{other.id}")
  }

  // These are all the ways to say it, the fullest first.
  var ways: List<Text> = [titles.join(", "), ids.join(", ")]
  for more in 1..ids.size {
    ways.push("{ids[..ids.size - more].join(", ")} and {more} more")
  }

  best = ways.first_where(way => tui.wrap([Run { text: lead + way }], width).size <= 2)
    else panic("one number always fits")

  shown = warning_in(started_early(others, after), width)
  expect shown.size <= 2 and without_spaces(shown.join(" ")) == without_spaces(lead + best)
}

test "the details warn of a deadline that would break before the slack runs out" {
  var plan = small_plan()
  plan.tasks[2].deadline = january(12)
  var screen = Screen.new(plan)
  expect screen.press("").contains("Critical: any slip delays the finish.")
  expect screen.press("{down}{down}").contains("""
    3 Pack: 4 working days, after 1 Sign lease
    Earliest 2027-01-05 to 2027-01-11 Latest 2027-01-08 to 2027-01-13
    Slack of 2 working days, but a slip of 2 would break a deadline.
    Deadline Tue 2027-01-12, met
    """)
  expect screen.press("!").contains("No deadline is missed.")
}

fn details_of(plan: Plan, row: Size, width: Size = 80) -> Text {
  lines(Editor.new(plan).current.value, row, width).join("\n")
}

test "the details give a done task's dates, and no latest ones" {
  expect details_of(begun(), 0) == """
    1 Sign lease: first estimated at 1 working day
    Started 2027-01-04, ended 2027-01-05
    This task is done.

    """
}

test "the details give the days left of a task under way, and when they begin" {
  expect details_of(begun(), 1) == """
    2 Paint: first estimated at 3 working days, after 1 Sign lease
    Started 2027-01-07, 2 days left from Mon 2027-01-11
    Earliest 2027-01-11 to 2027-01-12   Latest 2027-01-11 to 2027-01-12
    Critical: any slip delays the finish.

    """
}

test "the details name just the tasks that a recorded date is ahead of" (sketch: Sketch) {
  plan = sketch.tracked_plan()
  for row, task in plan.tasks {
    started = model.dates_of(plan, task.id).0
    skipped = task.after.filter(link => {
      wait_ends = model.dates_of(plan, link.task).1.plus_days(link.wait) else panic("it's short")
      not started.is_after(wait_ends)
    })

    text = details_of(plan, row, width: 200)  // The warning fits one line.
    warning = text.lines().first_where(line => line.contains("out of order")) else ""
    expect warning.is_empty() == skipped.is_empty()
    for other in plan.tasks {
      expect warning.contains(other.name) == skipped.any(link => link.task == other.id)
    }
  }
}
