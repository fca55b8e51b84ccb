import system { FakeDisk }
import time { Date }
import ./model { Sketch }
import ./plan { Plan, Task }
import ./samples { january, small_plan }
import ./screen { Screen }

with Fs, Disk, FileInfo, FileControl = FakeDisk.new()

test "bars show work, slack and lateness, and leave days off blank" {
  var plan = small_plan()
  plan.tasks[3].deadline = january(15)
  expect chart(Schedule.new(plan), :window(80)).starts_with("""
                  |2027-01-04   |2027-01-18
    1 Sign lease  #
    2 Paint        # ##
    3 Pack         = ==  =..
    4 Move in               ##  !

    """)
}

test "a long project is scaled to fit, and a short task still has a mark" {
  tasks = [Task { id: 1, name: "Long", days: 2_000_000 }, Task { id: 2, name: "Short", days: 1 }]
  lines = chart(Schedule.new(Plan { start: january(4), tasks }), :window(80))
    .lines()
    .map(line => "{line}")
  expect lines[1] == "1 Long   {"#".repeat(56)}" and lines[2] == "2 Short  ={".".repeat(55)}"
}

test "at a day to a mark, a bar has the task's days and its slack, all on working days" (
  sketch: Sketch,
) {
  plan = sketch.plan()
  text = chart(Schedule.new(plan), :window(1000))
  lines = text.lines()
  for row, task in plan.tasks {
    bar = lines[row + 1].last_bytes(lines[row + 1].size - "1 Job 1  ".size)
    expect bar.count("#") + bar.count("=") + bar.count("!") == task.days
    expect bar.count(".") == model.slack(plan, task.id)
    for at, char in bar.bytes {
      date = plan.start.monday().plus_days(at) else panic("a sketch is short")
      expect char == ' ' or model.is_working(plan, date)
    }
  }
}

// The mark for one day, by the slow planner's dates.
fn expected_mark(plan: Plan, task: Task, slack: Int, date: Date) -> Char {
  (start, end) = model.work_of(plan, task.id)
  is_reported = model.reported_days(plan).has(date)
  is_work = if is_reported {
    model.dates_of(plan, task.id).0 <= date <= end
  } else {
    start <= date <= end
  }

  if not model.is_working(plan, date) { return ' ' }
  if not is_work {
    return if end < date <= model.work_of(plan, task.id, slack).1 { '.' } else { ' ' }
  }

  if task.deadline is some(deadline) and deadline < date { return '!' }
  if is_reported { 'o' } else if slack == 0 { '#' } else { '=' }
}

test "with any progress, each day has its mark, and a wider mark is the first of its days'" (
  sketch: Sketch,
  is_narrow: Bool,
) {
  plan = sketch.tracked_plan()
  days = plan.start.monday().through(model.finish(plan) else return)
  marks = if is_narrow { 14 } else { days.size }
  text = chart(Schedule.new(plan), :window(label_columns + gap_columns + marks))
  for row, task in plan.tasks {
    slack = model.slack(plan, task.id)
    var line = "{task.id} {task.name}  "
    for dates in days.chunks(days.size.ceil_div(marks)) {
      found = dates.map(date => expected_mark(plan, task, slack, date))
      line.push_char("!#=o.".char_list().first_where(char => found.has(char)) else ' ')
    }

    expect text.lines()[row + 1] == line.trim_end()
  }
}

test "g shows the bars" {
  var screen = Screen.new(small_plan())
  expect screen.press("g").contains("3 Pack = == =..")
}

test "the bars on the screen fit its width, even where an export's would run on" {
  // This is 97 days from a Friday, and 101 from the Monday before.
  plan = Plan { start: january(8), tasks: [Task { id: 1, name: "A", days: 69 }] }
  (width, scale) = each((80, 2), (124, 2), (125, 1))
  var screen = Screen.new(plan, (width, 24))
  expect screen.press("g").contains("Each mark is {scale} calendar day")
}
