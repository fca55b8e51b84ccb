// Draws a schedule as text bars, with a row for each task.
import time { DayNumber }
import unicode
import extra/tui
import ./calendar { Boundary, Span, first_day }
import ./schedule { Schedule }
import ./wording

// The room for a task's number and name, and the gap after them.
const label_columns = 22
const gap_columns = 2

// At a day to a mark, the ruler has a date on every other Monday.
const marks_per_date = 14

const legend = "# critical work   = other work   . slack   ! work past its deadline"

// Where the bars have to fit. A mark stands for as many calendar days as that takes.
pub type Fit =
  // A window of this width, which the labels share.
  | window(columns: Size)
  // This many marks. A project of up to as many days has a mark for each, even if the days back to
  // its first Monday then make the bars a little longer.
  | marks(Size)

pub fn chart(schedule: Schedule, fit: Fit) -> Text {
  finish = schedule.finish else return "There are no tasks.\n"
  start = schedule.plan.start
  first = max(start.day_number() - (start.weekday() - 1), first_day)
  days = finish - first + 1
  project_days = finish - start.day_number() + 1
  days_per_mark = match fit {
    :window(columns) => days.ceil_div(max(columns - label_columns - gap_columns, marks_per_date))
    :marks(count) => if project_days <= count { 1 } else { days.ceil_div(count) }
  }

  marks = List.filled_by(days.ceil_div(days_per_mark), at => DayNumber(first + at * days_per_mark))

  var rows: List<List<Text>> = [["", ruler(marks)]]
  for row, task in schedule.plan.tasks {
    recorded = recorded_days(schedule, row)
    var bar = ""
    for from in marks {
      bar.push_char(mark(schedule, row, recorded, from, min(from + days_per_mark, finish + 1)))
    }

    rows.push([tui.truncate("{task.id} {task.name}", label_columns), "{bar.trim_end()}"])
  }

  scale = "Each mark is {days_per_mark.with_noun("calendar day", "calendar days")}."
  done_key = if schedule.plan.status_date is none { "" } else { "   o done" }
  "{unicode.format_table(rows, [])}\n{legend}{done_key}\n{scale} Days off are blank.\n"
}

fn ruler(marks: [DayNumber]) -> Text {
  var dates = ""
  for at in 0..marks.size by marks_per_date {
    dates = "{dates.pad_end(at)}|{wording.iso_date(marks[at])}"
  }

  dates
}

// Chooses the mark for the days `from..to`.
fn mark(schedule: Schedule, row: Size, recorded: Span?, from: Boundary, to: Boundary) -> Char {
  timing = schedule.timing(row)
  if not timing.is_done and has_work(schedule, timing.earliest, from, to) {
    if is_late(schedule, row, timing.earliest, from, to) { return '!' }
    return if timing.is_critical() { '#' } else { '=' }
  }

  if recorded is some(days) and has_work(schedule, days, from, to) {
    return if is_late(schedule, row, days, from, to) { '!' } else { 'o' }
  }

  (slack_from, slack_to) =
    (max(from, timing.earliest.finish + 1), min(to, timing.latest.finish + 1))
  if has_working_day(schedule, slack_from, slack_to) { '.' } else { ' ' }
}

// From Started to Ended, or to the status date if the task is under way.
fn recorded_days(schedule: Schedule, row: Size) -> Span? {
  if schedule.plan.tasks[row].progress is none { return none }
  status = schedule.plan.status_date else panic("a recorded date needs one")
  dates = schedule.dates(row)
  Span { ..dates, finish: min(dates.finish, status.day_number()) }
}

fn has_work(schedule: Schedule, work: Span, from: Boundary, to: Boundary) -> Bool {
  has_working_day(schedule, max(from, work.start), min(to, work.finish + 1))
}

fn is_late(schedule: Schedule, row: Size, work: Span, from: Boundary, to: Boundary) -> Bool {
  schedule.plan.tasks[row].deadline is some(deadline)
    and has_work(schedule, work, max(from, deadline.day_number() + 1), to)
}

fn has_working_day(schedule: Schedule, from: Boundary, to: Boundary) -> Bool {
  from < to and schedule.calendar().working_days(from, to) > 0
}
