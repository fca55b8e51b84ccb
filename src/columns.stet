// The columns of the task table, which the screen and the export share.
import time { DayNumber }
import ./baseline { Movement }
import ./editor { Version }
import ./rules
import ./wording

pub table Column | title: Str | is_number: Bool {
  marks          | ""         | false
  id             | "#"        | true
  task           | "Task"     | false
  days           | "Days"     | true
  after          | "After"    | false
  start          | "Start"    | false
  end            | "End"      | false
  start_by       | "Start by" | false
  end_by         | "End by"   | false
  slack          | "Slack"    | true
  deadline       | "Deadline" | false
  moved          | "Moved"    | true
}

pub fn cell(version: Version, row: Size, column: Column, date: fn(DayNumber) -> Text) -> Text {
  // **The marks are true.** A * means an unfinished task with no slack, a ! means a deadline that
  // can't be met, and a > means a task under way.
  spec progress = version.schedule.plan.tasks[row].progress
  claim if column == :marks {
    result.has('*') == (progress is not some(:done(_)) and version.schedule.timing(row).slack == 0)
      and result.has('!') == rules.has_impossible_deadline(version.schedule.plan, row)
      and result.has('>') == (progress is some(:under_way(_)))
  }

  task = version.schedule.plan.tasks[row]
  timing = version.schedule.timing(row)
  match column {
    :marks => {
      critical = if timing.is_critical() { "*" } else { " " }
      late = if version.schedule.overrun(row) is none { "" } else { "!" }
      under_way = if task.is_under_way() { ">" } else { "" }
      "{critical}{late}{under_way}"
    }
    :id => "{task.id}"
    :task => task.name
    :days => "{task.days}"
    :after => wording.predecessors(task.after)
    :start => date(version.schedule.dates(row).start)
    :end => date(version.schedule.dates(row).finish)
    :start_by | :end_by if timing.is_done => ""
    :start_by => date(timing.latest.start)
    :end_by => date(timing.latest.finish)
    :slack => if timing.is_done { "done" } else { "{timing.slack}" }
    :deadline => if task.deadline is some(deadline) { date(deadline.day_number()) } else { "" }
    :moved => movement_text(version, row)
  }
}

pub fn movement(version: Version, row: Size) -> Movement {
  spec schedule = version.schedule
  claim if schedule.plan.baseline is some(saved) {
    result == baseline.movement_since(saved, schedule.plan.tasks[row].id, schedule.dates(row))
  } else {
    result is :unmoved
  }

  if version.comparison is some(comparison) { comparison.movements[row] } else { :unmoved }
}

// Gives the working days by which a task's end has moved, or says that only its start has.
fn movement_text(version: Version, row: Size) -> Text {
  finish = version.schedule.timing(row).earliest.finish
  match movement(version, row) {
    :unmoved => ""
    :added => "new"
    :moved(was) if was.finish == finish => "start"
    :moved(was) => {
      sign = if finish > was.finish { "+" } else { "-" }
      "{sign}{version.schedule.finish_shift(was.finish, finish).abs()}"
    }
  }
}
