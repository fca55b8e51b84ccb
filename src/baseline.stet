// Saves a schedule's earliest dates, and compares later schedules with them.
import time { Date, DayNumber }
import ./calendar { Span }
import ./network
import ./plan { SavedDates, TaskId }
import ./schedule { Schedule }

pub fn capture(schedule: Schedule) -> List<SavedDates> {
  List.filled_by(schedule.plan.tasks.size, row => {
    span = schedule.timing(row).earliest
    SavedDates {
      task: schedule.plan.tasks[row].id,
      start: Date.from_day_number(span.start),
      finish: Date.from_day_number(span.finish),
    }
  })
}

// `moved` has the task's dates in the baseline.
pub type Movement = unmoved | added | moved(Span)

pub data Comparison {
  // There's one for each row.
  movements: List<Movement>,
  // How many of the baseline's tasks have been deleted.
  deleted: Size,
  // The baseline's last day of work.
  finish: DayNumber?,
}

// Returns none if no baseline has been saved.
pub fn compare(schedule: Schedule) -> Comparison? {
  saved = try schedule.plan.baseline
  var spans = Map<TaskId, Span>()
  for dates in saved {
    spans[dates.task] = Span { start: dates.start.day_number(), finish: dates.finish.day_number() }
  }

  tasks = schedule.plan.tasks
  ids = Set.of(tasks.map(task => task.id))
  Comparison {
    movements: List.filled_by(tasks.size, row => {
      was = spans.get(tasks[row].id) else return Movement.added
      if was == schedule.timing(row).earliest { :unmoved } else { :moved(was) }
    }),
    deleted: spans.count((id, _) => not ids.has(id)),
    finish: network.finish_of(spans.values()),
  }
}
