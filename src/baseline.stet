// Saves each task's Start and End, and compares later schedules with them.
import time { Date, DayNumber }
import ./calendar { Span }
import ./network
import ./ordering
import ./plan { SavedDates, TaskId }
import ./rules
import ./schedule { Schedule }

pub fn capture(schedule: Schedule) -> List<SavedDates> {
  claim result.size == schedule.plan.tasks.size
  claim every row, dates in result {
    dates.task == schedule.plan.tasks[row].id
      and span_of(dates)
        == rules.start_and_end(schedule.plan.tasks[row], schedule.timings[row].earliest)
  }

  List.filled_by(schedule.plan.tasks.size, row => {
    span = schedule.dates(row)
    SavedDates {
      task: schedule.plan.tasks[row].id,
      start: Date.from_day_number(span.start),
      finish: Date.from_day_number(span.finish),
    }
  })
}

pub spec fn span_of(dates: SavedDates) -> Span {
  Span { start: dates.start.day_number(), finish: dates.finish.day_number() }
}

// `moved` has the task's dates in the baseline.
pub type Movement = unmoved | added | moved(Span)

pub data Comparison {
  // There's one for each row.
  movements: List<Movement>,
  // How many of the baseline's tasks have been deleted.
  deleted: Size,
  // The baseline's last day of work.
  finish: DayNumber?,
}

// **Rule 6.** How a task with this Start and End has moved. If a file that was edited by hand has
// it twice in the baseline, the last entry counts.
pub spec fn movement_since(saved: [SavedDates], id: TaskId, now: Span) -> Movement {
  dates = saved.last_where(entry => entry.task == id) else return :added
  if dates.start.day_number() == now.start and dates.finish.day_number() == now.finish {
    :unmoved
  } else {
    :moved(span_of(dates))
  }
}

// There's a comparison if there's a baseline, and it has the right movement for each row.
pub spec fn describes(comparison: Comparison?, schedule: Schedule) -> Bool {
  saved = schedule.plan.baseline else return comparison is none
  comparison is some(found)
    and found.movements.size == schedule.plan.tasks.size
    and every row, task in schedule.plan.tasks {
      found.movements[row]
        == movement_since(saved, task.id, rules.start_and_end(task, schedule.timings[row].earliest))
    }
}

// Whatever was edited after the baseline was saved, a row is left plain exactly when the user saw a
// task with that number and those dates at the time.
pub proof fn only_what_was_seen_is_unmoved(then: Schedule, now: Schedule, row: Size) {
  require now.plan.baseline == capture(then), row < now.plan.tasks.size
  claim if compare(now) returns found {
    found is some(comparison)
      and (comparison.movements[row] is :unmoved) == any was, task in then.plan.tasks {
        task.id == now.plan.tasks[row].id and then.dates(was) == now.dates(row)
      }
  }

  spec saved = now.plan.baseline else []
  spec (id, dates) =
    (now.plan.tasks[row].id, rules.start_and_end(now.plan.tasks[row], now.timings[row].earliest))
  prove saved.size == then.plan.tasks.size and every was, entry in saved {
    entry.task == then.plan.tasks[was].id
      and span_of(entry) == rules.start_and_end(then.plan.tasks[was], then.timings[was].earliest)
  }

  unmoved_if_saved(saved, id, dates)
}

// In a baseline that has each task once, a task is unmoved just if it's there with the same dates.
proof fn unmoved_if_saved(saved: [SavedDates], id: TaskId, now: Span) {
  require every a, first in saved {
    every b, second in saved {
      if first.task == second.task { a == b }
    }
  }

  claim (movement_since(saved, id, now) is :unmoved)
    == any entry in saved { entry.task == id and span_of(entry) == now }
}

// Returns none if no baseline has been saved.
pub fn compare(schedule: Schedule) -> Comparison? {
  claim describes(result, schedule)

  saved = try schedule.plan.baseline
  var spans = Map<TaskId, Span>()
  for at, dates in saved {
    invariant every id: TaskId {
      spans.get(id)
        == saved[..at].last_where(entry => entry.task == id).map(entry => span_of(entry))
    }

    spans[dates.task] = Span { start: dates.start.day_number(), finish: dates.finish.day_number() }
  }

  tasks = schedule.plan.tasks
  ids = Set.of(tasks.map(task => task.id))
  Comparison {
    movements: List.filled_by(tasks.size, row => {
      was = spans.get(tasks[row].id) else return Movement.added
      if was == schedule.dates(row) { :unmoved } else { :moved(was) }
    }),
    deleted: spans.count((id, _) => not ids.has(id)),
    finish: network.finish_of(spans.values()),
  }
}
