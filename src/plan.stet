// What the coordinator enters. A plan may not make sense as a whole until it has been scheduled.
import json { Json }
import time { Date }
import unicode
import ./calendar { Length }
import ./network { Wait }

// The number by which a task is shown and referred to. It stays the same when rows come and go.
pub type TaskId = Int where it >= 1

// A name is safe to put on a terminal, and stays on one line of an export.
pub type Name = Text where is_name(it), "must be one line of printable text, and not blank"

pub fn is_name(text: Str) -> Bool {
  not unicode.trim(text).is_empty() and not text.char_list().any(char => char.is_unsafe_to_print())
}

// A task that has to finish first, and the calendar days to wait after it.
pub data Predecessor { task: TaskId, wait: Wait = 0 }

pub data UnderWay { started: Date, days_left: Length }

pub data Done { started: Date, ended: Date }
  where started.day_number() <= ended.day_number(), "can't have ended before it started"

// What has been recorded of a task that has started.
pub type Progress = under_way(UnderWay) | done(Done)

pub data Task {
  id: TaskId,
  name: Name,
  // Once the task has started, this is only the first estimate.
  days: Length,
  after: List<Predecessor> = [],
  // The last day on which the task may finish.
  deadline: Date? = none,
  // The first day on which its work may be scheduled.
  not_before: Date? = none,
  progress: Progress? = none,
}

pub fn Task.is_done(self) -> Bool { @progress is some(:done(_)) }

pub fn Task.is_under_way(self) -> Bool { @progress is some(:under_way(_)) }

pub fn Task.started(self) -> Date? {
  match try @progress {
    :under_way(record) => record.started
    :done(record) => record.started
  }
}

// A task's Start and End, as they were when the baseline was saved.
pub data SavedDates { task: TaskId, start: Date, finish: Date }

pub data Plan {
  start: Date,
  // The last day that has been reported on. Work that's still to do starts after it.
  status_date: Date? = none,
  holidays: List<Date> = [],
  tasks: List<Task> = [],
  baseline: List<SavedDates>? = none,
}

Plan is Json { is_saved = true }
