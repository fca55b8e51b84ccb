import time { Date }
import ./plan { TaskId }
import ./wording

// What can be wrong with a recorded date.
pub table Fault  | rule: Str {
  no_status_date | "needs a status date"
  after_status   | "can't be after the status date"
  before_start   | "can't be before the project's start"
  day_off        | "has to be a working day"
}

// Why a plan can't be scheduled.
pub type Problem =
  | repeated_id(TaskId)
  | unknown_predecessor(task: TaskId, missing: TaskId)
  // Each task follows the next, and the last follows the first.
  | circle(List<TaskId>)
  | bad_record(TaskId, Date, Fault)
  | past_calendar

pub fn Problem.message(self) -> Text {
  match self {
    :repeated_id(id) => "Two tasks have the number {id}."
    :unknown_predecessor(task, missing) =>
      "Task {task} can't follow {missing}: there's no such task."
    :circle(ids) => {
      circle = (ids + [ids[0]]).map(id => "{id}").join(" after ")
      "A task can't follow itself: {circle}."
    }
    :bad_record(id, date, fault) =>
      "Task {id}'s recorded date, {wording.long_date(date.day_number())}, {fault.rule}."
    :past_calendar => "The project would run past the year 9999."
  }
}
