import ./plan { TaskId }

// Why a plan can't be scheduled.
pub type Problem =
  | repeated_id(TaskId)
  | unknown_predecessor(task: TaskId, missing: TaskId)
  // Each task follows the next, and the last follows the first.
  | circle(List<TaskId>)
  | past_calendar

pub fn Problem.message(self) -> Text {
  match self {
    :repeated_id(id) => "Two tasks have the number {id}."
    :unknown_predecessor(task, missing) =>
      "Task {task} can't follow {missing}: there's no such task."
    :circle(ids) => {
      circle = (ids + [ids[0]]).map(id => "{id}").join(" after ")
      "A task can't follow itself: {circle}."
    }
    :past_calendar => "The project would run past the year 9999."
  }
}
