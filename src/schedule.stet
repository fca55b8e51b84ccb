// A plan together with the dates that follow from it. This puts the tasks in order for `network`,
// and puts its answers back in the order of the plan's rows.
import graph { Graph }
import time { DayNumber }
import ./calendar { Calendar, Span }
import ./network { Link, Network, Step, Timing, finish_of }
import ./plan { Plan, TaskId }

// Why a plan can't be scheduled.
pub type Problem =
  | repeated_id(TaskId)
  | unknown_predecessor(task: TaskId, missing: TaskId)
  // Each task follows the next, and the last follows the first.
  | circle(List<TaskId>)
  | past_calendar

pub fn Problem.message(self) -> Text {
  match self {
    :repeated_id(id) => "Two tasks have the number {id}."
    :unknown_predecessor(task, missing) =>
      "Task {task} can't follow {missing}: there's no such task."
    :circle(ids) => {
      circle = (ids + [ids[0]]).map(id => "{id}").join(" after ")
      "A task can't follow itself: {circle}."
    }
    :past_calendar => "The project would run past the year 9999."
  }
}

pub type Schedule {
  pub readonly plan: Plan,
  // The last day of work, or none if there are no tasks.
  pub readonly finish: DayNumber?,
  network: Network,
  // These two are in the order of the network's steps.
  earliest: List<Span>,
  timings: List<Timing>,
  order: Order,
}
  claim @network.allows(@earliest) and @network.is_prompt(@earliest)

// Translates between the plan's rows and the network's steps.
type Order { row_of_step: List<Size>, step_of_row: List<Size> }

pub fn Schedule.new(take plan: Plan) -> Schedule {
  links = links_by_row(plan)
  order = put_in_order(plan, links)
  steps = order.row_of_step.map(row => Step {
    length: plan.tasks[row].days,
    after: links[row].map(link => Link { from: order.step_of_row[link.from], wait: link.wait }),
  })

  calendar = Calendar.new(plan.holidays.map(date => date.day_number()))
  network = Network { calendar, start: plan.start.day_number(), steps }
  earliest = network.earliest() catch _ { fail Problem.past_calendar }
  timings = network.timings_to_finish(earliest)
  Schedule { plan, finish: finish_of(earliest), network, earliest, timings, order }
}

// Returns each row's links, with rows in place of task numbers.
fn links_by_row(plan: Plan) -> List<List<Link>> {
  var row_of_id = Map<TaskId, Size>()
  for row, task in plan.tasks {
    if row_of_id.has(task.id) { fail Problem.repeated_id(task.id) }
    row_of_id[task.id] = row
  }

  plan.tasks.map(task => task.after.map(before => Link {
    from: row_of_id.get(before.task) else fail Problem.unknown_predecessor(task.id, before.task),
    wait: before.wait,
  }))
}

fn put_in_order(plan: Plan, links: [List<Link>]) -> Order {
  follows = Graph.of_lists(links.map(after => after.map(link => Int(link.from))))
  sorted = follows.reverse_toposort() catch cycle {
    fail Problem.circle(cycle.nodes.map(row => plan.tasks[row].id))
  }

  var step_of_row = List.filled(sorted.size, Size(0))
  for step, row in sorted { step_of_row[row] = step }
  Order { row_of_step: sorted.map(row => Size(row)), step_of_row }
}

pub fn Schedule.calendar(self) -> read Calendar { @network.calendar }

pub fn Schedule.timing(self, row: Size) -> Timing { @timings[@order.step_of_row[row]] }
