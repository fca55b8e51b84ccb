// A plan together with the dates that follow from it. This puts the tasks in order for `network`,
// and puts its answers back in the order of the plan's rows.
import graph { Graph }
import time { DayNumber }
import ./calendar { Calendar, Span }
import ./network { Link, Network, Step, Timing, Wait, finish_of, meets }
import ./plan { Plan, TaskId }

// Why a plan can't be scheduled.
pub type Problem =
  | repeated_id(TaskId)
  | unknown_predecessor(task: TaskId, missing: TaskId)
  // Each task follows the next, and the last follows the first.
  | circle(List<TaskId>)
  | past_calendar

pub fn Problem.message(self) -> Text {
  match self {
    :repeated_id(id) => "Two tasks have the number {id}."
    :unknown_predecessor(task, missing) =>
      "Task {task} can't follow {missing}: there's no such task."
    :circle(ids) => {
      circle = (ids + [ids[0]]).map(id => "{id}").join(" after ")
      "A task can't follow itself: {circle}."
    }
    :past_calendar => "The project would run past the year 9999."
  }
}

pub type Schedule {
  pub readonly plan: Plan,
  // The last day of work, or none if there are no tasks.
  pub readonly finish: DayNumber?,
  network: Network,
  // These three are in the order of the network's steps.
  earliest: List<Span>,
  timings: List<Timing>,
  timings_to_deadlines: List<Timing>,
  order: Order,
}
  claim @network.allows(@earliest) and @network.is_prompt(@earliest)

// Translates between the plan's rows and the network's steps.
type Order { row_of_step: List<Size>, step_of_row: List<Size> }

pub fn Schedule.new(take plan: Plan) -> Schedule {
  links = links_by_row(plan)
  order = put_in_order(plan, links)
  steps = order.row_of_step.map(row => Step {
    length: plan.tasks[row].days,
    after: links[row].map(link => Link { from: order.step_of_row[link.from], wait: link.wait }),
  })

  calendar = Calendar.new(plan.holidays.map(date => date.day_number()))
  network = Network { calendar, start: plan.start.day_number(), steps }
  earliest = network.earliest() catch _ { fail Problem.past_calendar }
  deadlines = order.row_of_step.map(row => plan.tasks[row].deadline.map(date => date.day_number()))
  timings = network.timings_to_finish(earliest)
  timings_to_deadlines = network.timings(earliest, keepable_limits(earliest, deadlines))
  finish = finish_of(earliest)
  Schedule { plan, finish, network, earliest, timings, timings_to_deadlines, order }
}

// Limits each step to the project's finish, and to its own deadline unless that's already missed.
fn keepable_limits(earliest: [Span], deadlines: [DayNumber?]) -> List<DayNumber> {
  require deadlines.size == earliest.size
  claim meets(earliest, result)

  finish = finish_of(earliest) else return []
  List.filled_by(earliest.size, at => {
    if deadlines[at] is some(deadline) and earliest[at].finish <= deadline {
      min(deadline, finish)
    } else {
      finish
    }
  })
}

// Returns each row's links, with rows in place of task numbers.
fn links_by_row(plan: Plan) -> List<List<Link>> {
  var row_of_id = Map<TaskId, Size>()
  for row, task in plan.tasks {
    if row_of_id.has(task.id) { fail Problem.repeated_id(task.id) }
    row_of_id[task.id] = row
  }

  plan.tasks.map(task => task.after.map(before => Link {
    from: row_of_id.get(before.task) else fail Problem.unknown_predecessor(task.id, before.task),
    wait: before.wait,
  }))
}

fn put_in_order(plan: Plan, links: [List<Link>]) -> Order {
  follows = Graph.of_lists(links.map(after => after.map(link => Int(link.from))))
  sorted = follows.reverse_toposort() catch cycle {
    fail Problem.circle(cycle.nodes.map(row => plan.tasks[row].id))
  }

  var step_of_row = List.filled(sorted.size, Size(0))
  for step, row in sorted { step_of_row[row] = step }
  Order { row_of_step: sorted.map(row => Size(row)), step_of_row }
}

pub fn Schedule.calendar(self) -> read Calendar { @network.calendar }

pub fn Schedule.timing(self, row: Size) -> Timing { @timings[@order.step_of_row[row]] }

// How many working days a task can slip before it delays the finish or breaks a deadline that's
// being met. That's less than its slack if the deadline would go first.
pub fn Schedule.safe_slip(self, row: Size) -> Size {
  @timings_to_deadlines[@order.step_of_row[row]].slack
}

// By how many working days a task misses its deadline, or none if it doesn't.
pub fn Schedule.overrun(self, row: Size) -> Int? {
  deadline = (try @plan.tasks[row].deadline).day_number()
  finish = @timing(row).earliest.finish
  if finish > deadline { @calendar().working_days(deadline + 1, finish + 1) } else { none }
}

pub fn Schedule.late_rows(self) -> List<Size> {
  var rows = List<Size>()
  for row in 0..@plan.tasks.size {
    if @overrun(row) is not none { rows.push(row) }
  }

  rows
}

// A task of a chain, and the wait that comes before it.
pub data ChainRow { row: Size, wait: Wait }

// Returns the tasks that keep this one from finishing sooner, from the project's start to itself.
pub fn Schedule.chain_to(self, row: Size) -> List<ChainRow> {
  chain = @network.chain_to(@earliest, @order.step_of_row[row])
  chain.map(link => ChainRow { row: @order.row_of_step[link.at], wait: link.wait })
}

// Counts the working days by which a finish has moved, which is negative if it's now sooner.
pub fn Schedule.finish_shift(self, from: DayNumber, to: DayNumber) -> Int {
  @calendar().working_days(from + 1, to + 1)
}
