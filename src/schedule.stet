// A plan together with the dates that follow from it. This has `network` work them out, and puts
// its answers back in the order of the plan's rows.
import time { DayNumber }
import ./calendar { Calendar, Span }
import ./network { Network, Timing, Wait, finish_of, meets }
import ./ordering { Order }
import ./plan { Plan }
import ./problem { Problem }

pub type Schedule {
  pub readonly plan: Plan,
  // The last day of work, or none if there are no tasks.
  pub readonly finish: DayNumber?,
  network: Network,
  // These three are in the order of the network's steps.
  earliest: List<Span>,
  timings: List<Timing>,
  timings_to_deadlines: List<Timing>,
  order: Order,
}
  claim @network.allows(@earliest) and @network.is_prompt(@earliest)

pub fn Schedule.new(take plan: Plan) -> Schedule {
  (network, order) = ordering.network_of(plan)
  earliest = network.earliest() catch _ { fail Problem.past_calendar }
  deadlines = order.row_of_step.map(row => plan.tasks[row].deadline.map(date => date.day_number()))
  timings = network.timings_to_finish(earliest)
  timings_to_deadlines = network.timings(earliest, keepable_limits(earliest, deadlines))
  finish = finish_of(earliest)
  Schedule { plan, finish, network, earliest, timings, timings_to_deadlines, order }
}

// Limits each step to the project's finish, and to its own deadline unless that's already missed.
fn keepable_limits(earliest: [Span], deadlines: [DayNumber?]) -> List<DayNumber> {
  require deadlines.size == earliest.size
  claim meets(earliest, result)

  finish = finish_of(earliest) else return []
  List.filled_by(earliest.size, at => {
    if deadlines[at] is some(deadline) and earliest[at].finish <= deadline {
      min(deadline, finish)
    } else {
      finish
    }
  })
}

pub fn Schedule.calendar(self) -> read Calendar { @network.calendar }

pub fn Schedule.timing(self, row: Size) -> Timing { @timings[@order.step_of_row[row]] }

// How many working days a task can slip before it delays the finish or breaks a deadline that's
// being met. That's less than its slack if the deadline would go first.
pub fn Schedule.safe_slip(self, row: Size) -> Size {
  @timings_to_deadlines[@order.step_of_row[row]].slack
}

// By how many working days a task misses its deadline, or none if it doesn't.
pub fn Schedule.overrun(self, row: Size) -> Int? {
  deadline = (try @plan.tasks[row].deadline).day_number()
  finish = @timing(row).earliest.finish
  if finish > deadline { @calendar().working_days(deadline + 1, finish + 1) } else { none }
}

pub fn Schedule.late_rows(self) -> List<Size> {
  var rows = List<Size>()
  for row in 0..@plan.tasks.size {
    if @overrun(row) is not none { rows.push(row) }
  }

  rows
}

// A task of a chain, and the wait that comes before it.
pub data ChainRow { row: Size, wait: Wait }

// Returns the tasks that keep this one from finishing sooner, from the project's start to itself.
pub fn Schedule.chain_to(self, row: Size) -> List<ChainRow> {
  chain = @network.chain_to(@earliest, @order.step_of_row[row])
  chain.map(link => ChainRow { row: @order.row_of_step[link.at], wait: link.wait })
}

// Counts the working days by which a finish has moved, which is negative if it's now sooner.
pub fn Schedule.finish_shift(self, from: DayNumber, to: DayNumber) -> Int {
  @calendar().working_days(from + 1, to + 1)
}
