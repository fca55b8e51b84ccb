// Turns a plan's rows into a network's steps, in an order in which each follows only earlier ones.
import graph { Graph }
import time { DayNumber }
import ./calendar { Boundary, Calendar, Span, tally_counts_working_days }
import ./network { Link, Network, Step, nothing_is_earlier }
import ./plan { Plan, Task, TaskId }
import ./problem { Problem }
import ./records
import ./rules

// Translates between the plan's rows and the network's steps.
pub data Order { row_of_step: List<Size>, step_of_row: List<Size> }

// Each of `count` rows has a step of its own.
pub spec fn Order.pairs(self, count: Int) -> Bool {
  @row_of_step.size == count
    and @step_of_row.size == count
    and (every at, row in @row_of_step { row < count and @step_of_row[row] == at })
    and (every row, at in @step_of_row { at < count and @row_of_step[at] == row })
}

// These are the same dates, in the two orders.
pub spec fn Order.matches(self, by_row: [Span], by_step: [Span]) -> Bool {
  @pairs(by_row.size)
    and by_step.size == by_row.size
    and every row, at in @step_of_row { by_row[row] == by_step[at] }
}

pub spec fn Order.by_step(self, by_row: [Span]) -> [Span] {
  require @pairs(by_row.size)
  claim @matches(by_row, result)

  @row_of_step.map(row => by_row[row])
}

pub spec fn has_unique_ids(plan: Plan) -> Bool {
  every a, first in plan.tasks {
    every b, second in plan.tasks {
      if first.id == second.id { a == b }
    }
  }
}

// The calendar has just the plan's days off.
pub spec fn is_calendar_of(plan: Plan, calendar: Calendar) -> Bool {
  every day: DayNumber { calendar.works_on(day) == rules.works_on(plan, day) }
}

// The step has the task's days to do or its recorded dates, its Not before date, and its links in
// the order that they were typed.
pub spec fn is_step_of(plan: Plan, order: Order, task: Task, step: Step) -> Bool {
  step.length == rules.days_to_do(task)
    and step.done == rules.done_on(task)
    and step.not_before == task.not_before.map(date => date.day_number())
    and step.after.size == task.after.size
    and every i, link in step.after {
      link.wait == task.after[i].wait
        and link.from < order.row_of_step.size
        and order.row_of_step[link.from] < plan.tasks.size
        and plan.tasks[order.row_of_step[link.from]].id == task.after[i].task
    }
}

// The network has all that the user typed about dates, and nothing else.
pub spec fn is_network_of(plan: Plan, network: Network, order: Order) -> Bool {
  is_calendar_of(plan, network.calendar)
    and network.start == first_open_day(plan)
    and has_unique_ids(plan)
    and order.pairs(plan.tasks.size)
    and network.steps.size == plan.tasks.size
    and every at, step in network.steps {
      is_step_of(plan, order, plan.tasks[order.row_of_step[at]], step)
    }
}

pub fn network_of(plan: Plan) -> (Network, Order) {
  claim if succeeds {
    is_network_of(plan, result.0, result.1) and rules.has_sound_records(plan)
  }

  // **A refusal is true.** That a circle is real is only tested, as `graph` doesn't claim it.
  claim if fails :repeated_id(id) { plan.tasks.count(task => task.id == id) > 1 }
  claim if fails :unknown_predecessor(id, missing) {
    plan.tasks.any(task => task.id == id and task.after.any(before => before.task == missing))
      and not plan.tasks.any(task => task.id == missing)
  }

  claim if fails :bad_record(id, date, _) {
    plan.tasks.any(task => task.id == id and rules.has_recorded(task, date))
      and not rules.may_record(plan, date)
  }

  claim never fails :past_calendar

  days_off = calendar_of(plan)
  records.check(plan, days_off)
  links = links_by_row(plan)
  order = put_in_order(plan, links)
  steps = order.row_of_step.map(row => Step {
    length: records.days_to_do(plan.tasks[row]),
    done: records.done_on(plan.tasks[row]),
    not_before: plan.tasks[row].not_before.map(date => date.day_number()),
    after: links[row].map(link => Link { from: order.step_of_row[link.from], wait: link.wait }),
  })

  (Network { calendar: days_off, start: first_open_day(plan), steps }, order)
}

pub fn first_open_day(plan: Plan) -> Boundary {
  claim rules.is_open(plan, result) and not rules.is_open(plan, result - 1)

  status = plan.status_date else return plan.start.day_number()
  max(plan.start.day_number(), status.day_number() + 1)
}

fn calendar_of(plan: Plan) -> Calendar {
  claim is_calendar_of(plan, result)

  Calendar.new(plan.holidays.map(date => date.day_number()))
}

// Returns each row's links, with rows in place of task numbers.
fn links_by_row(plan: Plan) -> List<List<Link>> {
  claim if succeeds { has_unique_ids(plan) and result.size == plan.tasks.size }
  claim if succeeds {
    every row, task in plan.tasks {
      result[row].size == task.after.size and every i, link in result[row] {
        link.wait == task.after[i].wait
          and link.from < plan.tasks.size
          and plan.tasks[link.from].id == task.after[i].task
      }
    }
  }

  var row_of_id = Map<TaskId, Size>()
  for row, task in plan.tasks {
    invariant every seen in 0..row { row_of_id.get(plan.tasks[seen].id) == seen }
    invariant every id, seen in row_of_id { seen < row and plan.tasks[seen].id == id }

    if row_of_id.has(task.id) { fail Problem.repeated_id(task.id) }
    row_of_id[task.id] = row
  }

  plan.tasks.map(task => task.after.map(before => Link {
    from: row_of_id.get(before.task) else fail Problem.unknown_predecessor(task.id, before.task),
    wait: before.wait,
  }))
}

fn put_in_order(plan: Plan, links: [List<Link>]) -> Order {
  claim if succeeds { result.pairs(links.size) }

  follows = Graph.of_lists(links.map(after => after.map(link => Int(link.from))))
  sorted = follows.reverse_toposort() catch cycle {
    fail Problem.circle(cycle.nodes.map(row => plan.tasks[row].id))
  }

  row_of_step = sorted.map(row => Size(row))
  Order { step_of_row: inverse(row_of_step), row_of_step }
}

// Returns where each row is in a list that has them all.
fn inverse(rows: [Size]) -> List<Size> {
  proved require every row in rows { row < rows.size }
  proved require every row in 0..rows.size { rows.has(row) }
  claim result.size == rows.size
  claim every row, at in result { at < rows.size and rows[at] == row }
  claim every at, row in rows { result[row] == at }

  var steps = List.filled(rows.size, Size(0))
  for at, row in rows {
    invariant every seen in 0..at {
      steps[rows[seen]] < at and rows[steps[rows[seen]]] == rows[seen]
    }

    steps[row] = at
  }

  // No row is listed twice, as every row is there and the list has no room to spare.
  proof pigeonhole_in_range(steps, at => at, 0, rows.size)
  steps
}

// The calendar's quick count is the one that's made a day at a time.
pub proof fn calendar_counts_right(plan: Plan, calendar: Calendar, from: Boundary, to: Boundary) {
  require is_calendar_of(plan, calendar)
  claim rules.working_days(plan, from, to) == max(calendar.tally(to) - calendar.tally(from), 0)
  decreases to - from

  if from < to {
    calendar_counts_right(plan, calendar, from, to - 1)

    // Both counts go up by one if the last day is a working day.
    tally_counts_working_days(calendar, to - 1)
  }
}

// Dates that the plan allows are just those that its network does.
pub proof fn rules_agree(
  plan: Plan,
  network: Network,
  order: Order,
  by_row: [Span],
  by_step: [Span],
) {
  require is_network_of(plan, network, order)
  require order.matches(by_row, by_step)
  claim rules.allows(plan, by_row) == network.allows(by_step)

  prove every row, task in plan.tasks {
    rules.fits(plan, task, by_row[row])
      == network.calendar.fits(by_row[row], rules.days_to_do(task))
  } by {
    calendar_counts_right(plan, network.calendar, by_row[row].start, by_row[row].finish + 1)
  }

  // Without this step, the proof takes a long search.
  prove every at, step in network.steps {
    if rules.allows(plan, by_row) { network.allows_step(by_step, at) }
  } by {
    spec task = plan.tasks[order.row_of_step[at]]
    prove every i, link in step.after {
      if step.done is none {
        rules.is_over(plan, by_row, task.after[i], by_step[at].start)
          and by_step[link.from] == by_row[order.row_of_step[link.from]]
      }
    }
  }
}

// The network's earliest dates are the plan's.
pub proof fn earliest_carries_over(
  plan: Plan,
  network: Network,
  order: Order,
  by_row: [Span],
  by_step: [Span],
) {
  require is_network_of(plan, network, order), order.matches(by_row, by_step)
  require network.allows(by_step), network.is_prompt(by_step)
  claim rules.are_earliest(plan, by_row)

  rules_agree(plan, network, order, by_row, by_step)
  prove every other: List<Span> {
    if rules.allows(plan, other) {
      every row, span in by_row {
        span.start <= other[row].start and span.finish <= other[row].finish
      }
    }
  } by {
    // The other dates, put in the order of the steps, are ones that the network allows.
    rules_agree(plan, network, order, other, order.by_step(other))
    prove every row, span in by_row {
      span.start <= other[row].start and span.finish <= other[row].finish
    } by {
      nothing_is_earlier(network, by_step, order.by_step(other), order.step_of_row[row])
    }
  }
}

// The network's latest dates are the plan's.
pub proof fn latest_carries_over(
  plan: Plan,
  network: Network,
  order: Order,
  by_row: [Span],
  by_step: [Span],
  finish: DayNumber,
) {
  require is_network_of(plan, network, order), order.matches(by_row, by_step)
  require network.allows(by_step), rules.ends_by(by_step, finish)
  require every other: List<Span> {
    if network.allows(other) and rules.ends_by(other, finish) {
      every at, span in other { span.start <= by_step[at].start }
    }
  }

  claim rules.are_latest(plan, by_row, finish)

  prove every other: List<Span> {
    if rules.allows(plan, other) and rules.ends_by(other, finish) {
      every row, span in by_row { other[row].start <= span.start }
    }
  } by {
    rules_agree(plan, network, order, other, order.by_step(other))
  }
}
