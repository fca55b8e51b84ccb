// Finds the deadlines that can't be met, and the chain of tasks that breaks each.
part of schedule

// By how many working days a task misses its deadline, or none if it doesn't.
pub fn Schedule.overrun(self, row: Size) -> Int? {
  claim (result is not none) == rules.has_impossible_deadline(@plan, row)
  claim if result is some(days) {
    @plan.tasks[row].deadline is some(deadline)
      and days
        == rules.working_days(@plan, deadline.day_number() + 1, @timing(row).earliest.finish + 1)
      and days > 0
  }

  deadline = (try @plan.tasks[row].deadline).day_number()
  finish = @timing(row).earliest.finish
  proof calendar_counts_right(@plan, @network.calendar, deadline + 1, finish + 1)
  proof ends_on_a_working_day(self, row)
  proof calendar.tally_counts_working_days(@network.calendar, finish)
  if finish > deadline { @calendar().working_days(deadline + 1, finish + 1) } else { none }
}

pub fn Schedule.late_rows(self) -> List<Size> {
  // **None is left out,** and none is a false alarm. Each is listed once, the unfinished tasks
  // before the done, and otherwise from the top down.
  claim every row: Size { result.has(row) == rules.has_impossible_deadline(@plan, row) }
  claim every i in 1..result.size { is_listed_before(@plan, result[i - 1], result[i]) }

  var unfinished = List<Size>(), done = List<Size>()
  for row in 0..@plan.tasks.size {
    invariant every seen in unfinished { seen < row and is_late(@plan, seen, is_done: false) }
    invariant every seen in done { seen < row and is_late(@plan, seen, is_done: true) }
    invariant every seen in 0..row {
      if rules.has_impossible_deadline(@plan, seen) { unfinished.has(seen) or done.has(seen) }
    }

    if @overrun(row) is none { continue }
    if @plan.tasks[row].is_done() { done.push(row) } else { unfinished.push(row) }
  }

  unfinished + done
}

spec fn is_late(plan: Plan, row: Size, is_done: Bool) -> Bool {
  rules.has_impossible_deadline(plan, row) and plan.tasks[row].is_done() == is_done
}

pub spec fn is_listed_before(plan: Plan, a: Size, b: Size) -> Bool {
  if a >= plan.tasks.size or b >= plan.tasks.size { return false }
  if plan.tasks[a].is_done() == plan.tasks[b].is_done() { a < b } else { plan.tasks[b].is_done() }
}

// A task of a chain, and the wait that comes before it.
pub data ChainRow { row: Size, wait_before: Wait }

// The user has typed each of these links, with just that wait. Only the first task may be done.
pub spec fn is_chain(plan: Plan, chain: [ChainRow]) -> Bool {
  chain.size > 0
    and chain[0].wait_before == 0
    and (every link in chain { link.row < plan.tasks.size })
    and every i in 1..chain.size { follows(plan, chain[i - 1].row, chain[i]) }
}

pub spec fn follows(plan: Plan, earlier: Size, next: ChainRow) -> Bool {
  earlier < plan.tasks.size
    and next.row < plan.tasks.size
    and not plan.tasks[next.row].is_done()
    and any before in plan.tasks[next.row].after {
      before.task == plan.tasks[earlier].id and before.wait == next.wait_before
    }
}

// These dates, one for each task of the chain, would do if the project had no other tasks or links.
pub spec fn allows_alone(plan: Plan, chain: [ChainRow], dates: [Span]) -> Bool {
  dates.size == chain.size and every i, link in chain {
    link.row < plan.tasks.size
      and if rules.done_on(plan.tasks[link.row]) is some(recorded) {
        dates[i] == recorded
      } else {
        rules.fits(plan, plan.tasks[link.row], dates[i])
          and if i == 0 {
            rules.is_open(plan, dates[i].start)
              and rules.is_released(plan.tasks[link.row], dates[i].start)
          } else {
            dates[i - 1].finish + link.wait_before < dates[i].start
          }
      }
  }
}

// Returns the tasks that keep this one from finishing sooner, from the first of them to itself.
pub fn Schedule.chain_to(self, row: Size) -> List<ChainRow> {
  claim is_chain(@plan, result) and result[result.size - 1].row == row

  // **The chain is the cause.** With every other task deleted, this one could finish no sooner.
  claim every dates: List<Span> {
    if allows_alone(@plan, result, dates) {
      dates[dates.size - 1].finish >= @timing(row).earliest.finish
    }
  }

  steps = @network.chain_to(@earliest_by_step, @order.step_of_row[row])
  chain =
    steps.map(link => ChainRow { row: @order.row_of_step[link.at], wait_before: link.wait_before })
  prove every i in 1..chain.size { follows(@plan, chain[i - 1].row, chain[i]) } by {
    link_was_typed(self, steps[i - 1].at, steps[i])
  }

  prove every dates: List<Span> {
    if allows_alone(@plan, chain, dates) {
      dates[dates.size - 1].finish >= @timing(row).earliest.finish
    }
  } by {
    chain_holds_back(self, steps, chain, dates, steps.size - 1)
  }

  chain
}

// What holds the first task of a chain.
pub type Origin = project_start | status_date(Date) | not_before(Date) | done

// In a tie, it's the project's start, or else the status date.
pub fn Schedule.origin(self, chain: [ChainRow]) -> Origin {
  // A Not before date is blamed just if it keeps the task from working on an open day. Otherwise
  // the status date is, if it keeps the task from working since the project's start.
  spec task = @plan.tasks[chain[0].row]
  spec first = @timings[chain[0].row].earliest.start
  spec idle_days = rules.working_days(@plan, @plan.start.day_number(), first)
  spec is_held = task.not_before is some(held_to)
    and rules.working_days(@plan, ordering.first_open_day(@plan), held_to.day_number()) > 0
  claim (result is :done) == task.is_done()
  claim match result {
    :done => true
    :project_start => not is_held and (@plan.status_date is none or idle_days == 0)
    :status_date(status) => not is_held and @plan.status_date == status and idle_days > 0
    :not_before(date) => is_held and task.not_before == date
  }

  if @plan.tasks[chain[0].row].is_done() { return :done }
  if @plan.tasks[chain[0].row].not_before is some(date) {
    proof calendar_counts_right(@plan, @network.calendar, @network.start, date.day_number())
    if @calendar().working_days(@network.start, date.day_number()) > 0 { return :not_before(date) }
  }

  start = @timing(chain[0].row).earliest.start
  if @plan.status_date is some(status)
      and @calendar().working_days(@plan.start.day_number(), start) > 0 {
    :status_date(status)
  } else {
    :project_start
  }
}

// A link of a traced chain is one that the user typed.
proof fn link_was_typed(schedule: Schedule, from: Size, next: ChainLink) {
  spec (plan, rows) = (schedule.plan, schedule.order.row_of_step)

  require schedule.network.drives(schedule.earliest_by_step, from, next)

  claim follows(plan, rows[from], ChainRow { row: rows[next.at], wait_before: next.wait_before })

  prove ordering.is_step_of(
    plan,
    schedule.order,
    plan.tasks[rows[next.at]],
    schedule.network.steps[next.at],
  )
}

// Each task of a traced chain finishes no sooner on its own than it does in the schedule.
proof fn chain_holds_back(
  schedule: Schedule,
  steps: [ChainLink],
  chain: [ChainRow],
  dates: [Span],
  i: Size,
) {
  spec (plan, network, earliest) = (schedule.plan, schedule.network, schedule.earliest_by_step)

  require i < steps.size, chain.size == steps.size, allows_alone(plan, chain, dates)
  require every k, link in steps {
    link.at < earliest.size
      and chain[k].row == schedule.order.row_of_step[link.at]
      and chain[k].wait_before == link.wait_before
  }

  require network.begins_chain(earliest, steps[0].at)
  require every k in 1..steps.size { network.drives(earliest, steps[k - 1].at, steps[k]) }

  claim earliest[steps[i].at].finish <= dates[i].finish

  decreases i

  if network.steps[steps[i].at].done is not none { return }
  if i > 0 { chain_holds_back(schedule, steps, chain, dates, i - 1) }
  calendar_counts_right(plan, network.calendar, dates[i].start, dates[i].finish + 1)
  calendar.order_follows_tally(
    network.calendar,
    earliest[steps[i].at],
    dates[i],
    network.steps[steps[i].at].length,
  )
}
