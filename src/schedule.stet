// A plan together with the dates that follow from it. This has `network` work them out, and puts
// its answers back in the order of the plan's rows.
import time { Date, DayNumber }
import ./calendar { Calendar, Span }
import ./network { ChainLink, Network, Timing, Wait, finish_of, meets }
import ./ordering {
  Order, calendar_counts_right, earliest_carries_over, is_network_of, latest_carries_over,
  rules_agree,
}
import ./plan { Plan }
import ./problem { Problem }
import ./rules

part deadlines

pub type Schedule {
  pub readonly plan: Plan,
  // The last day of work, or none if there are no tasks.
  pub readonly finish: DayNumber?,
  // These two have an item for each row.
  pub readonly timings: List<Timing>,
  safe_slips: List<Size>,
  network: Network,
  order: Order,
  earliest_by_step: List<Span>,
}
  // **Rules 1 and 2.** The earliest dates keep to the plan, and none could be sooner.
  claim @timings.size == @plan.tasks.size
  claim rules.are_earliest(@plan, earliest_of(@timings))
  claim rules.is_finish(earliest_of(@timings), @finish)

  // **Rule 11.** Each recorded date is a working day that has been reported on.
  claim rules.has_sound_records(@plan)

  // **Rule 3.** Slack is the working days up to the latest start that doesn't delay the finish.
  claim if @finish is some(day) { rules.are_latest(@plan, latest_of(@timings), day) }
  claim every timing in @timings {
    timing.slack == rules.working_days(@plan, timing.earliest.start, timing.latest.start)
  }

  // **Rule 4.** A task is critical exactly when it's unfinished and has no slack, and then its
  // dates can't change.
  claim every row, timing in @timings { timing.is_done == @plan.tasks[row].is_done() }
  claim every timing in @timings {
    timing.is_critical() == (not timing.is_done and timing.slack == 0)
      and timing.is_critical() == (not timing.is_done and timing.latest == timing.earliest)
  }

  // Chains are traced in the network.
  claim is_network_of(@plan, @network, @order)
  claim @network.allows(@earliest_by_step) and @network.is_prompt(@earliest_by_step)
  claim every row, at in @order.step_of_row { @timings[row].earliest == @earliest_by_step[at] }

pub spec fn earliest_of(timings: [Timing]) -> [Span] { timings.map(timing => timing.earliest) }

pub spec fn latest_of(timings: [Timing]) -> [Span] { timings.map(timing => timing.latest) }

pub fn Schedule.new(take plan: Plan) -> Schedule {
  claim if succeeds { result.plan == plan }

  // **No good plan is refused.** If its tasks can be put in order, it fails only if no dates would
  // do.
  claim if ordering.network_of(plan) fails problem { fails problem }
  claim if fails and ordering.network_of(plan) succeeds {
    fails :past_calendar and every dates: List<Span> { not rules.allows(plan, dates) }
  }

  (network, order) = ordering.network_of(plan)
  earliest = network.earliest() catch _ {
    prove every dates: List<Span> { not rules.allows(plan, dates) } by {
      if rules.allows(plan, dates) {
        rules_agree(plan, network, order, dates, order.by_step(dates))
      }
    }

    fail Problem.past_calendar
  }

  deadlines = order.row_of_step.map(row => plan.tasks[row].deadline.map(date => date.day_number()))
  to_finish = network.timings_to_finish(earliest)
  to_deadlines = network.timings(earliest, keepable_limits(earliest, deadlines))
  timings = order.step_of_row.map(at => to_finish[at])
  finish = finish_of(earliest)

  prove every at, row in order.row_of_step { earliest_of(timings)[row] == earliest[at] }
  prove rules.is_finish(earliest_of(timings), finish)
  proof earliest_carries_over(plan, network, order, earliest_of(timings), earliest)
  prove if finish is some(day) { rules.are_latest(plan, latest_of(timings), day) } by {
    if finish is some(last) {
      latest_carries_over(plan, network, order, latest_of(timings), latest_of(to_finish), last)
    }
  }

  prove every timing in timings {
    timing.slack == rules.working_days(plan, timing.earliest.start, timing.latest.start)
  } by {
    calendar_counts_right(plan, network.calendar, timing.earliest.start, timing.latest.start)
  }

  safe_slips = order.step_of_row.map(at => to_deadlines[at].slack)
  Schedule { plan, finish, timings, safe_slips, network, order, earliest_by_step: earliest }
}

// Whether it's recorded or worked out, a task's End is a working day.
proof fn ends_on_a_working_day(schedule: Schedule, row: Size) {
  require row < schedule.timings.size
  claim rules.works_on(schedule.plan, schedule.timings[row].earliest.finish)
}

// Nobody is told to start or finish on a Saturday, a Sunday or one of their holidays.
pub proof fn no_date_is_a_day_off(schedule: Schedule, row: Size, date: Date) {
  require row < schedule.timings.size

  spec timing = schedule.timing(row)
  claim if date.weekday() > 5 or schedule.plan.holidays.has(date) {
    every span in [schedule.dates(row), timing.earliest, timing.latest] {
      span.start != date.day_number() and span.finish != date.day_number()
    }
  }

  calendar.weekdays_are_monday_to_friday(date)
}

// **Rule 2.** Nobody is told to do work on a day that they've already reported on.
pub proof fn no_work_is_left_in_the_past(schedule: Schedule, row: Size, status: Date) {
  require row < schedule.timings.size, schedule.plan.status_date == status

  spec timing = schedule.timing(row)
  claim if schedule.plan.tasks[row].progress is not some(:done(_)) {
    every span in [timing.earliest, timing.latest] {
      status.day_number() < span.start and span.start <= span.finish
    }
  }
}

// **Rule 2.** Nobody is told to work on a task before its Not before date.
pub proof fn no_work_is_ahead_of_its_date(schedule: Schedule, row: Size, date: Date) {
  require row < schedule.timings.size, schedule.plan.tasks[row].not_before == date

  spec timing = schedule.timings[row]
  claim if schedule.plan.tasks[row].progress is not some(:done(_)) {
    date.day_number() <= timing.earliest.start and date.day_number() <= timing.latest.start
  }

  // The plan allows both sets of dates.
  prove rules.allows_task(schedule.plan, earliest_of(schedule.timings), row)
  prove rules.allows_task(schedule.plan, latest_of(schedule.timings), row)
}

// **Rule 2.** Once its Not before date has come, a task is never left waiting on a working day
// that all else allows.
pub proof fn no_task_is_held_too_long(schedule: Schedule, row: Size, date: Date, day: DayNumber) {
  require row < schedule.timings.size, schedule.plan.tasks[row].not_before == date

  spec (plan, dates) = (schedule.plan, earliest_of(schedule.timings))
  claim if plan.tasks[row].progress is not some(:done(_))
      and date.day_number() <= day
      and rules.works_on(plan, day)
      and rules.is_open(plan, day)
      and (every before in plan.tasks[row].after { rules.is_over(plan, dates, before, day) }) {
    dates[row].start <= day
  }

  spec at = schedule.order.step_of_row[row]
  spec step = schedule.network.steps[at]
  prove ordering.is_step_of(plan, schedule.order, plan.tasks[row], step)
  prove every i, link in step.after {
    if rules.is_over(plan, dates, plan.tasks[row].after[i], day) {
      schedule.earliest_by_step[link.from].finish + link.wait < day
    }
  }

  calendar.tally_counts_working_days(schedule.network.calendar, day)
}

// However the rest is rearranged, a task that slips by more than its slack makes the project late.
pub proof fn slipping_further_delays_the_finish(schedule: Schedule, dates: List<Span>, row: Size) {
  require row < schedule.timings.size, rules.allows(schedule.plan, dates)

  spec timing = schedule.timing(row)
  claim if rules.working_days(schedule.plan, timing.earliest.start, dates[row].start)
      > timing.slack {
    schedule.finish is some(finish) and any span in dates { span.finish > finish }
  }
}

// Limits each step to the project's finish, and to its own deadline unless that's already missed.
fn keepable_limits(earliest: [Span], deadlines: [DayNumber?]) -> List<DayNumber> {
  require deadlines.size == earliest.size
  claim meets(earliest, result)

  finish = finish_of(earliest) else return []
  List.filled_by(earliest.size, at => {
    if deadlines[at] is some(deadline) and earliest[at].finish <= deadline {
      min(deadline, finish)
    } else {
      finish
    }
  })
}

pub fn Schedule.calendar(self) -> read Calendar { @network.calendar }

pub fn Schedule.timing(self, row: Size) -> Timing { @timings[row] }

// A task's Start and End. For one under way, they take in more than the days left.
pub fn Schedule.dates(self, row: Size) -> Span {
  claim result == rules.start_and_end(@plan.tasks[row], @timings[row].earliest)

  work = @timing(row).earliest
  started = @plan.tasks[row].started() else return work
  Span { ..work, start: started.day_number() }
}

// The row of a task that's followed, and the wait after it.
pub data Followed { row: Size, wait_after: Wait }

// Returns what a task follows, in the order that it was typed.
pub fn Schedule.links_to(self, row: Size) -> List<Followed> {
  spec typed = @plan.tasks[row].after
  claim result.size == typed.size and every i, link in result {
    link.row < @plan.tasks.size
      and @plan.tasks[link.row].id == typed[i].task
      and link.wait_after == typed[i].wait
  }

  step = @network.steps[@order.step_of_row[row]]
  step.after.map(link => Followed { row: @order.row_of_step[link.from], wait_after: link.wait })
}

// Returns the links that a task's recorded start is ahead of: the earlier task or its wait wasn't
// over by then.
pub fn Schedule.broken_links(self, row: Size) -> List<Followed> {
  started = @plan.tasks[row].started() else return []
  @links_to(row).filter(link => started.day_number() <= @dates(link.row).finish + link.wait_after)
}

// How many working days a task can slip before it delays the finish or breaks a deadline that's
// being met. That's less than its slack if the deadline would go first.
pub fn Schedule.safe_slip(self, row: Size) -> Size { @safe_slips[row] }

// Counts the working days by which a finish has moved, which is negative if it's now sooner.
pub fn Schedule.finish_shift(self, from: DayNumber, to: DayNumber) -> Int {
  // The new end always counts, and the old one never does.
  claim result
    == if to >= from {
      rules.working_days(@plan, from + 1, to + 1)
    } else {
      -rules.working_days(@plan, to, from)
    }

  proof calendar_counts_right(@plan, @network.calendar, from + 1, to + 1)
  if to >= from {
    @calendar().working_days(from + 1, to + 1)
  } else {
    -@calendar().working_days(to, from)
  }
}

// **Rule 10.** Wherever a task or the project used to end, a move is never zero days, nor the wrong
// way round.
pub proof fn a_move_is_never_zero(schedule: Schedule, was: DayNumber, now: DayNumber) {
  require schedule.finish == now or schedule.timings.any(timing => timing.earliest.finish == now)
  claim (schedule.finish_shift(was, now) > 0) == (now > was)
  claim (schedule.finish_shift(was, now) < 0) == (now < was)

  // The new end is a day of work, and it's among those that are counted.
  prove rules.works_on(schedule.plan, now)

  calendar_counts_right(schedule.plan, schedule.network.calendar, now, was)
}
