// Why catching up moves nothing. The old dates would still do for the new plan, so none gets later.
// The new dates would have done for the old plan, so none gets sooner.
part of catch_up

// A plan and the earliest dates of its work, before and after.
spec data CatchUp {
  plan: Plan,
  next: Plan,
  status: Date,
  calendar: Calendar,
  work: [Span],
  next_work: [Span],
}

spec fn CatchUp.day(self) -> Int { @status.day_number() }

spec fn CatchUp.holds(self) -> Bool {
  is_caught_up(@plan, @work, @status, @next)
    and (if @plan.status_date is some(present) { present.day_number() <= @day() })
    and rules.has_sound_records(@plan)
    and is_calendar_of(@plan, @calendar)
    and is_calendar_of(@next, @calendar)
    and rules.are_earliest(@plan, @work)
    and rules.are_earliest(@next, @next_work)
}

// The first working day from `from` on, or else `last`.
spec fn first_working_day(calendar: Calendar, from: Int, last: Int) -> Int {
  claim if from <= last and calendar.works_on(last) {
    from <= result <= last
      and calendar.works_on(result)
      and calendar.tally(result) == calendar.tally(from)
  }

  decreases last - from

  if from >= last { return last }
  proof tally_counts_working_days(calendar, from)
  if calendar.works_on(from) { from } else { first_working_day(calendar, from + 1, last) }
}

// A task's old dates, as the new plan has them: all that's done, or just the days left.
spec fn CatchUp.carried_over(self, row: Int) -> Span {
  require @holds(), 0 <= row < @work.size

  work = @work[row]
  if @day() < work.start { return work }
  if work.finish <= @day() { return rules.start_and_end(@plan.tasks[row], work) }
  Span { ..work, start: first_working_day(@calendar, @day() + 1, work.finish) }
}

// The old dates of what has begun, and the new dates of the rest.
spec fn CatchUp.carried_back(self, row: Int) -> Span {
  require @holds(), 0 <= row < @work.size

  if @day() < @work[row].start { @next_work[row] } else { @work[row] }
}

proof fn old_dates_fit(change: CatchUp, row: Size) {
  require change.holds(), row < change.work.size

  spec span = change.carried_over(row)
  spec task = change.next.tasks[row]
  claim span.finish == change.work[row].finish
  claim if rules.done_on(task) is some(recorded) {
    span == recorded
  } else {
    rules.fits(change.next, task, span)
      and rules.is_open(change.next, span.start)
      and change.work[row].start <= span.start
      and rules.done_on(change.plan.tasks[row]) is none
  }

  calendar_counts_right(change.plan, change.calendar, change.day() + 1, span.finish + 1)
  calendar_counts_right(change.plan, change.calendar, span.start, span.finish + 1)
}

proof fn nothing_ends_later(change: CatchUp) {
  require change.holds()
  claim every row, work in change.work {
    change.next_work[row].finish <= work.finish
      and if change.day() < work.start { change.next_work[row].start <= work.start }
  }

  spec dates = range_list(0, change.work.size).map(row => change.carried_over(row))
  prove every row, work in change.work { dates[row].finish == work.finish } by {
    old_dates_fit(change, row)
  }

  prove every row in 0..dates.size { rules.allows_task(change.next, dates, row) }

  // So the new plan's earliest dates are no later than these.
  prove rules.allows(change.next, dates)
}

// The days left are as many as there were after the status date, and begin after it.
proof fn begun_work_ends_no_sooner(change: CatchUp, row: Size) {
  require change.holds(), row < change.work.size

  spec work = change.work[row]
  spec next = change.next_work[row]
  claim if work.start <= change.day() { work.finish <= next.finish }

  calendar_counts_right(change.next, change.calendar, next.start, next.finish + 1)
}

proof fn nothing_is_sooner(change: CatchUp) {
  require change.holds()
  claim every row, work in change.work {
    work.finish <= change.next_work[row].finish
      and if change.day() < work.start { work.start <= change.next_work[row].start }
  }

  nothing_ends_later(change)
  spec dates = range_list(0, change.work.size).map(row => change.carried_back(row))
  prove every row, next in change.next_work {
    dates[row].finish == next.finish and next.finish <= change.work[row].finish
  } by {
    begun_work_ends_no_sooner(change, row)
  }

  prove every row in 0..dates.size { rules.allows_task(change.plan, dates, row) } by {
    prove rules.allows_task(change.plan, change.work, row)
    prove rules.allows_task(change.next, change.next_work, row)
    calendar_counts_right(change.plan, change.calendar, dates[row].start, dates[row].finish + 1)
    calendar_counts_right(change.next, change.calendar, dates[row].start, dates[row].finish + 1)
  }

  // So the old plan's earliest dates are no later than these.
  prove rules.allows(change.plan, dates)
}
