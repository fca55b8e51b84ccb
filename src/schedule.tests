import time { Date }
import ./model { Sketch }
import ./plan { Predecessor, Task }
import ./samples { begun, day, january, refusal, small_plan, span }

test "the small plan is scheduled around its holiday and its wait" {
  schedule = Schedule.new(small_plan())
  expect schedule.finish == day(18)
  expect schedule.timing(1) == Timing { earliest: span(5, 8), latest: span(5, 8), slack: 0 }
  expect schedule.timing(2) == Timing { earliest: span(5, 11), latest: span(8, 13), slack: 2 }
  expect schedule.timing(3).earliest == span(14, 18)
}

test "a task can follow one that's further down the table" {
  var plan = small_plan()
  plan.tasks.reverse()
  expect Schedule.new(plan).timing(0).earliest == span(14, 18)
}

test "a plan with no tasks has no finish" {
  expect Schedule.new(Plan { start: january(4) }).finish is none
}

test "a plan that makes no sense is refused, with the reason" {
  var plan = small_plan()
  plan.tasks[3].id = 2
  expect refusal(plan) == "Two tasks have the number 2."

  plan = small_plan()
  plan.tasks[0].days = 3_000_000
  expect refusal(plan) == "The project would run past the year 9999."
}

test "a link that makes no sense is refused, with the reason" {
  (followed, reason) = each(
    (9, "Task 1 can't follow 9: there's no such task."),
    (1, "A task can't follow itself: 1 after 1."),
    (4, "A task can't follow itself: 1 after 4 after 2 after 1."),
  )
  var plan = small_plan()
  plan.tasks[0].after = [Predecessor { task: followed }]
  expect refusal(plan) == reason
}

test "a Not before date only makes a task later, and gives slack to those ahead of it" {
  // The 16th is a Saturday.
  (date, work, slack) =
    each((1, span(14, 18), 0), (14, span(14, 18), 0), (15, span(15, 19), 0), (16, span(18, 20), 2))
  var plan = small_plan()
  plan.tasks[3].not_before = january(date)
  schedule = Schedule.new(plan)
  expect schedule.timing(3) == Timing { earliest: work, latest: work, slack: 0 }
  expect schedule.timing(1).slack == slack
}

test "a Not before date holds the days left, and moves no recorded date" {
  var plan = begun()
  for row in 0..2 { plan.tasks[row].not_before = january(20) }
  schedule = Schedule.new(plan)
  expect schedule.dates(0) == span(4, 5) and schedule.dates(2) == span(11, 14)
  expect schedule.dates(1) == span(7, 21) and schedule.timing(1).earliest == span(20, 21)
  expect schedule.dates(3) == span(27, 29)
}

test "a start breaks a link until the day after its wait is over" {
  // The lease was signed on the 5th, and painting began on the 7th.
  (wait, is_broken) = each((0, false), (1, false), (2, true))
  var plan = begun()
  plan.tasks[1].after[0].wait = wait
  schedule = Schedule.new(plan)
  expect schedule.broken_links(1) == if is_broken { schedule.links_to(1) } else { [] }
  expect schedule.broken_links(3).is_empty()
}

test "a task can be held to the end of the calendar, but not past it" {
  var plan = small_plan()
  plan.tasks[3].not_before = Date.of(9999, 12, 29)
  expect Schedule.new(plan).finish == calendar.last_day

  plan.tasks[3].not_before = Date.of(9999, 12, 30)
  expect Schedule.new(plan) fails :past_calendar
}

fn as_dates(work: Span) -> (Date, Date) {
  (Date.from_day_number(work.start), Date.from_day_number(work.finish))
}

test "dates, slack and critical marks agree with the slow planner" (sketch: Sketch) {
  plan = sketch.tracked_plan()
  schedule = Schedule.new(plan)
  expect schedule.finish.map(finish => Date.from_day_number(finish)) == model.finish(plan)
  for row, task in plan.tasks {
    timing = schedule.timing(row)
    slack = model.slack(plan, task.id)
    expect timing.slack == slack and timing.is_critical() == (slack == 0 and not task.is_done())
    expect as_dates(schedule.dates(row)) == model.dates_of(plan, task.id)
    expect as_dates(timing.earliest) == model.work_of(plan, task.id)
    expect as_dates(timing.latest) == model.work_of(plan, task.id, slip: slack)
  }
}

test "a deadline is met on its own day, and an overrun is in working days" {
  var plan = small_plan()
  plan.tasks[3].deadline = january(18)
  expect Schedule.new(plan).overrun(3) is none

  (deadline, overrun) = each((17, 1), (15, 1), (14, 2), (1, 10))
  plan.tasks[3].deadline = january(deadline)
  expect Schedule.new(plan).overrun(3) == overrun
}

test "every missed deadline is found, and its chain alone would break it" (sketch: Sketch) {
  plan = sketch.tracked_plan()
  schedule = Schedule.new(plan)
  expect schedule.late_rows().map(row => plan.tasks[row].id) == model.late_tasks(plan)

  for row in schedule.late_rows() {
    var alone = Plan { ..plan, tasks: [] }
    for link in schedule.chain_to(row) {
      task = plan.tasks[link.row]
      previous = alone.tasks.last()?.id
      after =
        task.after.filter(before => previous == before.task and before.wait == link.wait_before)
      expect after.is_empty() == (previous is none)
      expect previous is none or not task.is_done()
      alone.tasks.push(Task { ..task, after })
    }

    id = plan.tasks[row].id
    expect alone.tasks.last()?.id == id
    expect model.dates_of(alone, id) == model.dates_of(plan, id)

    // A Not before date is named just if the first task would be sooner without it. Otherwise the
    // status date is, if the task would be sooner with neither.
    origin = schedule.origin(schedule.chain_to(row))
    first = alone.tasks[0]
    released = Plan { ..plan, tasks: [Task { ..first, not_before: none }] }
    work = model.work_of(alone, first.id)
    is_held = model.work_of(released, first.id) != work
    is_delayed = model.work_of(Plan { ..released, status_date: none }, first.id) != work
    expect (origin is :not_before(_)) == is_held
    expect (origin is :status_date(_)) == (is_delayed and not is_held)
    expect (origin is :done) == first.is_done()
  }
}

test "a safe slip harms nothing, and a day more does" (sketch: Sketch) {
  plan = sketch.tracked_plan()
  schedule = Schedule.new(plan)
  before = (model.finish(plan), model.late_tasks(plan))
  for row, task in plan.tasks {
    if task.is_done() { continue }
    for extra in 0..=1 {
      slip = schedule.safe_slip(row) + extra
      after = (model.finish(plan, task.id, slip), model.late_tasks(plan, task.id, slip))
      expect (after == before) == (extra == 0)
    }
  }
}
