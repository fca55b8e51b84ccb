// A slow planner, written from the spec's words. It walks the calendar a day at a time, and finds
// slack by delaying a task until the finish moves. It calls nothing of the real scheduler.
import time { Date }
import ./plan { Done, Plan, Predecessor, Progress, Task, TaskId, UnderWay }

// The ranges are narrow so that waits, holidays and deadlines often meet.
pub type Few = Int where 0 <= it <= 9
pub type Offset = Int where 0 <= it <= 40
pub type ProgressSketch = not_started | under_way(Offset, Few) | done(Offset, Offset)

pub data TaskSketch {
  days: Few,
  row: Few,
  after: [(Few, Few)?; 3],
  deadline: Offset?,
  progress: ProgressSketch,
}

pub data Sketch {
  start: Few,
  status: Offset?,
  holidays: List<Offset>,
  tasks: [TaskSketch?; 8],
  // Each is a row and its Not before date. They're few, so that links still decide most dates.
  holds: [(Few, Offset)?; 3],
}

// Builds a plan with no circles, whose rows are in any order. It runs over a new year.
pub fn Sketch.plan(self) -> Plan {
  var tasks = List<Task>()
  for count, sketch in @tasks.filter_map(sketch => sketch) {
    var after = List<Predecessor>()
    for link in sketch.after {
      if count > 0 and link is some((other, wait)) {
        after.push(Predecessor { task: other % count + 1, wait })
      }
    }

    deadline = sketch.deadline.map(offset => sketch_date(offset))
    task = Task { id: count + 1, name: "Job {count + 1}", days: sketch.days + 1, after, deadline }
    tasks.insert(sketch.row % (count + 1), task)
  }

  for hold in @holds {
    if not tasks.is_empty() and hold is some((choice, offset)) {
      row = choice % tasks.size
      tasks[row].not_before = sketch_date(offset)
    }
  }

  holidays = @holidays.map(offset => sketch_date(offset))
  status_date = @status.map(offset => sketch_date(offset))
  Plan { start: sketch_date(@start), status_date, holidays, tasks }
}

// The same plan, with progress on any of its tasks, in order or not, if it has a status date.
// That's counted from the project's start, so that there are usually days to record.
pub fn Sketch.tracked_plan(self) -> Plan {
  var plan = @plan()
  plan.status_date = @status.map(offset => later(plan.start, offset))
  (sketches, days) = (@tasks.filter_map(sketch => sketch), reported_days(plan))
  for edit task in plan.tasks { task.progress = sketches[task.id - 1].progress.on(days) }
  plan
}

// Takes its dates from these days.
pub fn ProgressSketch.on(self, days: [Date]) -> Progress? {
  if days.is_empty() { return none }
  match self {
    :not_started => none
    :under_way(at, left) =>
      Progress.under_way(UnderWay { started: days[at % days.size], days_left: left + 1 })
    :done(a, b) => {
      (first, second) = (a % days.size, b % days.size)
      Progress.done(Done { started: days[min(first, second)], ended: days[max(first, second)] })
    }
  }
}

// The working days from the project's start to the status date.
pub fn reported_days(plan: Plan) -> List<Date> {
  plan.start.through(plan.status_date else return []).filter(date => is_working(plan, date))
}

// Returns the numbers of the tasks that have a date that can't be recorded.
pub fn misrecorded_tasks(plan: Plan) -> List<TaskId> {
  days = reported_days(plan)
  plan.tasks
    .filter(task => match task.progress {
      none => false
      some(:under_way(record)) => not days.has(record.started)
      some(:done(record)) => not days.has(record.started) or not days.has(record.ended)
    })
    .map(task => task.id)
}

pub fn sketch_date(offset: Offset) -> Date {
  later(Date.of(2026, 12, 14) else panic("it's a date"), offset)
}

fn later(date: Date, days: Int) -> Date { date.plus_days(days) else panic("a sketch is short") }

pub fn is_working(plan: Plan, date: Date) -> Bool {
  date.weekday() <= 5 and not plan.holidays.has(date)
}

fn first_working(plan: Plan, from: Date) -> Date {
  var date = from
  while not is_working(plan, date) { date = later(date, 1) }
  date
}

fn working_days_later(plan: Plan, from: Date, days: Int) -> Date {
  var date = from
  for _ in 0..days { date = first_working(plan, later(date, 1)) }
  date
}

// Counts the working days after `from`, up to and including `to`.
pub fn working_days_after(plan: Plan, from: Date, to: Date) -> Int {
  later(from, 1).through(to).count(date => is_working(plan, date))
}

// Counts the working days by which an end has moved, with the new end and without the old.
pub fn days_moved(plan: Plan, old_end: Date, new_end: Date) -> Int {
  days = if new_end.is_before(old_end) {
    new_end.through(old_end)
  } else {
    old_end.through(new_end)
  }

  days.count(date => date != old_end and is_working(plan, date))
}

// Returns each task's start and finish, if one of them slips by some working days. For a task under
// way, they're those of its days left. A sketch's task follows only lower numbers.
fn place_work(plan: Plan, slipping: Int, slip: Int) -> Map<TaskId, (Date, Date)> {
  var dates = Map<TaskId, (Date, Date)>()
  for task in plan.tasks.sorted_by(task => task.id) {
    if task.progress is some(:done(record)) {
      dates[task.id] = (record.started, record.ended)
      continue
    }

    var ready = plan.start
    if plan.status_date is some(status) and not status.is_before(ready) { ready = later(status, 1) }
    for before in task.after {
      (_, finish) = dates.get(before.task) else panic("it has a lower number")
      if later(finish, before.wait + 1).is_after(ready) { ready = later(finish, before.wait + 1) }
    }

    while task.not_before is some(date) and ready.is_before(date) { ready = later(ready, 1) }

    delay = if task.id == slipping { slip } else { 0 }
    start = working_days_later(plan, first_working(plan, ready), delay)
    days = if task.progress is some(:under_way(record)) { record.days_left } else { task.days }
    dates[task.id] = (start, working_days_later(plan, start, days - 1))
  }

  dates
}

pub fn work_of(plan: Plan, id: TaskId, slip: Int = 0) -> (Date, Date) {
  place_work(plan, id, slip).get(id) else panic("it's in the plan")
}

// Returns each task's Start and End.
pub fn carry_out(plan: Plan, slipping: Int = 0, slip: Int = 0) -> Map<TaskId, (Date, Date)> {
  var dates = place_work(plan, slipping, slip)
  for task in plan.tasks {
    if task.progress is some(:under_way(record)) {
      edit found = dates.get(task.id) else panic("it's in the plan")
      found.0 = record.started
    }
  }

  dates
}

pub fn dates_of(plan: Plan, id: TaskId, slip: Int = 0) -> (Date, Date) {
  carry_out(plan, id, slip).get(id) else panic("it's in the plan")
}

pub fn finish(plan: Plan, slipping: Int = 0, slip: Int = 0) -> Date? {
  carry_out(plan, slipping, slip).values().map(dates => dates.1).max_by(date => date.day_number())
}

// A done task can't slip.
pub fn slack(plan: Plan, id: TaskId) -> Int {
  if plan.tasks.any(task => task.id == id and task.progress is some(:done(_))) { return 0 }
  on_time = finish(plan)
  var days = 0
  while finish(plan, id, days + 1) == on_time { days += 1 }
  days
}

// Returns the numbers of the tasks that finish after their deadlines, in the table's order but
// with the done ones last.
pub fn late_tasks(plan: Plan, slipping: Int = 0, slip: Int = 0) -> List<TaskId> {
  dates = carry_out(plan, slipping, slip)
  plan.tasks.sorted_by(task => task.progress is some(:done(_))).filter_map(task => {
    (_, finished) = dates.get(task.id) else panic("it's in the plan")
    if finished.is_after(try task.deadline) { task.id } else { none }
  })
}
