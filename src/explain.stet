// Sentences about one task: its progress, its dates, its slack, and the chain that breaks its
// deadline.
import unicode
import ./calendar { Span }
import ./columns
import ./editor { Version }
import ./network { Wait }
import ./paragraph
import ./plan { Task, TaskId, UnderWay }
import ./records
import ./schedule { RowLink, Schedule }
import ./wording { days_left, iso_date, long_date, working_days }

const out_of_order_lines = 2

// Only the first line can be wider than `width`.
pub fn details(version: Version, row: Size, width: Size) -> List<Text> {
  schedule = version.schedule
  task = schedule.plan.tasks[row]
  var extras = List<Text>()
  if task.deadline is some(deadline) {
    verdict = if schedule.overrun(row) is none { "met" } else { "missed" }
    extras.push("Deadline {long_date(deadline.day_number())}, {verdict}")
  }

  if task.not_before is some(date) { extras.push("Not before {long_date(date.day_number())}") }
  if columns.movement(version, row) is :moved(was) { extras.push("Baseline {range(was)}") }

  var rest = standing(schedule, row, width)
  if out_of_order(schedule, row, width) is some(warning) { rest.push(warning) }
  rest.append(side_by_side(extras, width))

  estimate = if task.progress is none { "" } else { "first estimated at " }
  first = "{title(task)}: {estimate}{working_days(task.days)}{follows(schedule, row)}"
  [first] + rest.flat_map(line => paragraph.lines(line, width))
}

// Says what has been done of a task, and when the rest can be.
fn standing(schedule: Schedule, row: Size, width: Size) -> List<Text> {
  timing = schedule.timing(row)
  var lines = List<Text>()
  match schedule.plan.tasks[row].progress {
    none => {}
    some(:under_way(record)) =>
      lines.push("Started {record.started}, {work_left(schedule, row, record)}")
    some(:done(record)) =>
      return ["Started {record.started}, ended {record.ended}", "This task is done."]
  }

  lines.append(
    side_by_side(["Earliest {range(timing.earliest)}", "Latest {range(timing.latest)}"], width)
  )
  lines.push(slack(schedule, row))
  lines
}

// As in "5 days left from Thu 2027-03-25".
fn work_left(schedule: Schedule, row: Size, record: UnderWay) -> Text {
  "{days_left(record.days_left)} from {long_date(schedule.timing(row).earliest.start)}"
}

// Has a line for each task under way, or nothing if there are none.
pub fn tasks_under_way(schedule: Schedule) -> Text {
  var lines = ""
  for row, task in schedule.plan.tasks {
    if task.progress is some(:under_way(record)) {
      lines.add("> {title(task)}: under way, with {work_left(schedule, row, record)}\n")
    }
  }

  lines
}

// Has a line for each task with a Not before date, or nothing if there are none.
pub fn not_before_dates(schedule: Schedule) -> Text {
  var lines = ""
  for task in schedule.plan.tasks {
    if task.not_before is some(date) {
      lines.add("{title(task)}: not before {long_date(date.day_number())}\n")
    }
  }

  lines
}

// Names the tasks that weren't over, with their waits, when this one started. If there's no room
// for that, it gives as many of their numbers as it can, and counts the rest.
fn out_of_order(schedule: Schedule, row: Size, width: Size) -> Text? {
  started = (try schedule.plan.tasks[row].started()).day_number()
  skipped =
    schedule.links_to(row).filter(link => started <= schedule.dates(link.row).finish + link.wait)
  if skipped.is_empty() { return none }

  // Each task takes several columns, so it's no use trying to fit more than this.
  max_tasks = width
  if skipped.size <= max_tasks {
    named = ahead_of(names(schedule, skipped))
    if has_room(named, width) { return named }
  }

  // A task may be followed by more than one link.
  ids = Set.of(skipped.map(link => schedule.plan.tasks[link.row].id)).keys()
  if ids.size <= max_tasks and has_room(numbered(ids, ids.size), width) {
    return numbered(ids, ids.size)
  }

  counts = List.filled_by(min(ids.size - 1, max_tasks), at => at + 1)
  numbered(ids, counts.partition_point(count => has_room(numbered(ids, count), width)))
}

fn ahead_of(tasks: Str) -> Text { "Started out of order, ahead of {tasks}" }

fn numbered(ids: [TaskId], given: Size) -> Text {
  more = if given < ids.size { " and {ids.size - given} more" } else { "" }
  ahead_of(ids[..given].map(id => "{id}").join(", ") + more)
}

fn has_room(warning: Str, width: Size) -> Bool {
  paragraph.height(warning, width) <= out_of_order_lines
}

// Returns one line with all of these, or a line for each if that would cut a date off.
fn side_by_side(parts: [Text], width: Size) -> List<Text> {
  line = parts.join("   ")
  if line.size <= width { [line] } else { copy parts }
}

fn title(task: Task) -> Text { "{task.id} {task.name}" }

fn range(span: Span) -> Text { "{iso_date(span.start)} to {iso_date(span.finish)}" }

fn waiting(wait: Wait) -> Text { "wait {wait.with_noun("day", "days")}" }

fn follows(schedule: Schedule, row: Size) -> Text {
  links = schedule.links_to(row)
  if links.is_empty() { "" } else { ", after {names(schedule, links)}" }
}

fn names(schedule: Schedule, links: [RowLink]) -> Text {
  titles = links.map(link => {
    before = schedule.plan.tasks[link.row]
    if link.wait == 0 { title(before) } else { "{title(before)} ({waiting(link.wait)})" }
  })

  titles.join(", ")
}

fn slack(schedule: Schedule, row: Size) -> Text {
  timing = schedule.timing(row)
  safe = schedule.safe_slip(row)
  if timing.is_critical() {
    "Critical: any slip delays the finish."
  } else if safe < timing.slack {
    "Slack of {working_days(timing.slack)}, but a slip of {safe + 1} would break a deadline."
  } else {
    "Can slip {working_days(timing.slack)} without delaying the finish."
  }
}

pub fn missed_deadline(schedule: Schedule, row: Size) -> Text {
  task = schedule.plan.tasks[row]
  (some(deadline), some(overrun)) =
    (task.deadline, schedule.overrun(row)) else panic("this is only asked of a late row")
  verb = if task.is_done() { "missed" } else { "misses" }
  "Task {task.id} {verb} its deadline, {long_date(deadline.day_number())}, by {working_days(overrun)}"
}

fn title_in_chain(task: Task) -> Text {
  match task.progress {
    none => title(task)
    some(:under_way(record)) => "{title(task)} ({days_left(record.days_left)})"
    some(:done(_)) => "{title(task)} (done)"
  }
}

// As in "1 Order → wait 5 days → 2 Install". It stops after `max_tasks`.
pub fn chain_in_brief(schedule: Schedule, row: Size, max_tasks: Size) -> Text {
  chain = schedule.chain_to(row)
  parts = chain.first_items(max_tasks).map(link => {
    name = title_in_chain(schedule.plan.tasks[link.row])
    if link.wait == 0 { name } else { "{waiting(link.wait)} → {name}" }
  })

  origin = match schedule.origin(chain) {
    :status_date(_) => "status date → "
    :not_before(date) => "not before {date} → "
    :project_start | :done => ""
  }

  origin + parts.join(" → ")
}

// Has a line for what holds the chain's first task, and for each task and wait from there to this
// row.
pub fn chain_in_full(schedule: Schedule, row: Size) -> Text {
  chain = schedule.chain_to(row)
  var rows = List<List<Text>>()
  match schedule.origin(chain) {
    :project_start => rows.push([schedule.plan.start.text(), "", "project starts"])
    :status_date(status) => rows.push([status.text(), "", "status date"])
    :not_before(date) => rows.push([date.text(), "", "not before"])
    :done => {}
  }

  for link in chain {
    if link.wait > 0 { rows.push(["", "", waiting(link.wait)]) }
    task = schedule.plan.tasks[link.row]
    days = if task.is_done() { "" } else { "{records.days_to_do(task)}d" }
    rows.push([range(schedule.timing(link.row).earliest), days, title_in_chain(task)])
  }

  unicode.format_table(rows, [:left, :right])
}
