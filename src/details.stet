// The lines about the selected task: its links, its progress, its dates and its slack.
import ./columns
import ./editor { Version }
import ./paragraph
import ./plan { TaskId }
import ./schedule { Followed, Schedule }
import ./wording { long_date, range, title, waiting, work_left, working_days }

const out_of_order_lines = 2

// Only the first line can be wider than `width`.
pub fn lines(version: Version, row: Size, width: Size) -> List<Text> {
  schedule = version.schedule
  task = schedule.plan.tasks[row]
  var extras = List<Text>()
  if task.deadline is some(deadline) {
    verdict = if schedule.overrun(row) is none { "met" } else { "missed" }
    extras.push("Deadline {long_date(deadline.day_number())}, {verdict}")
  }

  if task.not_before is some(date) { extras.push("Not before {long_date(date.day_number())}") }
  if columns.movement(version, row) is :moved(was) { extras.push("Baseline {range(was)}") }

  var rest = standing(schedule, row, width)
  if out_of_order(schedule, row, width) is some(warning) { rest.push(warning) }
  rest.append(side_by_side(extras, width))

  estimate = if task.progress is none { "" } else { "first estimated at " }
  first = "{title(task)}: {estimate}{working_days(task.days)}{follows(schedule, row)}"
  [first] + rest.flat_map(line => paragraph.lines(line, width))
}

// Says what has been done of a task, and when the rest can be.
fn standing(schedule: Schedule, row: Size, width: Size) -> List<Text> {
  timing = schedule.timing(row)
  var found = List<Text>()
  match schedule.plan.tasks[row].progress {
    none => {}
    some(:under_way(record)) =>
      found.push("Started {record.started}, {work_left(record.days_left, timing.earliest.start)}")
    some(:done(record)) =>
      return ["Started {record.started}, ended {record.ended}", "This task is done."]
  }

  found.append(
    side_by_side(["Earliest {range(timing.earliest)}", "Latest {range(timing.latest)}"], width)
  )
  found.push(slack(schedule, row))
  found
}

// Returns one line with all of these, or a line for each if that would cut a date off.
fn side_by_side(parts: [Text], width: Size) -> List<Text> {
  line = parts.join("   ")
  if line.size <= width { [line] } else { copy parts }
}

fn follows(schedule: Schedule, row: Size) -> Text {
  links = schedule.links_to(row)
  if links.is_empty() { "" } else { ", after {names(schedule, links)}" }
}

fn names(schedule: Schedule, links: [Followed]) -> Text {
  titles = links.map(link => {
    before = schedule.plan.tasks[link.row]
    if link.wait_after == 0 {
      title(before)
    } else {
      "{title(before)} ({waiting(link.wait_after)})"
    }
  })

  titles.join(", ")
}

fn slack(schedule: Schedule, row: Size) -> Text {
  timing = schedule.timing(row)
  safe = schedule.safe_slip(row)
  if timing.is_critical() {
    "Critical: any slip delays the finish."
  } else if safe < timing.slack {
    "Slack of {working_days(timing.slack)}, but a slip of {safe + 1} would break a deadline."
  } else {
    "Can slip {working_days(timing.slack)} without delaying the finish."
  }
}

// Names the tasks of the links that this one has broken. If there's no room for that, it numbers
// them.
fn out_of_order(schedule: Schedule, row: Size, width: Size) -> Text? {
  broken = schedule.broken_links(row)
  if broken.is_empty() { return none }

  // Each task takes several columns, so it's no use trying to fit more than `width` of them.
  if broken.size <= width {
    named = ahead_of(names(schedule, broken))
    if has_room(named, width) { return named }
  }

  // A task may be followed by more than one link.
  ids = Set.of(broken.map(link => schedule.plan.tasks[link.row].id)).keys()
  numbered(ids, numbers_that_fit(ids, width))
}

fn numbers_that_fit(ids: [TaskId], width: Size) -> Size {
  // The whole list is tried by itself, since it has no "and 1 more", and so may be the shorter.
  if ids.size <= width and has_room(numbered(ids, ids.size), width) { return ids.size }

  // Short of that, each further number makes the warning longer, so the counts that fit all come
  // before those that don't. `partition_point` finds how many they are by a binary search, and as
  // they run from 1, that's also the largest of them.
  counts = List.filled_by(min(ids.size - 1, width), at => at + 1)
  counts.partition_point(count => has_room(numbered(ids, count), width))
}

// Gives the first `given` of the numbers, and counts the rest.
fn numbered(ids: [TaskId], given: Size) -> Text {
  more = if given < ids.size { " and {ids.size - given} more" } else { "" }
  ahead_of(ids[..given].map(id => "{id}").join(", ") + more)
}

fn ahead_of(tasks: Str) -> Text { "Started out of order, ahead of {tasks}" }

fn has_room(warning: Str, width: Size) -> Bool {
  paragraph.height(warning, width) <= out_of_order_lines
}
