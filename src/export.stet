// The schedule as a plain text document: the table, any tasks under way, any Not before dates, the
// bars, and any missed deadlines.
import io
import sha256
import unicode
import unicode/wrapping
import ./bars
import ./chains
import ./columns { Column }
import ./editor { Version }
import ./heading
import ./schedule { Schedule }
import ./wording { long_date, title }

// Every export begins with this line, which is how an earlier one is recognized.
const first_line = "PROJECT DATES AND SLACK\n"

// A project of up to this many calendar days has a mark for each, and a longer one is fitted into
// them.
const bar_marks = 100

// Every row is as wide as the longest After, so a longer one than this is wrapped.
const after_columns = 40.0
const time_to_wait = 2s

pub fn text(version: Version) -> Text {
  schedule = version.schedule
  var sections: List<Text> = [first_line + summary(version), task_table(version)]
  under_way = tasks_under_way(schedule)
  if not under_way.is_empty() { sections.push(under_way) }
  held = not_before_dates(schedule)
  if not held.is_empty() { sections.push(held) }
  sections.push(bars.chart(schedule, :marks(bar_marks)))
  for row in schedule.late_rows() {
    sections.push("! {chains.missed_deadline(schedule, row)}\n{chains.in_full(schedule, row)}")
  }

  sections.join("\n")
}

fn summary(version: Version) -> Text {
  plan = version.schedule.plan
  var rows: List<List<Text>> = [["Start", long_date(plan.start.day_number())]]
  if version.schedule.finish is some(finish) {
    rows.push(["Finish", "{long_date(finish)} ({heading.against_baseline(version).lower_ascii()})"])
  }

  if not plan.holidays.is_empty() {
    rows.push(["Holidays", plan.holidays.map(date => date.text()).join(" ")])
  }

  as_of = plan.status_date.map(date => "{wording.as_of(date)}\n") else ""
  as_of + unicode.format_table(rows, [])
}

fn task_table(version: Version) -> Text {
  var rows: List<List<Text>> = [Column.all.map(column => "{column.title}")]
  for row in 0..version.schedule.plan.tasks.size { rows.append(task_lines(version, row)) }

  alignments = Column.all.map(column => if column.is_number { unicode.Align.right } else { :left })
  under_way = if version.schedule.plan.status_date is none { "" } else { "   > under way" }
  unicode.format_table(rows, alignments)
    + "\n* critical   ! misses its deadline{under_way}   3+5 after task 3 and a wait of 5 calendar days\n"
}

// Returns a line with a task's cells, and then any that its After runs on to.
fn task_lines(version: Version, row: Size) -> List<List<Text>> {
  var cells = Column.all.map(column => columns.cell(version, row, column, wording.iso_date))
  after = Int(Column.after)
  parts = wrapping.at_spaces(cells[after], after_columns, link => F64(link.size))
  cells[after] = parts.first() else ""

  var lines: List<List<Text>> = [cells]
  for at in 1..parts.size { lines.push(List.filled(after, Text()) + [parts[at]]) }
  lines
}

// Has a line for each task under way, or nothing if there are none.
fn tasks_under_way(schedule: Schedule) -> Text {
  var lines = ""
  for row, task in schedule.plan.tasks {
    if task.progress is some(:under_way(record)) {
      work = wording.work_left(record.days_left, schedule.timing(row).earliest.start)
      lines.add("> {title(task)}: under way, with {work}\n")
    }
  }

  lines
}

// Has a line for each task with a Not before date, or nothing if there are none.
fn not_before_dates(schedule: Schedule) -> Text {
  var lines = ""
  for task in schedule.plan.tasks {
    if task.not_before is some(date) {
      lines.add("{title(task)}: not before {long_date(date.day_number())}\n")
    }
  }

  lines
}

pub data NotAnExport {}

NotAnExport is Shown {
  fn text(self) -> LogLine { "that file isn't an earlier export, so choose another name" }
}

// Stands for all that a file holds.
pub type Digest = [u8; 32]

// The file is an earlier export, which only the user may give up.
pub data NeedsConsent { found: Digest }

// Replaces only the same text, or an earlier export that's among the `expendable`. So a mistyped
// name can't destroy the plan or other work. Returns the digest of what the file now holds.
pub fn save(version: Version, path: Path, plan_path: Path, expendable: [Digest]) -> Digest {
  claim never uses files except [files.read, io.update]

  // The plan may have no file yet. If its folder is out of reach, an export can't land there.
  is_plan = io.is_within(path, plan_path) catch _ { false }
  if is_plan { fail NotAnExport {} }

  contents = text(version)
  io.update(path, wait: time_to_wait, f: found => {
    if found is some(bytes) and bytes != contents.bytes {
      if not bytes.starts_with(first_line) { fail NotAnExport {} }
      digest = sha256.sha256(bytes)
      if not expendable.has(digest) { fail NeedsConsent { found: digest } }
    }

    copy contents.bytes
  })

  sha256.sha256(contents)
}
