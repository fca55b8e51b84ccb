// How dates, amounts and tasks are written, on the screen and in an export.
import time { Date, DayNumber }
import ./calendar { Span }
import ./network { Wait }
import ./plan { Predecessor, Task }

const weekday_names: [Str; 7] = ["Mon", "Tue", "Wed", "Thu", "Fri", "Sat", "Sun"]

// As in "2027-01-18".
pub fn iso_date(day: DayNumber) -> Text { Date.from_day_number(day).text() }

// As in "Mon 2027-01-18".
pub fn long_date(day: DayNumber) -> Text {
  date = Date.from_day_number(day)
  "{weekday_names[date.weekday() - 1]} {date}"
}

// As in "As of Wed 2027-03-24".
pub fn as_of(status_date: Date) -> Text { "As of {long_date(status_date.day_number())}" }

pub fn working_days(count: Int) -> Text { count.with_noun("working day", "working days") }

pub fn days_left(count: Int) -> Text { "{count.with_noun("day", "days")} left" }

// As in "5 days left from Thu 2027-03-25".
pub fn work_left(count: Int, from: DayNumber) -> Text {
  "{days_left(count)} from {long_date(from)}"
}

pub fn waiting(wait: Wait) -> Text { "wait {wait.with_noun("day", "days")}" }

pub fn range(span: Span) -> Text { "{iso_date(span.start)} to {iso_date(span.finish)}" }

pub fn title(task: Task) -> Text { "{task.id} {task.name}" }

// Says how a date moved, as in "2 working days later".
pub fn shift(days: Int) -> Text {
  "{working_days(days.abs())} {if days > 0 { "later" } else { "earlier" }}"
}

// As in "Jan 18".
pub fn short_date(day: DayNumber) -> Text {
  date = Date.from_day_number(day)
  "{time.month_names[date.month - 1].first_bytes(3)} {date.day.zero_pad(2)}"
}

// As in "2+5 3", which is also how they're typed.
pub fn predecessors(after: [Predecessor]) -> Text {
  after
    .map(link => if link.wait == 0 { "{link.task}" } else { "{link.task}+{link.wait}" })
    .join(" ")
}
