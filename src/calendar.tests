// January 4, 2027 is a Monday.
fn january(day: Int) -> DayNumber {
  (Date.of(2027, 1, day) else panic("not in January")).day_number()
}

fn span(start: Int, finish: Int) -> Span { Span { start: january(start), finish: january(finish) } }

test "work steps over weekends and holidays" {
  calendar = Calendar.new([january(11)])
  expect calendar.first_span(january(7), 2) == span(7, 8)
  expect calendar.first_span(january(7), 3) == span(7, 12)
  expect calendar.first_span(january(9), 1) == span(12, 12)
  expect calendar.last_span(january(11), 1) == span(8, 8)
  expect calendar.last_span(january(12), 3) == span(7, 12)
}

test "a holiday costs one day at most, even if it's repeated or on a weekend" {
  calendar = Calendar.new([january(13), january(9), january(5), january(13)])
  expect calendar.working_days(january(4), january(18)) == 8
  expect calendar.working_days(january(18), january(4)) == -8
}

test "work can reach either end of the calendar, but not pass it" {
  calendar = Calendar.new([])
  expect Date.from_day_number(first_day).text() == "0000-01-01"
  expect Date.from_day_number(last_day).text() == "9999-12-31"
  expect calendar.first_span(last_day, 1) == Span { start: last_day, finish: last_day }
  expect calendar.first_span(last_day, 2) is none
  expect calendar.first_span(first_day, max_days) is none

  // The calendar begins on a Saturday.
  expect calendar.last_span(first_day + 2, 1)?.start == first_day + 2
  expect calendar.last_span(first_day + 1, 1) is none
}
