import ./samples { day, span }

test "work steps over weekends and holidays" {
  calendar = Calendar.new([day(11)])
  expect calendar.first_span(day(7), 2) == span(7, 8)
  expect calendar.first_span(day(7), 3) == span(7, 12)
  expect calendar.first_span(day(9), 1) == span(12, 12)
  expect calendar.last_span(day(11), 1) == span(8, 8)
  expect calendar.last_span(day(12), 3) == span(7, 12)
}

test "a holiday costs one day at most, even if it's repeated or on a weekend" {
  calendar = Calendar.new([day(13), day(9), day(5), day(13)])
  expect calendar.working_days(day(4), day(18)) == 8
  expect calendar.working_days(day(18), day(4)) == -8
}

test "work can reach either end of the calendar, but not pass it" {
  calendar = Calendar.new([])
  expect Date.from_day_number(first_day).text() == "0000-01-01"
  expect Date.from_day_number(last_day).text() == "9999-12-31"
  expect calendar.first_span(last_day, 1) == Span { start: last_day, finish: last_day }
  expect calendar.first_span(last_day, 2) is none
  expect calendar.first_span(first_day, max_days) is none

  // The calendar begins on a Saturday.
  expect calendar.last_span(first_day + 2, 1)?.start == first_day + 2
  expect calendar.last_span(first_day + 1, 1) is none
}
