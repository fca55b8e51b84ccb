// A working calendar: Monday to Friday, less some holidays. Days are numbered as in `time`, and
// each answer takes a binary search, however long the task.
import time { Date, DayNumber }

// January 1 of the year 0 and December 31 of 9999, between which a date can be written.
pub const first_day = -719_528
pub const last_day = 2_932_896

// A day, or the one just after the last, so that it can end a range.
pub type Boundary = Int where first_day <= it <= last_day + 1

// No longer task or wait could fit between the first day and the last.
pub const max_days = last_day - first_day + 1
pub type Length = Int where 1 <= it <= max_days

// The first and the last day of some work.
pub data Span { start: DayNumber, finish: DayNumber }

// A holiday that falls on a weekend isn't kept, so that it can't be counted as two days off.
pub type Calendar { holidays: List<DayNumber> }
  claim every day in @holidays { is_weekday(day) }
  claim every i in 0..@holidays.size {
    every j in 0..i { @holidays[j] < @holidays[i] }
  }

// Day 0 was a Thursday.
pub spec fn is_weekday(day: Int) -> Bool { (day + 3).floor_mod(7) < 5 }

pub proof fn weekdays_are_monday_to_friday(date: Date) {
  claim is_weekday(date.day_number()) == (date.weekday() <= 5)
}

pub spec fn Calendar.works_on(self, day: Int) -> Bool {
  is_weekday(day) and not @holidays.any(holiday => holiday == day)
}

pub fn Calendar.new(holidays: [DayNumber]) -> Calendar {
  claim every day: DayNumber {
    result.works_on(day) == (is_weekday(day) and not holidays.has(day))
  }

  var kept = holidays.filter(day => (day + 3).floor_mod(7) < 5)
  kept.sort()
  kept.dedup()
  Calendar { holidays: kept }
}

// A running count of working days, which goes up by one after each. Its zero is arbitrary, but
// `tally(b) - tally(a)` is the number of working days in `a..b`.
pub spec fn Calendar.tally(self, day: Int) -> Int {
  (day + 3).floor_div(7) * 5
    + min((day + 3).floor_mod(7), 5)
    - @holidays.count(holiday => holiday < day)
}

pub proof fn tally_counts_working_days(calendar: Calendar, day: Int) {
  claim calendar.tally(day + 1) == calendar.tally(day) + if calendar.works_on(day) { 1 } else { 0 }
}

pub proof fn tally_never_falls(calendar: Calendar, earlier: Int, later: Int) {
  about calendar.tally(earlier), calendar.tally(later)
  claim if earlier <= later { calendar.tally(earlier) <= calendar.tally(later) }

  decreases later - earlier

  if earlier < later { tally_never_falls(calendar, earlier, later - 1) }
}

fn Calendar.count_before(self, day: Boundary) -> Int {
  claim result == @tally(day)

  weekdays = (day + 3).floor_div(7) * 5 + min((day + 3).floor_mod(7), 5)
  weekdays - @holidays.partition_point(holiday => holiday < day)
}

// Counts the working days in `from..to`, or their negative if `to` comes first.
pub fn Calendar.working_days(self, from: Boundary, to: Boundary) -> Int {
  claim result == @tally(to) - @tally(from)

  @count_before(to) - @count_before(from)
}

pub fn Calendar.is_working_day(self, day: DayNumber) -> Bool {
  claim result == @works_on(day)

  @working_days(day, day + 1) == 1
}

// Finds the working day that has this count before it.
fn Calendar.day_at(self, count: Int) -> DayNumber? {
  claim (result is not none) == (@tally(first_day) <= count < @tally(last_day + 1))
  claim if result is some(day) {
    @works_on(day) and @tally(day) == count and @tally(day + 1) == count + 1
  }

  var low: Boundary = first_day, high: Boundary = last_day + 1
  if not @count_before(low) <= count < @count_before(high) { return none }
  while high - low > 1 {
    invariant low < high and @tally(low) <= count < @tally(high)

    middle = low + (high - low) / 2
    if @count_before(middle) <= count { low = middle } else { high = middle }
  }

  proof tally_counts_working_days(self, low)
  low
}

// The span begins and ends on working days, and has just that many of them.
pub spec fn Calendar.fits(self, span: Span, length: Int) -> Bool {
  @works_on(span.start)
    and @works_on(span.finish)
    and @tally(span.finish + 1) - @tally(span.start) == length
}

// Places work as soon as it can go, starting on `ready` or later. Returns none if the calendar ends
// first.
pub fn Calendar.first_span(self, ready: Boundary, length: Length) -> Span? {
  claim (result is none) == (@tally(last_day + 1) - @tally(ready) < length)
  claim if result is some(span) {
    @fits(span, length) and ready <= span.start and @tally(span.start) == @tally(ready)
  }

  first = @count_before(ready)
  Span { start: try @day_at(first), finish: try @day_at(first + length - 1) }
}

// Places work as late as it can go, finishing on `due` or sooner. Returns none if it would start
// before the calendar does.
pub fn Calendar.last_span(self, due: DayNumber, length: Length) -> Span? {
  claim (result is none) == (@tally(due + 1) - @tally(first_day) < length)
  claim if result is some(span) {
    @fits(span, length) and span.finish <= due and @tally(span.finish + 1) == @tally(due + 1)
  }

  claim every other: Span {
    if @fits(other, length) and other.finish <= due {
      result is some(span) and other.start <= span.start
    }
  }

  end = @count_before(due + 1)
  Span { start: try @day_at(end - length), finish: try @day_at(end - 1) }
}

// Of two placings of the same work, the one with fewer working days before it comes first.
pub proof fn order_follows_tally(calendar: Calendar, a: Span, b: Span, length: Length) {
  require calendar.fits(a, length), calendar.fits(b, length)
  require calendar.tally(a.start) <= calendar.tally(b.start)
  claim a.start <= b.start and a.finish <= b.finish

  tally_counts_working_days(calendar, b.start)
  tally_counts_working_days(calendar, a.finish)
}
