// Dates for the tests to share.
import time { Date, DayNumber }
import ./calendar { Span }

// January 4, 2027 is a Monday.
pub fn january(day: Int) -> Date { Date.of(2027, 1, day) else panic("not in January") }

pub fn day(of_january: Int) -> DayNumber { january(of_january).day_number() }

pub fn span(start: Int, finish: Int) -> Span { Span { start: day(start), finish: day(finish) } }
