import ./dates { day, span }

fn from_monday(steps: [Step], holidays: [DayNumber] = []) -> Network {
  Network { calendar: Calendar.new(holidays), start: day(4), steps }
}

test "a step starts after the last of those that it follows" {
  network = from_monday([
    Step { length: 2 },
    Step { length: 5 },
    Step { length: 1, after: [Link { from: 0 }, Link { from: 1 }] },
  ])
  expect network.earliest() == [span(4, 5), span(4, 8), span(11, 11)]
}

test "a wait runs through a weekend and a holiday" {
  (wait, start) = each((0, 12), (3, 12), (4, 13))
  steps = [Step { length: 5 }, Step { length: 1, after: [Link { from: 0, wait }] }]
  expect from_monday(steps, [day(11)]).earliest()[1] == span(start, start)
}

test "work or a wait that outlasts the calendar is refused" {
  expect from_monday([Step { length: max_days }]).earliest() fails PastCalendar {}

  steps = [Step { length: 1 }, Step { length: 1, after: [Link { from: 0, wait: max_days }] }]
  expect from_monday(steps).earliest() fails PastCalendar {}
}
