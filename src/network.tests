import ./samples { day, span }

fn from_monday(steps: [Step], holidays: [DayNumber] = []) -> Network {
  Network { calendar: Calendar.new(holidays), start: day(4), steps }
}

test "a step starts after the last of those that it follows" {
  network = from_monday([
    Step { length: 2 },
    Step { length: 5 },
    Step { length: 1, after: [Link { from: 0 }, Link { from: 1 }] },
  ])
  expect network.earliest() == [span(4, 5), span(4, 8), span(11, 11)]
}

test "a wait runs through a weekend and a holiday" {
  (wait, start) = each((0, 12), (3, 12), (4, 13))
  steps = [Step { length: 5 }, Step { length: 1, after: [Link { from: 0, wait }] }]
  expect from_monday(steps, [day(11)]).earliest()[1] == span(start, start)
}

test "work or a wait that outlasts the calendar is refused" {
  expect from_monday([Step { length: max_days }]).earliest() fails PastCalendar {}

  steps = [Step { length: 1 }, Step { length: 1, after: [Link { from: 0, wait: max_days }] }]
  expect from_monday(steps).earliest() fails PastCalendar {}
}

test "work can end on the calendar's last day, even after a wait, but not a day later" {
  // The last day is a Friday, so this starts on the Monday before it.
  last_week = Network { calendar: Calendar.new([]), start: last_day - 4, steps: [] }
  (wait, length) = each((0, 4), (3, 1))
  steps = [Step { length: 1 }, Step { length, after: [Link { from: 0, wait }] }]
  expect Network { ..last_week, steps }.earliest()[1].finish == last_day
  expect Network { ..last_week, steps, start: last_day - 3 }.earliest() fails PastCalendar {}
}

fn slacks(network: Network) -> List<Size> {
  network.timings_to_finish(network.earliest()).map(timing => timing.slack)
}

test "the shorter of two branches has slack, in working days" {
  network = from_monday([
    Step { length: 2 },
    Step { length: 7 },
    Step { length: 1, after: [Link { from: 0 }, Link { from: 1 }] },
  ])
  timings = network.timings_to_finish(network.earliest())
  expect timings[0] == Timing { earliest: span(4, 5), latest: span(11, 12), slack: 5 }
  expect timings.map(timing => timing.is_critical()) == [false, true, true]
}

test "a step that nothing follows can slip to the end of the project" {
  expect slacks(from_monday([Step { length: 1 }, Step { length: 6 }])) == [5, 0]
  expect slacks(from_monday([])).is_empty()
}

test "a wait that could run through a weekend gives slack to the step before it" {
  // The wait takes Thursday and Friday, but Saturday and Sunday would do as well.
  steps = [Step { length: 3 }, Step { length: 1, after: [Link { from: 0, wait: 2 }] }]
  expect slacks(from_monday(steps)) == [2, 0]
}

test "a chain follows the link that holds each step back, which may be a wait" {
  network = from_monday([
    Step { length: 1 },
    Step { length: 3 },
    Step { length: 1, after: [Link { from: 1 }, Link { from: 0, wait: 7 }] },
    Step { length: 1, after: [Link { from: 1 }, Link { from: 2 }] },
  ])
  chain = network.chain_to(network.earliest(), 3)
  expect chain.map(link => (link.at, link.wait_before)) == [(0, 0), (2, 7), (3, 0)]
  expect network.chain_to(network.earliest(), 1) == [ChainLink { at: 1, wait_before: 0 }]
}
