// The critical path method, on steps that are already in order, so that each follows only earlier
// ones. This module knows nothing of names, task numbers or the screen.
import time { DayNumber }
import ./calendar { Boundary, Calendar, Length, Span, last_day, max_days, tally_never_falls }

// A waiting period is in calendar days, so it runs through weekends and holidays.
pub type Wait = Int where 0 <= it <= max_days

// `from` is the position of the step that has to finish first.
pub data Link { from: Size, wait: Wait = 0 }

// A step that's `done` stays on those dates, whatever its other fields say.
pub data Step {
  length: Length,
  after: List<Link> = [],
  not_before: DayNumber? = none,
  done: Span? = none,
}

// `start` is the first day on which work may be placed.
pub data Network { calendar: Calendar, start: Boundary, steps: List<Step> }
  where every at, step in steps {
    every link in step.after { link.from < at }
  }

// The work wouldn't be finished by the end of the year 9999.
pub data PastCalendar {}

// The first day on which a step could be placed if it had no links.
pub fn Network.opening(self, step: Step) -> Boundary {
  if step.not_before is some(day) { max(@start, day) } else { @start }
}

// These dates for one step are those that it was done on, or else they obey the calendar, the
// step's opening and its links.
pub spec fn Network.allows_step(self, spans: [Span], at: Int) -> Bool {
  0 <= at < spans.size
    and at < @steps.size
    and if @steps[at].done is some(span) {
      spans[at] == span
    } else {
      @calendar.fits(spans[at], @steps[at].length)
        and @opening(@steps[at]) <= spans[at].start
        and every link in @steps[at].after { spans[link.from].finish + link.wait < spans[at].start }
    }
}

// The project could be carried out on these dates.
pub spec fn Network.allows(self, spans: [Span]) -> Bool {
  spans.size == @steps.size and every at in 0..spans.size { @allows_step(spans, at) }
}

// Work starts on the first working day from `ready` on.
pub spec fn Network.starts_promptly(self, span: Span, ready: Int) -> Bool {
  @calendar.tally(span.start) == @calendar.tally(ready)
}

// Each step that isn't done starts at its opening, or as soon as one of its waits is over.
pub spec fn Network.is_prompt(self, spans: [Span]) -> Bool {
  spans.size <= @steps.size and every at, span in spans {
    @steps[at].done is not none
      or @starts_promptly(span, @opening(@steps[at]))
      or any link in @steps[at].after {
        @starts_promptly(span, spans[link.from].finish + link.wait + 1)
      }
  }
}

// The forward pass.
pub fn Network.earliest(self) -> List<Span> {
  claim if succeeds { @allows(result) and @is_prompt(result) }

  // **No good plan is refused.** It fails only if there are no dates at all that would do.
  claim if fails {
    every other: List<Span> { not @allows(other) }
  }

  var spans = List<Span>()
  for at, step in @steps {
    // Each step that has been placed starts as soon as it can.
    invariant spans.size == at and @is_prompt(spans)

    // Each step that has been placed keeps to the rules.
    invariant every placed in 0..at { @allows_step(spans, placed) }

    if step.done is some(span) {
      spans.push(span)
      continue
    }

    ready = ready_day(@opening(step), step.after, spans)
    prove every other: List<Span> {
      if @allows(other) {
        ready <= other[at].start and @calendar.fits(other[at], step.length)
      }
    } by {
      prove every link in step.after { spans[link.from].finish <= other[link.from].finish } by {
        nothing_is_earlier(self, spans, other, link.from)
      }
    }

    if ready > last_day { fail PastCalendar {} }
    spans.push(@calendar.first_span(ready, step.length) else fail PastCalendar {})
  }

  spans
}

// Returns the first day on which nothing holds a step back. It may not be a working day.
fn ready_day(start: Boundary, after: [Link], spans: [Span]) -> Int {
  require every link in after { link.from < spans.size }
  claim start <= result and every link in after { spans[link.from].finish + link.wait < result }
  claim result == start or any link in after { spans[link.from].finish + link.wait + 1 == result }

  var ready = Int(start)
  for link in after { ready = max(ready, spans[link.from].finish + link.wait + 1) }
  ready
}

// No way of carrying out the project starts or finishes a step sooner than a prompt one does.
// `prompt` may have only the first steps.
pub proof fn nothing_is_earlier(network: Network, prompt: [Span], other: [Span], at: Size) {
  require every placed in 0..prompt.size { network.allows_step(prompt, placed) }
  require network.is_prompt(prompt), network.allows(other)
  require at < prompt.size
  claim prompt[at].start <= other[at].start and prompt[at].finish <= other[at].finish
  decreases at

  if network.steps[at].done is not none { return }
  prove every link in network.steps[at].after {
    prompt[link.from].finish <= other[link.from].finish
  } by {
    nothing_is_earlier(network, prompt, other, link.from)
  }

  calendar.order_follows_tally(network.calendar, prompt[at], other[at], network.steps[at].length)
}

// Each step finishes on or before its own limit.
pub spec fn meets(spans: [Span], limits: [DayNumber]) -> Bool {
  spans.size == limits.size and every at, span in spans { span.finish <= limits[at] }
}

// The backward pass. It returns the latest dates that meet the limits, which `earliest` has to
// meet.
fn Network.latest(self, earliest: [Span], limits: [DayNumber]) -> List<Span> {
  proved require @allows(earliest) and meets(earliest, limits)
  claim @allows(result) and meets(result, limits)
  claim every other: List<Span> {
    if @allows(other) and meets(other, limits) {
      every at, span in other { span.start <= result[at].start }
    }
  }

  var spans = copy earliest, dues = copy limits
  for at, step in reverse @steps {
    invariant spans.size == @steps.size and dues.size == @steps.size
    invariant every other: List<Span> {
      if @allows(other) and meets(other, limits) {
        meets(other, dues)
          and every placed in at..spans.size { other[placed].start <= spans[placed].start }
      }
    }

    invariant meets(earliest, dues)
      and every any_step in 0..dues.size { dues[any_step] <= limits[any_step] }
    invariant every placed in at..spans.size {
      earliest[placed].start <= spans[placed].start
        and spans[placed].finish <= dues[placed]
        and if @steps[placed].done is none {
          @calendar.fits(spans[placed], @steps[placed].length)
            and every link in @steps[placed].after {
              dues[link.from] + link.wait < spans[placed].start
            }
        }
    }

    invariant every fixed in 0..spans.size {
      if @steps[fixed].done is not none { spans[fixed] == earliest[fixed] }
    }

    if step.done is not none { continue }
    span = @calendar.last_span(dues[at], step.length) else panic("the earliest dates fit")
    spans[at] = span
    make_room(edit dues, step.after, span.start)
  }

  spans
}

// Brings forward the steps that lead to one, so that their waits are over before its `start`.
fn make_room(edit dues: [DayNumber], after: [Link], start: DayNumber) {
  require every link in after {
    link.from < dues.size and calendar.first_day + link.wait < start
  }

  claim every link in after { dues[link.from] + link.wait < start }
  claim every at, due in dues { due <= (old dues)[at] }
  claim every at, due in dues {
    due == (old dues)[at] or any link in after { link.from == at and due + link.wait + 1 == start }
  }

  for link in after {
    dues[link.from] = min(dues[link.from], start - link.wait - 1)
  }
}

// The dates of the work that's still to do, and its slack in working days. What's done can't move,
// so it has its own dates as both the earliest and the latest.
pub data Timing { earliest: Span, latest: Span, slack: Size, is_done: Bool = false }

pub fn Timing.is_critical(self) -> Bool { @slack == 0 and not @is_done }

// The last day of any work, or none if there's no work.
pub fn finish_of(spans: [Span]) -> DayNumber? {
  claim (result is none) == spans.is_empty()
  claim if result is some(finish) {
    spans.all(span => span.finish <= finish) and spans.any(span => span.finish == finish)
  }

  spans.map(span => span.finish).max()
}

// Works out how far each step can slip from its earliest dates, with none passing its limit.
pub fn Network.timings(self, earliest: [Span], limits: [DayNumber]) -> List<Timing> {
  proved require @allows(earliest) and meets(earliest, limits)
  claim result.map(timing => timing.earliest) == earliest

  // **Slack can be used.** Even if every step slips by all of it, no rule is broken.
  claim @allows(result.map(timing => timing.latest))
  claim meets(result.map(timing => timing.latest), limits)
  claim every timing in result {
    timing.slack == @calendar.tally(timing.latest.start) - @calendar.tally(timing.earliest.start)
  }

  // **There's no more.** A step that slips any further takes some step past its limit.
  claim every other: List<Span> {
    if @allows(other) and meets(other, limits) {
      every at, span in other { span.start <= result[at].latest.start }
    }
  }

  // **Critical.** A step is critical exactly when it isn't done, and its dates can't change.
  claim every at, timing in result { timing.is_done == (@steps[at].done is not none) }
  claim every timing in result {
    timing.is_critical() == (not timing.is_done and timing.latest == timing.earliest)
  }

  latest = @latest(earliest, limits)
  prove every at in 0..earliest.size {
    if @calendar.tally(latest[at].start) == @calendar.tally(earliest[at].start) {
      latest[at] == earliest[at]
    }
  } by {
    if @steps[at].done is none {
      calendar.order_follows_tally(@calendar, latest[at], earliest[at], @steps[at].length)
      calendar.order_follows_tally(@calendar, earliest[at], latest[at], @steps[at].length)
    }
  }

  List.filled_by(earliest.size, at => Timing {
    earliest: earliest[at],
    latest: latest[at],
    slack: @calendar.working_days(earliest[at].start, latest[at].start),
    is_done: @steps[at].done is not none,
  })
}

// Times the steps against the end of the project.
pub fn Network.timings_to_finish(self, earliest: [Span]) -> List<Timing> {
  proved require @allows(earliest)
  claim result.map(timing => timing.earliest) == earliest
  claim @allows(result.map(timing => timing.latest))
  claim every timing in result {
    any span in earliest { timing.latest.finish <= span.finish }
  }

  claim every timing in result {
    timing.slack == @calendar.tally(timing.latest.start) - @calendar.tally(timing.earliest.start)
  }

  claim every at, timing in result { timing.is_done == (@steps[at].done is not none) }
  claim every timing in result {
    timing.is_critical() == (not timing.is_done and timing.latest == timing.earliest)
  }

  claim every other: List<Span> {
    if @allows(other)
        and finish_of(earliest) is some(end)
        and other.all(span => span.finish <= end) {
      every at, span in other { span.start <= result[at].latest.start }
    }
  }

  finish = finish_of(earliest) else return []
  @timings(earliest, List.filled(earliest.size, finish))
}

// One step of a chain, and the wait between the step before it and this one.
pub data ChainLink { at: Size, wait_before: Wait }

// Returns the steps that keep `last` from starting sooner, from one that starts at its opening or
// is done, up to `last` itself. If several chains tie, this takes each step's first link among
// them.
pub fn Network.chain_to(self, earliest: [Span], last: Size) -> List<ChainLink> {
  require last < earliest.size
  proved require @allows(earliest) and @is_prompt(earliest)

  // **The chain is the cause.** It begins at a step's opening, or with a step that's done, and has
  // no idle working day.
  claim result.size > 0 and result[result.size - 1].at == last and result[0].wait_before == 0
  claim @begins_chain(earliest, result[0].at)
  claim every i in 1..result.size { @drives(earliest, result[i - 1].at, result[i]) }

  var backward = List<ChainLink>(), at = last
  while @driver(earliest, at) is some(link) {
    decreases at

    // What's been traced so far leads from `at` to `last`.
    invariant if backward.size == 0 {
      at == last
    } else {
      backward[0].at == last and @drives(earliest, at, backward[backward.size - 1])
    }

    // Each of its steps is held back by the one that was found after it.
    invariant every i in 1..backward.size { @drives(earliest, backward[i].at, backward[i - 1]) }

    backward.push(ChainLink { at, wait_before: link.wait })
    at = link.from
  }

  backward.push(ChainLink { at, wait_before: 0 })
  backward.reversed()
}

pub spec fn Network.begins_chain(self, spans: [Span], at: Size) -> Bool {
  at < spans.size
    and at < @steps.size
    and (@steps[at].done is not none or @starts_promptly(spans[at], @opening(@steps[at])))
}

// `next` isn't done, follows the step at `from`, and starts as soon as its wait is over.
pub spec fn Network.drives(self, spans: [Span], from: Size, next: ChainLink) -> Bool {
  from < next.at < spans.size
    and next.at < @steps.size
    and @steps[next.at].done is none
    and @steps[next.at].after.has(Link { from, wait: next.wait_before })
    and @starts_promptly(spans[next.at], spans[from].finish + next.wait_before + 1)
}

// Finds a link whose wait ends just as the step starts.
fn Network.driver(self, earliest: [Span], at: Size) -> Link? {
  proved require at < earliest.size and @allows(earliest) and @is_prompt(earliest)
  claim if result is some(link) {
    @drives(earliest, link.from, ChainLink { at, wait_before: link.wait })
  } else {
    @begins_chain(earliest, at)
  }

  if @steps[at].done is not none { return none }
  for link in @steps[at].after {
    ready = earliest[link.from].finish + link.wait + 1
    if @calendar.working_days(ready, earliest[at].start) == 0 { return link }
  }

  none
}
