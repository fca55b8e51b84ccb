// The critical path method, on steps that are already in order, so that each follows only earlier
// ones. This module knows nothing of names, task numbers or the screen.
import time { DayNumber }
import ./calendar { Calendar, Length, Span, last_day, max_days, tally_never_falls }

// A waiting period is in calendar days, so it runs through weekends and holidays.
pub type Wait = Int where 0 <= it <= max_days

// `from` is the position of the step that has to finish first.
pub data Link { from: Size, wait: Wait = 0 }
pub data Step { length: Length, after: List<Link> = [] }

pub data Network { calendar: Calendar, start: DayNumber, steps: List<Step> }
  where every at, step in steps {
    every link in step.after { link.from < at }
  }

// The work wouldn't be finished by the end of the year 9999.
pub data PastCalendar {}

// These dates for one step obey the calendar, the project's start and the step's links.
pub spec fn Network.allows_step(self, spans: [Span], at: Int) -> Bool {
  0 <= at < spans.size
    and at < @steps.size
    and @calendar.fits(spans[at], @steps[at].length)
    and @start <= spans[at].start
    and every link in @steps[at].after { spans[link.from].finish + link.wait < spans[at].start }
}

// The project could be carried out on these dates.
pub spec fn Network.allows(self, spans: [Span]) -> Bool {
  spans.size == @steps.size and every at in 0..spans.size { @allows_step(spans, at) }
}

// Work starts on the first working day from `ready` on.
pub spec fn Network.starts_promptly(self, span: Span, ready: Int) -> Bool {
  @calendar.tally(span.start) == @calendar.tally(ready)
}

// Each step starts as soon as the project does, or as soon as one of its waits is over.
pub spec fn Network.is_prompt(self, spans: [Span]) -> Bool {
  spans.size <= @steps.size and every at, span in spans {
    @starts_promptly(span, @start) or any link in @steps[at].after {
      @starts_promptly(span, spans[link.from].finish + link.wait + 1)
    }
  }
}

// The forward pass.
pub fn Network.earliest(self) -> List<Span> {
  claim if succeeds { @allows(result) and @is_prompt(result) }

  var spans = List<Span>()
  for at, step in @steps {
    invariant spans.size == at and @is_prompt(spans)
    invariant every done in 0..at { @allows_step(spans, done) }

    ready = ready_day(@start, step.after, spans)
    if ready > last_day { fail PastCalendar {} }
    spans.push(@calendar.first_span(ready, step.length) else fail PastCalendar {})
  }

  spans
}

// Returns the first day on which nothing holds a step back. It may not be a working day.
fn ready_day(start: DayNumber, after: [Link], spans: [Span]) -> Int {
  require every link in after { link.from < spans.size }
  claim start <= result and every link in after { spans[link.from].finish + link.wait < result }
  claim result == start or any link in after { spans[link.from].finish + link.wait + 1 == result }

  var ready = Int(start)
  for link in after { ready = max(ready, spans[link.from].finish + link.wait + 1) }
  ready
}

// No way of carrying out the project starts or finishes a step sooner than a prompt one does.
pub proof fn nothing_is_earlier(network: Network, prompt: [Span], other: [Span], at: Size) {
  require network.allows(prompt), network.is_prompt(prompt), network.allows(other)
  require at < prompt.size
  claim prompt[at].start <= other[at].start and prompt[at].finish <= other[at].finish
  decreases at

  prove every link in network.steps[at].after {
    prompt[link.from].finish <= other[link.from].finish
  } by {
    nothing_is_earlier(network, prompt, other, link.from)
  }

  prove network.allows_step(prompt, at) and network.allows_step(other, at)
  prove network.calendar.tally(prompt[at].start) <= network.calendar.tally(other[at].start)

  calendar.order_follows_tally(network.calendar, prompt[at], other[at], network.steps[at].length)
}
