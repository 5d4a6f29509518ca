// Merges the counters' reports, in whatever order they come, and judges the time that's settled.
//
// A report says that a counter was listening throughout a span, and lists all its hits in that
// span. So it means the same whenever it arrives, and a quiet counter can be told from a silent
// one.
import ./instants { Instant }
import ./matching { Coincidence, Matcher }
import ./rule { Rule }
import ./setups { Setup }
import ./spans { Span, Spans }

pub data Report { counter: Size, span: Span, hits: List<Instant> }
  where hits.all(at => span.has(at))

// `late` means that some of the span had been judged without it, and `repeated` that some of it
// had been reported before. Either way, the rest of it is used. Time before the run began is no
// part of it, and `early` means that the span has no other.
pub type Receipt = ok | late | repeated | early

pub data Counter {
  heard: Spans,     // The time that it reported before that time was judged.
  reported: Spans,  // The same, with what came late.
  live_hits: Size = 0,
  idle_hits: Size = 0,  // These were heard while a required counter was silent.
  late_hits: Size = 0,
}

type Hit { at: Instant, counter: Size }

fn is_earlier(a: Hit, b: Hit) -> Bool { a.at < b.at }

pub type Desk {
  pub readonly setup: Setup,
  pub readonly counters: List<Counter>,
  pub readonly deadline: Instant,      // The allowed delay has run out for all time before this.
  pub readonly judged_until: Instant,  // Nothing before this can change any more.
  unjudged: Heap<Hit> = Heap(),
  matcher: Matcher,
}
  // A moment is only judged once every counter has reported it, or its deadline has passed.
  claim every counter in @counters, at in @deadline..@judged_until { counter.heard.covers(at) }
  claim @setup.start <= @deadline <= @judged_until
  claim @counters.size == @setup.required.size + @setup.optional.size
  claim @matcher.rule() == rule_for(@setup) and @matcher.horizon <= @judged_until
  claim every hit in @unjudged.items() { hit.at >= @judged_until and hit.counter < @counters.size }
  claim is_heap(@unjudged.items(), is_earlier)

pub spec fn rule_for(setup: Setup) -> Rule {
  Rule {
    counters: setup.required.size + setup.optional.size,
    required: setup.required.size,
    window: setup.window,
  }
}

pub fn Desk.new(setup: Setup) -> Desk {
  Desk {
    setup,
    counters: List.filled(setup.names().size, Counter { heard: Spans(), reported: Spans() }),
    deadline: setup.start,
    judged_until: setup.start,
    matcher: Matcher.new(setup.required.size, setup.optional.size, setup.window),
  }
}

pub fn Desk.coincidences(self) -> [Coincidence] { @matcher.found }

pub fn Desk.receive(edit self, report: Report) -> Receipt {
  require report.counter < @counters.size

  // A report that meets its deadline is never late, whatever has arrived before it.
  claim if report.span.from >= @deadline {
    (result is :ok | :repeated) and every at in report.span.from..report.span.to {
      @counters[report.counter].heard.covers(at)
    }
  }

  // No report changes what has been judged.
  claim @coincidences() == (old self).coincidences()
  claim @judged_until == old @judged_until and @deadline == old @deadline
  claim every number in 0..@counters.size, at in 0..@judged_until {
    @counters[number].heard.covers(at) == (old @counters)[number].heard.covers(at)
  }

  if report.span.to <= @setup.start { return :early }
  span = Span { from: max(report.span.from, @setup.start), to: report.span.to }
  edit counter = @counters[report.counter]
  receipt: Receipt = if counter.heard.first_gap(span.from) < min(span.to, @judged_until) {
    :late
  } else if counter.reported.overlaps(span) {
    :repeated
  } else {
    :ok
  }

  // A counter can't fire twice at one instant, so a time that's given twice is one hit.
  for at in Set.of(report.hits) {
    if at < span.from or counter.reported.has(at) { continue }
    if at < @judged_until {
      counter.late_hits += 1
    } else {
      @unjudged.push(Hit { at, counter: report.counter }, is_earlier)
    }
  }

  counter.reported.add(span)
  if span.to > @judged_until {
    counter.heard.add(Span { from: max(span.from, @judged_until), to: span.to })
  }

  receipt
}

// Stops waiting for reports of the time before `deadline`, and judges as far as it then can.
pub fn Desk.judge(edit self, deadline: Instant) {
  claim @deadline == max(old @deadline, deadline) and @judged_until >= old @judged_until
  claim @coincidences().starts_with((old self).coincidences())

  // It only stops at a moment that some counter has still to report.
  claim @counters.is_empty() or any counter in @counters { not counter.heard.covers(@judged_until) }

  until = settled_until(@counters, max(@judged_until, deadline))
  while @unjudged.peek() is some(next) and next.at < until {
    hit = @unjudged.pop(is_earlier) else panic("the heap has a hit")
    if @counters[..@setup.required.size].all(counter => counter.heard.has(hit.at)) {
      @counters[hit.counter].live_hits += 1
      @matcher.add(hit.counter, hit.at)
    } else {
      @counters[hit.counter].idle_hits += 1
    }
  }

  @matcher.judge_before(until)
  (@deadline, @judged_until) = (max(@deadline, deadline), until)
}

// Returns the first moment, from `start` on, that some counter hasn't reported.
fn settled_until(counters: [Counter], start: Instant) -> Instant {
  claim result >= start
  claim every counter in counters, at in start..result { counter.heard.covers(at) }
  claim counters.is_empty() or any counter in counters { not counter.heard.covers(result) }

  counters.map(counter => counter.heard.first_gap(start)).min() else start
}
