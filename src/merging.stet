// Merges the counters' reports, in whatever order they come, and judges the time that's settled.
//
// A report says that a counter was listening throughout a span, and lists all its hits in that
// span. So it means the same whenever it arrives, and a quiet counter can be told from a silent
// one.
part proofs/merging

import ./backlog { Backlog, Hit }
import ./instants { Instant, all_time }
import ./ledger { Ledger }
import ./matching { Coincidence, Matcher }
import ./rule { Rule }
import ./setups { Setup }
import ./spans { Span, Spans }

pub data Report { counter: Size, span: Span, hits: List<Instant> }
  where hits.all(at => span.has(at))

// `late` means that some of the span had been judged without it, and `repeated` that some of it
// had been reported before. `early` means that a hit, or the whole span, is before the run began.
// In each case, the rest of the report is used.
pub type Receipt = ok | late | repeated | early

pub data Counter {
  heard: Spans,     // The time that it reported before that time was judged.
  reported: Spans,  // The same, with what came late.
  late_hits: Size = 0,
}

pub spec fn is_reported(reports: [Report], number: Int, at: Int) -> Bool {
  any report in reports {
    report.counter == number and report.span.from <= at < report.span.to
  }
}

// Whether the counter fired at that moment, according to the first of the reports that covers it.
pub spec fn has_fired(reports: [Report], number: Int, at: Int) -> Bool {
  claim if result { is_reported(reports, number, at) }

  last = reports.last() else return false
  earlier = reports[..reports.size - 1]
  if is_reported(earlier, number, at) { return has_fired(earlier, number, at) }
  last.counter == number and any hit in last.hits { hit == at }
}

pub type Desk {
  pub readonly setup: Setup,
  pub readonly counters: List<Counter>,
  pub readonly deadline: Instant,      // The allowed delay has run out for all time before this.
  pub readonly judged_until: Instant,  // Nothing before this can change any more.
  pub readonly ledger: Ledger,
  unjudged: Backlog,
  matcher: Matcher,
  pub readonly received: ProofOnly<List<Report>> = proof_only([]),
}
  // A moment is only judged once every counter has reported it, or its deadline has passed.
  claim every counter in @counters, at in @deadline..@judged_until { counter.heard.covers(at) }
  claim @setup.start <= @deadline <= @judged_until
  claim @counters.size == @setup.required.size + @setup.optional.size
  claim @matcher.rule() == rule_for(@setup) and @matcher.horizon == @judged_until
  // A counter is only heard at moments that it reported, and at all of those that aren't judged.
  claim every number in 0..@counters.size, at: Int {
    @counters[number].reported.covers(at)
      == (at >= @setup.start and is_reported(@received, number, at))
  }
  claim every counter in @counters, at: Int {
    counter.heard.covers(at) == counter.reported.covers(at)
      or (at < @judged_until and counter.reported.covers(at))
  }
  // It has no late hits unless some of its time came too late.
  claim every counter in @counters {
    counter.late_hits == 0
      or any at: Int { counter.reported.covers(at) and not counter.heard.covers(at) }
  }
  // The backlog has just the hits that were heard and aren't judged yet.
  claim every number: Int, at: Int {
    @unjudged.holds(number, at)
      == (at >= @judged_until and is_heard_hit(@counters, @received, number, at))
  }
  // Each judged hit was matched if it was in live time, and set aside if not, and is counted once.
  claim every number: Int, at: Int {
    @matcher.added.has((number, at))
      == (at < @judged_until
        and is_heard_hit(@counters, @received, number, at)
        and is_live(@counters, @setup, at))
  }
  claim every number: Int, at: Int {
    @ledger.set_aside.has((number, at))
      == (at < @judged_until
        and is_heard_hit(@counters, @received, number, at)
        and not is_live(@counters, @setup, at))
  }
  claim @ledger.setup == @setup and identical(@ledger.live, @matcher.added)

// Whether every required counter was heard at that moment.
pub spec fn is_live(counters: [Counter], setup: Setup, at: Int) -> Bool {
  every number in 0..setup.required.size {
    number < counters.size and counters[number].heard.covers(at)
  }
}

// Whether the counter reported a hit at that moment, before the moment was judged.
pub spec fn is_heard_hit(counters: [Counter], reports: [Report], number: Int, at: Int) -> Bool {
  0 <= number < counters.size
    and counters[number].heard.covers(at)
    and has_fired(reports, number, at)
}

pub spec fn rule_for(setup: Setup) -> Rule {
  Rule {
    counters: setup.required.size + setup.optional.size,
    required: setup.required.size,
    window: setup.window,
  }
}

pub fn Desk.new(setup: Setup) -> Desk {
  claim result.setup == setup and result.deadline == setup.start and result.received.is_empty()
  claim result.is_on_time() and result.is_waiting()

  var matcher = Matcher.new(setup.required.size, setup.optional.size, setup.window)
  matcher.judge_before(setup.start)  // Its horizon keeps in step with `judged_until`.
  Desk {
    setup,
    counters: List.filled(setup.names().size, Counter { heard: Spans(), reported: Spans() }),
    deadline: setup.start,
    judged_until: setup.start,
    ledger: Ledger.new(setup),
    unjudged: Backlog.new(),
    matcher,
  }
}

pub fn Desk.coincidences(self) -> [Coincidence] { @matcher.found }

// Returns how many hits it has taken from that counter, and not yet judged.
pub fn Desk.unjudged_hits(self, number: Size) -> Size {
  require number < @counters.size
  claim result == all_time()
    .count(at => at >= @judged_until and is_heard_hit(@counters, @received, number, at))

  // Each hit that it has taken is counted once: in live time, set aside, or here.
  claim @ledger.live_hits[number] + @ledger.set_aside_hits[number] + result
    == all_time().count(at => is_heard_hit(@counters, @received, number, at))

  proof counts_are_exact(self, number)
  @unjudged.count_for(number)
}

// Whether the counter reported a hit at that moment in time for it to be judged, and it has been.
pub spec fn Desk.has_judged_hit(self, number: Int, at: Int) -> Bool {
  at < @judged_until and is_heard_hit(@counters, @received, number, at)
}

pub spec fn Desk.is_live_hit(self, number: Int, at: Int) -> Bool {
  @has_judged_hit(number, at) and is_live(@counters, @setup, at)
}

// Whether nothing that it was told came too late.
pub spec fn Desk.is_on_time(self) -> Bool {
  every counter in @counters, at: Int { counter.heard.covers(at) == counter.reported.covers(at) }
}

// Whether it has judged as far as it can, which is to a moment that some counter has still to
// report.
pub spec fn Desk.is_waiting(self) -> Bool {
  @counters.is_empty() or any counter in @counters { not counter.heard.covers(@judged_until) }
}

// Returns the hits that the coincidences were found among.
pub spec fn Desk.live_hits(self) -> SpecSet<(Int, Int)> {
  claim every number: Int, at: Int { result.has((number, at)) == @is_live_hit(number, at) }
  claim matching.times_of(@coincidences())
    == rule_for(@setup).matches(result, @judged_until - @setup.window)

  @matcher.added
}

pub fn Desk.receive(edit self, report: Report) -> Receipt {
  require report.counter < @counters.size

  // A report that meets its deadline is never late, whatever has arrived before it.
  claim if report.span.from >= @deadline {
    (result is :ok | :repeated) and every at in report.span.from..report.span.to {
      @counters[report.counter].heard.covers(at)
    }
  }

  claim if max(report.span.from, @setup.start) >= @deadline { result is not :late }

  // A reader is told `late` just when some of its time in the run goes unheard.
  claim (result is :late) == any at in max(report.span.from, @setup.start)..report.span.to {
    not @counters[report.counter].heard.covers(at)
  }

  // It's only told `ok` if every one of its hits was taken, and its time in the run was all new.
  claim if result is :ok {
    every at in report.hits { is_heard_hit(@counters, @received, report.counter, at) }
  }

  claim if result is :ok {
    every at in max(report.span.from, @setup.start)..report.span.to {
      not is_reported(old @received, report.counter, at)
    }
  }

  // Nor is it told `repeated` or `early` without cause.
  claim if result is :repeated {
    any at in report.span.from..report.span.to { is_reported(old @received, report.counter, at) }
  }

  claim if result is :early {
    report.span.to <= @setup.start or any at in report.hits { at < @setup.start }
  }

  claim if (old self).is_on_time() and result is not :late { @is_on_time() }

  // No report changes what has been judged.
  claim @coincidences() == (old self).coincidences()
  claim @judged_until == old @judged_until and @deadline == old @deadline
  claim every number in 0..@counters.size, at in 0..@judged_until {
    @counters[number].heard.covers(at) == (old @counters)[number].heard.covers(at)
  }

  claim @received == old @received + [report] and @setup == old @setup

  proof one_more_report(@received, report)
  @received = proof_only(@received + [report])
  if report.span.to <= @setup.start { return :early }
  span = Span { from: max(report.span.from, @setup.start), to: report.span.to }
  edit counter = @counters[report.counter]
  receipt: Receipt = if counter.heard.first_gap(span.from) < min(span.to, @judged_until) {
    :late
  } else if report.hits.any(at => at < @setup.start) {
    :early
  } else if counter.reported.overlaps(span) {
    :repeated
  } else {
    :ok
  }

  counter.late_hits += queue_new_hits(
    edit @unjudged,
    report,
    counter.reported,
    span.from,
    @judged_until,
  )
  counter.reported.add(span)
  if span.to > @judged_until {
    counter.heard.add(Span { from: max(span.from, @judged_until), to: span.to })
  }

  receipt
}

// Takes the report's hits from `from` on, apart from those in time that was `reported` before.
// Returns how many of them were too late to queue.
fn queue_new_hits(
  edit unjudged: Backlog,
  report: Report,
  reported: Spans,
  from: Instant,
  judged_until: Instant,
) -> Size {
  proved require every at: Int {
    if unjudged.holds(report.counter, at) { reported.covers(at) }
  }

  claim every number: Int, at: Int {
    unjudged.holds(number, at)
      == ((old unjudged).holds(number, at)
        or (number == report.counter
          and at >= max(from, judged_until)
          and not reported.covers(at)
          and any hit in report.hits { hit == at }))
  }

  claim result == 0
    or any at in report.hits { from <= at < judged_until and not reported.covers(at) }

  // A counter can't fire twice at one instant, so a time that's given twice is one hit.
  hits = Set.of(report.hits)
  var late = 0
  for at in hits {
    invariant every number: Int, other: Int {
      unjudged.holds(number, other)
        == ((old unjudged).holds(number, other)
          or (number == report.counter
            and other >= max(from, judged_until)
            and not reported.covers(other)
            and hits.has(other)
            and not _rest.has(other)))
    }

    if at < from or reported.has(at) { continue }
    if at < judged_until { late += 1 } else { unjudged.push(Hit { at, counter: report.counter }) }
  }

  late
}

// Stops waiting for reports of the time before `deadline`, and judges as far as it then can.
pub fn Desk.judge(edit self, deadline: Instant) {
  claim @deadline == max(old @deadline, deadline) and @judged_until >= old @judged_until
  claim @coincidences().starts_with((old self).coincidences())
  claim identical(@received, old @received) and @setup == old @setup
  claim @counters == old @counters
  claim @is_waiting() and @is_on_time() == (old self).is_on_time()

  // It goes no further than the deadline if nobody has reported that moment.
  claim if deadline >= old @judged_until
      and every counter in old @counters { not counter.heard.covers(deadline) } {
    @judged_until == deadline
  }

  until = settled_until(@counters, max(@judged_until, deadline))
  while @unjudged.pop_before(until) is some(hit) {
    invariant @ledger.setup == @setup and identical(@ledger.live, @matcher.added)
    invariant @matcher.rule() == (old @matcher).rule()
      and @matcher.horizon == old @matcher.horizon
      and @matcher.found == old @matcher.found

    // The hits that have left the backlog are its earliest, and each has been counted.
    invariant every number: Int, at: Int {
      @unjudged.holds(number, at) == (old @unjudged).holds(number, at)
        or (at < until and (old @unjudged).holds(number, at))
    }

    invariant every number: Int, at: Int, later: Int {
      if @ledger.live.has((number, at)) and @unjudged.holds(number, later) { at < later }
    }

    invariant counts_the_rest(@ledger, @unjudged, @counters, @received)

    if @counters[..@setup.required.size].all(counter => counter.heard.has(hit.at)) {
      @ledger.count_live(hit)
      @matcher.add(hit.counter, hit.at)
    } else {
      @ledger.count_set_aside(hit)
    }
  }

  @matcher.judge_before(until)
  (@deadline, @judged_until) = (max(@deadline, deadline), until)
}

// Whether the ledger has just the heard hits that aren't in the backlog, each as live or set aside.
spec fn counts_the_rest(
  counted: Ledger,
  unjudged: Backlog,
  counters: [Counter],
  reports: [Report],
) -> Bool {
  every number: Int, at: Int {
    is_judged = is_heard_hit(counters, reports, number, at) and not unjudged.holds(number, at)
    counted.live.has((number, at)) == (is_judged and is_live(counters, counted.setup, at))
      and counted.set_aside.has((number, at))
        == (is_judged and not is_live(counters, counted.setup, at))
  }
}

// Returns the first moment, from `start` on, that some counter hasn't reported.
fn settled_until(counters: [Counter], start: Instant) -> Instant {
  claim result >= start and (result == start or not counters.is_empty())
  claim every counter in counters, at in start..result { counter.heard.covers(at) }
  claim counters.is_empty() or any counter in counters { not counter.heard.covers(result) }

  counters.map(counter => counter.heard.first_gap(start)).min() else start
}
