// Live time, silent time, and the rates that are measured over the live time alone.
import ./instants { all_time, in_seconds }
import ./merging { Desk, is_live }
import ./spans { Span, Spans }

// Returns the judged time when every required counter was heard.
pub fn live_time(desk: Desk) -> Spans {
  claim every at: Int {
    result.covers(at)
      == (desk.setup.start <= at < desk.judged_until
        and every number in 0..desk.setup.required.size { desk.counters[number].heard.covers(at) })
  }

  var live = Spans.new()
  if desk.setup.start < desk.judged_until {
    live.add(Span { from: desk.setup.start, to: desk.judged_until })
  }

  for number in 0..desk.setup.required.size {
    live = live.intersection(desk.counters[number].heard)
  }

  live
}

// Returns the judged time when a required counter was silent.
pub fn silent_time(desk: Desk) -> Spans {
  claim every at: Int {
    result.covers(at)
      == (desk.setup.start <= at < desk.judged_until and any number in 0..desk.setup.required.size {
        not desk.counters[number].heard.covers(at)
      })
  }

  live_time(desk).gaps(desk.setup.start, desk.judged_until)
}

// How many times something happened, in how many nanoseconds of live time.
pub data Tally { count: Size, nanos: Int }

// Returns a counter's hits in live time, and how much of that time it was heard.
pub fn hit_tally(desk: Desk, number: Size) -> Tally {
  require number < desk.counters.size
  claim result.count == all_time()
    .count(at => is_measured(desk, number, at) and merging.has_fired(desk.received, number, at))
  claim result.nanos == all_time().count(at => is_measured(desk, number, at))

  measured = live_time(desk).intersection(desk.counters[number].heard)
  proof {
    merging.counts_are_exact(desk, number)
    count_same(
      all_time(),
      at => desk.is_live_hit(number, at),
      at => is_measured(desk, number, at) and merging.has_fired(desk.received, number, at),
    )
  }

  Tally { count: desk.ledger.live_hits[number], nanos: measured.length() }
}

spec fn is_measured(desk: Desk, number: Size, at: Int) -> Bool {
  at < desk.judged_until
    and is_live(desk.counters, desk.setup, at)
    and number < desk.counters.size
    and desk.counters[number].heard.covers(at)
}

pub fn coincidence_tally(desk: Desk) -> Tally {
  claim result.count == desk.coincidences().size
  claim result.nanos == all_time().count(
    at => desk.setup.start <= at < desk.judged_until and is_live(desk.counters, desk.setup, at)
  )

  Tally { count: desk.coincidences().size, nanos: live_time(desk).length() }
}

// Returns none if there was no time to measure over.
pub fn Tally.per_second(self) -> F64? {
  if @nanos == 0 { none } else { F64(@count) / in_seconds(@nanos) }
}

// Returns a counter's hits per second, over the live time when it was heard, if there was any.
pub fn hit_rate(desk: Desk, number: Size) -> F64? { hit_tally(desk, number).per_second() }
