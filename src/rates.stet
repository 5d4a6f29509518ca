// Live time, silent time, and the rates that are measured over the live time alone.
import ./instants { Step, all_time, minute, second }
import ./merging { Desk, is_in_minute, is_live }
import ./setups { Window }
import ./spans { Span, Spans }
import ./time_steps

// Above this many hits in an average window, so many hits compete for partners that there's only an
// upper limit on chance matches.
const crowded_hits_per_window = 0.05

// Returns the judged time when every required counter was heard.
pub fn live_time(desk: Desk) -> Spans {
  claim every at: Int {
    result.covers(at)
      == (desk.setup.start <= at < desk.judged_until
        and every number in 0..desk.setup.required.size { desk.counters[number].heard.covers(at) })
  }

  var live = Spans.new()
  if desk.setup.start < desk.judged_until {
    live.add(Span { from: desk.setup.start, to: desk.judged_until })
  }

  for number in 0..desk.setup.required.size {
    live = live.intersection(desk.counters[number].heard)
  }

  live
}

// Returns the judged time when a required counter was silent.
pub fn silent_time(desk: Desk) -> Spans {
  claim every at: Int {
    result.covers(at)
      == (desk.setup.start <= at < desk.judged_until and any number in 0..desk.setup.required.size {
        not desk.counters[number].heard.covers(at)
      })
  }

  live_time(desk).gaps(desk.setup.start, desk.judged_until)
}

// How many times something happened, in how many nanoseconds of live time.
pub data Tally { count: Size, nanos: Int }

// Returns a counter's hits in live time, and how much of that time it was heard.
pub fn hit_tally(desk: Desk, number: Size) -> Tally {
  require number < desk.counters.size
  claim result.count == all_time()
    .count(at => is_measured(desk, number, at) and merging.has_fired(desk.received, number, at))
  claim result.nanos == all_time().count(at => is_measured(desk, number, at))

  counter = desk.counters[number]
  measured = live_time(desk).intersection(counter.heard)
  proof {
    merging.counts_are_exact(desk, number)
    count_same(
      all_time(),
      at => desk.is_live_hit(number, at),
      at => is_measured(desk, number, at) and merging.has_fired(desk.received, number, at),
    )
  }

  Tally { count: counter.live_hits, nanos: measured.length() }
}

spec fn is_measured(desk: Desk, number: Size, at: Int) -> Bool {
  at < desk.judged_until
    and is_live(desk.counters, desk.setup, at)
    and number < desk.counters.size
    and desk.counters[number].heard.covers(at)
}

pub fn coincidence_tally(desk: Desk) -> Tally {
  claim result.count == desk.coincidences().size
  claim result.nanos == all_time().count(
    at => desk.setup.start <= at < desk.judged_until and is_live(desk.counters, desk.setup, at)
  )

  Tally { count: desk.coincidences().size, nanos: live_time(desk).length() }
}

// Returns none if there was no time to measure over.
pub fn Tally.per_second(self) -> F64? {
  if @nanos == 0 { none } else { F64(@count) / in_seconds(@nanos) }
}

// Returns a counter's hits per second, over the live time when it was heard, if there was any.
pub fn hit_rate(desk: Desk, number: Size) -> F64? { hit_tally(desk, number).per_second() }

// `is_by_minute` says that the rates changed too much for one figure, so it's a sum of minutes.
pub data Chance { matches: F64, is_overestimate: Bool, is_by_minute: Bool = false }

// Some live time, and the number of hits in it on each required counter.
data Sample { live: Spans, hits: List<Size> }

// Returns how many coincidences to expect if the required counters fired at random, each at a rate
// that's steady within each minute. Returns none if there's no live time.
pub fn chance(desk: Desk) -> Chance? {
  (run, window, step) = (run_sample(desk), desk.setup.window, time_steps.shown(desk))
  if run.live.parts.is_empty() { return none }
  whole = steady_chance(run, window, step)

  // A minute with no hits would add nothing.
  minutes = desk.hits_by_minute.keys()
    .map(index => steady_chance(minute_sample(desk, run.live, index), window, step))
  sum = minutes.sum(each => each.matches)
  if sum < max(1.1 * whole.matches, whole.matches + 1.0) { return whole }
  Chance {
    matches: sum,
    is_overestimate: minutes.any(each => each.is_overestimate),
    is_by_minute: true,
  }
}

fn run_sample(desk: Desk) -> Sample {
  hits = desk.counters[..desk.setup.required.size].map(counter => counter.live_hits)
  Sample { live: live_time(desk), hits }
}

// `live` is the whole run's live time.
fn minute_sample(desk: Desk, live: Spans, index: Int) -> Sample {
  proved require every at: Int {
    live.covers(at)
      == (desk.setup.start <= at < desk.judged_until and is_live(desk.counters, desk.setup, at))
  }

  claim every at: Int {
    result.live.covers(at) == (live.covers(at) and is_in_minute(at, desk.setup.start, index))
  }

  claim result.hits.size == desk.setup.required.size
  claim every number in 0..desk.setup.required.size {
    result.hits[number] == all_time()
      .count(at => desk.is_live_hit(number, at) and is_in_minute(at, desk.setup.start, index))
  } by {
    merging.minutes_are_exact(desk, number, index)
  }

  from = desk.setup.start + index * minute
  span = Span { from, to: min(from + minute, desk.judged_until) }
  Sample { live: live.within(span), hits: desk.hits_by_minute[index] }
}

// Returns the figure for a sample in which each counter fired at one steady rate.
fn steady_chance(sample: Sample, window: Window, step: Step?) -> Chance {
  nanos = sample.live.length()
  per_window = sample.hits.map(count => {
    F64(count) / in_seconds(nanos) * in_seconds(window + (step else 0))
  })

  is_crowded = per_window.any(hits => hits > crowded_hits_per_window)
  matches = if step is some(tick) {
    matches_on_ticks(sample, window, tick, is_crowded)
  } else {
    each_window = if is_crowded {
      most_matches(per_window, per_window.map(hits => -(-hits).expm1()))
    } else {
      likely_matches(per_window)
    }

    each_window * (F64(nanos) / F64(window))
  }

  Chance { matches, is_overestimate: is_crowded }
}

// With a time step, hits only fall on its multiples, the ticks, and a counter has at most one at
// each. A window holds the tick that opens it and `reach` more.
fn matches_on_ticks(sample: Sample, window: Window, step: Step, is_crowded: Bool) -> F64 {
  ticks = F64(sample.live.tick_count(step))
  reach = window / step
  per_tick = sample.hits.map(count => F64(count) / ticks)
  each_tick = if is_crowded {
    most_matches(per_tick, per_tick.map(odds => fires_within(reach + 1, odds)))
  } else {
    likely_matches_at_tick(per_tick, reach)
  }

  each_tick * ticks
}

// Returns the odds that a counter fires in that many ticks, from its odds at each.
fn fires_within(ticks: Int, odds: F64) -> F64 {
  var fired = 0.0
  for _ in 0..ticks { fired += (1.0 - fired) * odds }
  fired
}

// Any counter can open a window, and each of the others then has to fire within it. That's too many
// matches, since it lets two windows that overlap share a hit.
fn most_matches(openings: [F64], odds_of_joining: [F64]) -> F64 {
  var matches = 0.0
  for opener, opened in openings {
    var joined = opened
    for other, odds in odds_of_joining {
      if other != opener { joined *= odds }
    }

    matches += joined
  }

  matches
}

// A match opens at a tick if every counter fires in its window, but not every one does in the rest
// of that window. That counts a burst twice if one counter fires at both its ends, more than a
// window apart, and the divisor takes most of those out.
fn likely_matches_at_tick(per_tick: [F64], reach: Int) -> F64 {
  var in_window = 1.0, in_rest = 1.0, total = 0.0
  for odds in per_tick {
    in_window *= fires_within(reach + 1, odds)
    in_rest *= fires_within(reach, odds)
    total += odds * F64(reach)
  }

  n = F64(per_tick.size)
  (in_window - in_rest) / (1.0 + total / (n * n))
}

// The textbook's figure for n counters is n times the product of their hits per window. It counts
// every way to pick a hit from each, but a burst with one hit to spare is still only one match. The
// divisor takes those out, and is exact for two counters at the same rate.
fn likely_matches(per_window: [F64]) -> F64 {
  n = F64(per_window.size)
  var textbook = n, total = 0.0
  for hits in per_window {
    textbook *= hits
    total += hits
  }

  textbook / (1.0 + total * (n * n + n + 2.0) / (2.0 * n * n))
}

fn in_seconds(nanos: Int) -> F64 { F64(nanos) / F64(second) }
