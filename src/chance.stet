// How many coincidences chance alone would explain.
import ./instants { Step, all_time, in_seconds, minute }
import ./ledger { is_in_minute }
import ./merging { Desk, is_live }
import ./rates
import ./setups { Window }
import ./spans { Span, Spans }
import ./time_steps

// Above this many hits in an average window, so many hits compete for partners that there's only an
// upper limit on chance matches.
const crowded_hits_per_window = 0.05

// The rates count as unsteady once the minutes add up to this many times the figure for steady
// rates. A steady run's minutes differ a little by luck, and that shouldn't change its report.
const unsteady_ratio = 1.1

// They also have to add this many matches, since a tenth of a small figure is of no consequence.
const unsteady_extra_matches = 1.0

// `is_by_minute` says that the rates changed too much for one figure, so it's a sum of minutes.
pub data Chance { matches: F64, is_overestimate: Bool, is_by_minute: Bool = false }

// Some live time, and the number of hits in it on each required counter.
data Sample { live: Spans, hits: List<Size> }

// Returns how many coincidences to expect if the required counters fired at random, each at a rate
// that's steady within each minute. Returns none if there's no live time.
pub fn expected(desk: Desk) -> Chance? {
  (run, window, step) = (run_sample(desk), desk.setup.window, time_steps.shown(desk))
  if run.live.parts.is_empty() { return none }
  whole = steady_chance(run, window, step)

  // A minute with no hits would add nothing.
  minutes = desk.ledger.hits_by_minute.keys()
    .map(index => steady_chance(minute_sample(desk, run.live, index), window, step))
  sum = minutes.sum(each => each.matches)
  if not is_unsteady(sum, whole.matches) { return whole }
  Chance {
    matches: sum,
    is_overestimate: minutes.any(each => each.is_overestimate),
    is_by_minute: true,
  }
}

fn is_unsteady(sum_of_minutes: F64, steady: F64) -> Bool {
  sum_of_minutes >= max(unsteady_ratio * steady, steady + unsteady_extra_matches)
}

fn run_sample(desk: Desk) -> Sample {
  Sample { live: rates.live_time(desk), hits: desk.ledger.live_hits[..desk.setup.required.size] }
}

// `live` is the whole run's live time.
fn minute_sample(desk: Desk, live: Spans, index: Int) -> Sample {
  proved require every at: Int {
    live.covers(at)
      == (desk.setup.start <= at < desk.judged_until and is_live(desk.counters, desk.setup, at))
  }

  claim every at: Int {
    result.live.covers(at) == (live.covers(at) and is_in_minute(at, desk.setup.start, index))
  }

  claim result.hits.size == desk.setup.required.size
  claim every number in 0..desk.setup.required.size {
    result.hits[number] == all_time()
      .count(at => desk.is_live_hit(number, at) and is_in_minute(at, desk.setup.start, index))
  } by {
    merging.minutes_are_exact(desk, number, index)
  }

  from = desk.setup.start + index * minute
  span = Span { from, to: min(from + minute, desk.judged_until) }
  Sample { live: live.within(span), hits: desk.ledger.hits_by_minute[index] }
}

// Returns the figure for a sample in which each counter fired at one steady rate.
fn steady_chance(sample: Sample, window: Window, step: Step?) -> Chance {
  nanos = sample.live.length()
  per_window = sample.hits.map(count => {
    F64(count) / in_seconds(nanos) * in_seconds(window + (step else 0))
  })

  is_crowded = per_window.any(hits => hits > crowded_hits_per_window)
  matches = if step is some(tick) {
    matches_on_ticks(sample, window, tick, is_crowded)
  } else {
    matches_at_any_time(per_window, F64(nanos) / F64(window), is_crowded)
  }

  Chance { matches, is_overestimate: is_crowded }
}

// With no time step, a hit is as likely at one moment as at any other. `per_window` has each
// counter's average hits in a window, and `windows` is how many of those the live time holds.
fn matches_at_any_time(per_window: [F64], windows: F64, is_crowded: Bool) -> F64 {
  each_window = if is_crowded {
    most_matches(per_window, per_window.map(hits => -(-hits).expm1()))
  } else {
    likely_matches(per_window)
  }

  each_window * windows
}

// With a time step, hits only fall on its multiples, the ticks, and a counter has at most one at
// each. A window holds the tick that opens it and `reach` more.
fn matches_on_ticks(sample: Sample, window: Window, step: Step, is_crowded: Bool) -> F64 {
  ticks = F64(sample.live.tick_count(step))
  reach = window / step
  per_tick = sample.hits.map(count => F64(count) / ticks)
  each_tick = if is_crowded {
    most_matches(per_tick, per_tick.map(odds => fires_within(reach + 1, odds)))
  } else {
    likely_matches_at_tick(per_tick, reach)
  }

  each_tick * ticks
}

// Returns the odds that a counter fires in that many ticks, from its odds at each.
fn fires_within(ticks: Int, odds: F64) -> F64 {
  var fired = 0.0
  for _ in 0..ticks { fired += (1.0 - fired) * odds }
  fired
}

// Any counter can open a window, and each of the others then has to fire within it. That's too many
// matches, since it lets two windows that overlap share a hit.
fn most_matches(openings: [F64], odds_of_joining: [F64]) -> F64 {
  var matches = 0.0
  for opener, opened in openings {
    var joined = opened
    for other, odds in odds_of_joining {
      if other != opener { joined *= odds }
    }

    matches += joined
  }

  matches
}

// A match opens at a tick if every counter fires in its window, but not every one does in the rest
// of that window. That counts a burst twice if one counter fires at both its ends, more than a
// window apart, and the divisor takes most of those out.
fn likely_matches_at_tick(per_tick: [F64], reach: Int) -> F64 {
  var in_window = 1.0, in_rest = 1.0, total = 0.0
  for odds in per_tick {
    in_window *= fires_within(reach + 1, odds)
    in_rest *= fires_within(reach, odds)
    total += odds * F64(reach)
  }

  n = F64(per_tick.size)
  (in_window - in_rest) / (1.0 + total / (n * n))
}

// The textbook's figure for n counters is n times the product of their hits per window. It counts
// every way to pick a hit from each, but a burst with one hit to spare is still only one match. The
// divisor takes those out, and is exact for two counters at the same rate.
fn likely_matches(per_window: [F64]) -> F64 {
  n = F64(per_window.size)
  var textbook = n, total = 0.0
  for hits in per_window {
    textbook *= hits
    total += hits
  }

  textbook / (1.0 + total * (n * n + n + 2.0) / (2.0 * n * n))
}
