// Live time, silent time, and the rates that are measured over the live time alone.
import ./instants { all_time, second }
import ./merging { Desk, is_live }
import ./spans { Span, Spans }

// Above this many hits in an average window, so many hits compete for partners that there's only an
// upper limit on chance matches.
const crowded_hits_per_window = 0.05

// Returns the judged time when every required counter was heard.
pub fn live_time(desk: Desk) -> Spans {
  claim every at: Int {
    result.covers(at)
      == (desk.setup.start <= at < desk.judged_until
        and every number in 0..desk.setup.required.size { desk.counters[number].heard.covers(at) })
  }

  var live = Spans.new()
  if desk.setup.start < desk.judged_until {
    live.add(Span { from: desk.setup.start, to: desk.judged_until })
  }

  for number in 0..desk.setup.required.size {
    live = live.intersection(desk.counters[number].heard)
  }

  live
}

// Returns the judged time when a required counter was silent.
pub fn silent_time(desk: Desk) -> Spans {
  claim every at: Int {
    result.covers(at)
      == (desk.setup.start <= at < desk.judged_until and any number in 0..desk.setup.required.size {
        not desk.counters[number].heard.covers(at)
      })
  }

  live_time(desk).gaps(desk.setup.start, desk.judged_until)
}

// How many times something happened, in how many nanoseconds of live time.
pub data Tally { count: Size, nanos: Int }

// Returns a counter's hits in live time, and how much of that time it was heard.
pub fn hit_tally(desk: Desk, number: Size) -> Tally {
  require number < desk.counters.size
  claim result.count == all_time()
    .count(at => is_measured(desk, number, at) and merging.has_fired(desk.received, number, at))
  claim result.nanos == all_time().count(at => is_measured(desk, number, at))

  counter = desk.counters[number]
  measured = live_time(desk).intersection(counter.heard)
  proof {
    merging.counts_are_exact(desk, number)
    count_same(
      all_time(),
      at => desk.is_live_hit(number, at),
      at => is_measured(desk, number, at) and merging.has_fired(desk.received, number, at),
    )
  }

  Tally { count: counter.live_hits, nanos: measured.length() }
}

spec fn is_measured(desk: Desk, number: Size, at: Int) -> Bool {
  at < desk.judged_until
    and is_live(desk.counters, desk.setup, at)
    and number < desk.counters.size
    and desk.counters[number].heard.covers(at)
}

pub fn coincidence_tally(desk: Desk) -> Tally {
  claim result.count == desk.coincidences().size
  claim result.nanos == all_time().count(
    at => desk.setup.start <= at < desk.judged_until and is_live(desk.counters, desk.setup, at)
  )

  Tally { count: desk.coincidences().size, nanos: live_time(desk).length() }
}

// Returns none if there was no time to measure over.
pub fn Tally.per_second(self) -> F64? {
  if @nanos == 0 { none } else { F64(@count) / in_seconds(@nanos) }
}

// Returns a counter's hits per second, over the live time when it was heard, if there was any.
pub fn hit_rate(desk: Desk, number: Size) -> F64? { hit_tally(desk, number).per_second() }

pub data Chance { matches: F64, is_overestimate: Bool }

// Returns how many coincidences to expect if the required counters fired at random, each at its
// steady rate.
pub fn chance(desk: Desk) -> Chance? {
  var per_window = List<F64>()
  for number in 0..desk.setup.required.size {
    per_window.push((try hit_rate(desk, number)) * in_seconds(desk.setup.window))
  }

  is_crowded = per_window.any(hits => hits > crowded_hits_per_window)
  each_window = if is_crowded { most_matches(per_window) } else { likely_matches(per_window) }
  windows = F64(live_time(desk).length()) / F64(desk.setup.window)
  Chance { matches: each_window * windows, is_overestimate: is_crowded }
}

// Any counter can open a window, and each of the others then has to fire within it. That's too many
// matches, since it lets two windows that overlap share a hit.
fn most_matches(per_window: [F64]) -> F64 {
  var matches = 0.0
  for opener, openings in per_window {
    var joined = openings
    for other, hits in per_window {
      if other != opener { joined *= -(-hits).expm1() }
    }

    matches += joined
  }

  matches
}

// The textbook's figure for n counters is n times the product of their hits per window. It counts
// every way to pick a hit from each, but a burst with one hit to spare is still only one match. The
// divisor takes those out, and is exact for two counters at the same rate.
fn likely_matches(per_window: [F64]) -> F64 {
  n = F64(per_window.size)
  var textbook = n, total = 0.0
  for hits in per_window {
    textbook *= hits
    total += hits
  }

  textbook / (1.0 + total * (n * n + n + 2.0) / (2.0 * n * n))
}

fn in_seconds(nanos: Int) -> F64 { F64(nanos) / F64(second) }
