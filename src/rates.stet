// Live time, silent time, and the rates that are measured over the live time alone.
import ./instants { second }
import ./merging { Desk }
import ./spans { Span, Spans }

// Above this many hits in an average window, hits compete for partners, and the formula for chance
// matches gives too many.
const crowded_hits_per_window = 0.05

// Returns the judged time when every required counter was heard.
pub fn live_time(desk: Desk) -> Spans {
  claim every at: Int {
    result.covers(at)
      == (desk.setup.start <= at < desk.judged_until
        and every number in 0..desk.setup.required.size { desk.counters[number].heard.covers(at) })
  }

  var live = Spans.new()
  if desk.setup.start < desk.judged_until {
    live.add(Span { from: desk.setup.start, to: desk.judged_until })
  }

  for number in 0..desk.setup.required.size {
    live = live.intersection(desk.counters[number].heard)
  }

  live
}

// Returns the judged time when a required counter was silent.
pub fn silent_time(desk: Desk) -> Spans {
  claim every at: Int {
    result.covers(at)
      == (desk.setup.start <= at < desk.judged_until and any number in 0..desk.setup.required.size {
        not desk.counters[number].heard.covers(at)
      })
  }

  live_time(desk).gaps(desk.setup.start, desk.judged_until)
}

// Returns a counter's hits per second, over the live time when it was heard, if there was any.
pub fn hit_rate(desk: Desk, number: Size) -> F64? {
  counter = desk.counters[number]
  per_second(counter.live_hits, live_time(desk).intersection(counter.heard))
}

pub fn per_second(count: Int, time: Spans) -> F64? {
  if time.parts.is_empty() { none } else { F64(count) / in_seconds(time.length()) }
}

pub data Chance { matches: F64, is_overestimate: Bool }

// Returns how many coincidences to expect if the required counters fired at random, each at its
// steady rate. Any of them can open the window, and each of the others then has to fire within it.
pub fn chance(desk: Desk) -> Chance? {
  var per_window = List<F64>()
  for number in 0..desk.setup.required.size {
    per_window.push((try hit_rate(desk, number)) * in_seconds(desk.setup.window))
  }

  var matches = 0.0
  for opener in 0..per_window.size {
    var joined = F64(desk.counters[opener].live_hits)
    for other, hits in per_window {
      if other != opener { joined *= -(-hits).expm1() }
    }

    matches += joined
  }

  Chance { matches, is_overestimate: per_window.any(hits => hits > crowded_hits_per_window) }
}

fn in_seconds(nanos: Int) -> F64 { F64(nanos) / F64(second) }
