// How times and coincidences are shown to people.
import zone { Zone }
import ./instants { Instant, second }
import ./matching { Coincidence }
import ./setups { Setup }

pub fn time(at: Int, local: Zone) -> Text { local.format("%F %T", instants.to_moment(at)) }

pub fn zoned_time(at: Instant, local: Zone) -> Text {
  local.format("%F %T %Z", instants.to_moment(at))
}

pub fn exact_time(at: Instant, local: Zone) -> Text {
  local.format("%F %T.%f", instants.to_moment(at))
}

// Shows nanoseconds in a unit that suits them, rounded down, as in 312 µs or 2 h 5 min.
pub fn length(nanos: Int) -> Text {
  require nanos >= 0

  seconds = nanos / second
  if seconds >= 3600 { return "{seconds / 3600} h {seconds / 60 % 60} min" }
  if seconds >= 60 { return "{seconds / 60} min {seconds % 60} s" }
  if nanos >= second { return "{in_units(nanos, second)} s" }
  if nanos >= 1_000_000 { return "{in_units(nanos, 1_000_000)} ms" }
  if nanos >= 1000 { return "{in_units(nanos, 1000)} µs" }
  if nanos == 0 { "0" } else { "{nanos} ns" }
}

pub fn duration(time: Duration) -> Text {
  if time.micros().checked_mul(1000) is some(nanos) { length(nanos) } else { "centuries" }
}

fn in_units(nanos: Int, unit: Int) -> Text {
  tenths = nanos * 10 / unit
  if tenths % 10 == 0 or tenths >= 1000 { "{tenths / 10}" } else { "{tenths / 10}.{tenths % 10}" }
}

pub fn counters_in(found: Coincidence, setup: Setup) -> Text {
  var fired = List<Text>()
  for number, name in setup.names() {
    if found.hits[number] is not none { fired.push(name) }
  }

  fired.join("+")
}

expect length(0) == "0" and length(999) == "999 ns" and length(312_900) == "312 µs"
expect length(1_000_000) == "1 ms" and length(59_990_000_000) == "59.9 s"
expect length(61 * second) == "1 min 1 s" and length(7500 * second) == "2 h 5 min"
