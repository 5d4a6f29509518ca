// Times, as whole nanoseconds. A Moment only has microseconds, and a fast counter needs better.

pub const second = 1_000_000_000
pub const minute = 60 * second

// Nanoseconds since the start of 1970. The limit, in the year 2255, is about all that an Int holds.
pub type Instant = Int where 0 <= it <= 9_000_000_000 * second

// How coarse some times are, in nanoseconds: a power of ten, up to a second.
pub type Step = Int
  where it is 1 | 10 | 100 | 1000 | 10_000 | 100_000 | 1_000_000 | 10_000_000 | 100_000_000
    | 1_000_000_000

// Returns the largest step, up to `step`, that divides the time.
pub fn refine(step: Step, at: Instant) -> Step {
  claim result <= step and at % result == 0
  claim result == step or at % (10 * result) != 0
  claim every other: Int {
    if other % step == 0 { other % result == 0 }
  }

  var finer = step
  while at % finer != 0 { finer /= 10 }
  finer
}

// Returns every nanosecond, for claims that count them.
pub spec fn all_time() -> [Int] { range_list(0, Int.max_value()) }

// Reads seconds since 1970 with up to nine decimal places, as `date +%s.%N` prints them.
pub fn parse(text: [u8]) -> Instant? {
  (whole, fraction) = text.cut('.')
  seconds = try whole.parse_digits(10)
  nanos = try parse_fraction(fraction else "0".bytes)
  Instant.of(try (try seconds.checked_mul(second)).checked_add(nanos))
}

fn parse_fraction(digits: [u8]) -> Int? {
  if digits.size > 9 { return none }
  (try digits.parse_digits(10)) * 10.pow(9 - digits.size)
}

pub fn format(at: Instant) -> Text { "{at / second}.{(at % second).zero_pad(9)}" }

pub fn in_seconds(nanos: Int) -> F64 { F64(nanos) / F64(second) }

pub fn from_moment(moment: Moment) -> Instant? { Instant.of(try moment.micros().checked_mul(1000)) }

// A corrected time may be before 1970, so this takes any Int.
pub fn to_moment(at: Int) -> Moment { Moment.epoch() + at.floor_div(1000) * 1us }

// Panics if the system's clock is before 1970 or after 2255.
pub fn now() -> Instant {
  from_moment(Clock.now()) else panic("the system's clock is not set")
}
