// Says when the allowed delay has run out for a moment.
//
// The delay only runs while the desk is listening. If the desk has just started, or was stopped or
// stuck on a slow disk, reports may be waiting for it, and that isn't the counters' fault.
import ./instants { Instant }

// The desk looks for reports at least this often, so a much longer round means that it was held up.
pub const round_time = 100ms
const longest_counted_round = round_time * 2

// Each deadline may cost a write to the disk, so they come no more often than this.
const reading_interval = 1s

// What the clock said, when the desk had listened for this long.
type Reading { listened: Duration, clock: Instant }

pub type Patience {
  pub readonly delay: Duration,
  listened: Duration = 0s,
  readings: Deque<Reading> = Deque(),
}

pub fn Patience.new(delay: Duration) -> Patience {
  claim result.delay == delay

  Patience { delay }
}

// Counts a round that took `elapsed` and ended at `now`. If the delay has run out for more time,
// this returns the new deadline, and nothing before that should be waited for.
pub fn Patience.count_round(edit self, elapsed: Duration, now: Instant) -> Instant? {
  // Whatever the clock has said before, no moment is given up on until it's a full delay old.
  claim if result is some(deadline) { now - deadline >= @delay.micros() * 1000 }
  claim @delay == old @delay

  @listened += min(elapsed, longest_counted_round)
  if @readings.last() is some(last) and @listened - last.listened < reading_interval { return none }
  @readings.push_back(Reading { listened: @listened, clock: now })

  var expired: Instant? = none
  while @readings.first() is some(first) and @listened - first.listened >= @delay {
    expired = first.clock
    @readings.pop_front()
  }

  // The reading may be too new if the clock has been put back since.
  Instant.of(min(try expired, now - try @delay.micros().checked_mul(1000)))
}
