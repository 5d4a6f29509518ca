// A made-up counter, for trying the desk without hardware. Counters with the same seed see the same
// cosmic rays, since those depend only on the seed and the time. Each has noise of its own.
import clock
import random
import ./instants { Instant, second }

// A counter fires up to this many nanoseconds after a ray.
const jitter = 100_000
const print_interval = 200ms
const stall_period = 1m

pub type PerSecond = F64 where 0.0 <= it <= 1_000_000.0, "has to be from 0 to 1,000,000"

pub data Counter { name: Text, seed: Int, rays: PerSecond, noise: PerSecond }

// Returns the hits from `from` up to `to`, in order.
pub fn Counter.hits(self, from: Instant, to: Instant) -> List<Instant> {
  var hits = List<Instant>()
  for whole_second in from / second..=to / second {
    for offset in @offsets_in(whole_second) {
      at = whole_second * second + offset
      if from <= at < to { hits.push(at) }
    }
  }

  hits.sorted()
}

fn Counter.offsets_in(self, whole_second: Int) -> List<Int> {
  var own_seed = u64.wrap(@seed)
  for byte in @name.bytes { own_seed = own_seed *% 257 +% u64(byte) }

  var sky = random.stream(@seed, whole_second), own = random.stream(own_seed, whole_second)
  var offsets = random_offsets(edit own, @noise)
  for ray in random_offsets(edit sky, @rays) {
    if ray < second - jitter { offsets.push(ray + own.below(jitter)) }
  }

  offsets
}

// Returns the nanoseconds into a second at which events come, if they come at random at this rate.
// A lower rate gets the first few of the same events, as a smaller counter sees some of the rays.
fn random_offsets(edit rng: random.Rng, rate: PerSecond) -> List<Int> {
  var offsets = List<Int>(), rate_used = 0.0
  loop {
    rate_used -= (1.0 - rng.float()).ln()
    if rate_used >= rate { return offsets }
    offsets.push(rng.below(second))
  }
}

// Prints each hit `lag` after it happens, for `length` of the counter's time. For the last `stall`
// of each minute it prints nothing, and then it catches up. Those only decide when a line is
// printed, and never which lines are, since `send` takes a long gap between two for silence.
pub fn run(counter: Counter, lag: Duration, stall: Duration, length: Duration?) {
  var done = instants.now(), covered = 0s
  began = instants.to_moment(done)
  Console.print("alive {instants.format(done)}")

  while covered != length {
    covered = min(covered + print_interval, length else forever)
    due = began + after_stall(covered + lag, stall)
    if clock.sleep_until(due, check_every: print_interval) is not :woke { return }

    to = instants.from_moment(began + covered) else panic("the system's clock is past 2255")
    for at in counter.hits(done, to) { Console.print(instants.format(at)) }
    Console.print("alive {instants.format(to)}")
    done = to
  }
}

// Puts off a time that's in a stall until that stall ends.
fn after_stall(elapsed: Duration, stall: Duration) -> Duration {
  period_end = elapsed.round_down(stall_period) + stall_period
  if elapsed >= period_end - stall { period_end } else { elapsed }
}
