// Finds the coincidences among hits, once it's known that no earlier hit can still arrive.
//
// The earliest hit that's left opens a window, and each counter puts in its first hit in that
// window. If all the required counters have one, those hits are a coincidence, and are used up.
// Otherwise the opening hit is dropped.
import ./instants { Instant }

// The time of each counter's hit, by the counter's number. It's none if the counter didn't fire.
pub data Coincidence { hits: List<Instant?> }

// Returns the time of the first hit.
pub fn Coincidence.at(self) -> Instant {
  @hits.filter_map(hit => hit).min() else panic("a coincidence has hits")
}

// Returns the nanoseconds from the first hit to the last.
pub fn Coincidence.spread(self) -> Int {
  (@hits.filter_map(hit => hit).max() else panic("a coincidence has hits")) - @at()
}

pub fn Coincidence.counter_count(self) -> Int { @hits.count(hit => hit is not none) }

spec fn is_genuine(hits: [Instant?], required: Int, window: Int) -> Bool {
  (every counter in 0..required { counter < hits.size and hits[counter] is not none })
    and every a in hits, b in hits {
      if a is some(x) and b is some(y) { x - y <= window }
    }
}

// Whether each counter's hit in `a` is earlier than its hit in `b`, so that they share none.
spec fn comes_before(a: [Instant?], b: [Instant?]) -> Bool {
  every counter in 0..min(a.size, b.size) {
    if a[counter] is some(x) and b[counter] is some(y) { x < y }
  }
}

// One counter's hits. `last_used` is the latest that has left the queue.
type Lane { waiting: Deque<Instant> = Deque(), last_used: Int = -1 }
  claim every i in 0..@waiting.size { @last_used < @waiting[i] }
  claim every i in 0..@waiting.size, j in 0..i { @waiting[j] < @waiting[i] }

fn Lane.push(edit self, at: Instant) {
  require at > (@waiting.last() else @last_used)

  @waiting.push_back(at)
}

fn Lane.use_first(edit self) {
  require not @waiting.is_empty()
  claim @last_used == (old @waiting)[0] and @last_used > old @last_used

  spec before = @waiting
  @last_used = @waiting[0]
  @waiting.pop_front()
  prove every i in 0..@waiting.size { @waiting[i] == before[i + 1] }
}

// Returns the first hit, if it's at most `window` after `opening`.
fn Lane.first_within(self, opening: Instant, window: Int) -> Instant? {
  at = try @waiting.first()
  if 0 <= at - opening <= window { at } else { none }
}

// Counters are numbered from 0, and the first `required` of them are the required ones.
pub type Matcher {
  pub readonly required: Size,
  pub readonly window: Int,
  pub readonly found: List<Coincidence> = [],
  lanes: List<Lane>,
} where required <= lanes.size, window >= 0
  // No hit is in two coincidences.
  claim every i in 0..@found.size, j in 0..i { comes_before(@found[j].hits, @found[i].hits) }
  // Each has a hit on every required counter, and no two of its hits are more than the window
  // apart.
  claim every each in @found { is_genuine(each.hits, @required, @window) }
  claim every each in @found { is_used_up(each.hits, @lanes) }

spec fn is_used_up(hits: [Instant?], lanes: [Lane]) -> Bool {
  hits.size == lanes.size and every counter in 0..lanes.size {
    if hits[counter] is some(at) { at <= lanes[counter].last_used }
  }
}

pub fn Matcher.new(required: Size, optional: Size, window: Int) -> Matcher {
  require window >= 0

  Matcher { required, window, lanes: List.filled(required + optional, Lane {}) }
}

// A counter's hits have to be added in order, each once.
pub fn Matcher.add(edit self, counter: Size, at: Instant) {
  claim @found == old @found

  @lanes[counter].push(at)
}

// Decides on each hit whose whole window is before `horizon`. All the hits before `horizon` have
// to have been added.
pub fn Matcher.judge_before(edit self, horizon: Instant) {
  // What has been found stays as it is.
  claim @found.starts_with(old @found)

  while @earliest_hit() is some((counter, opening)) and horizon - opening > @window {
    hits = @lanes.map(lane => lane.first_within(opening, @window))
    if hits[..@required].all(hit => hit is not none) {
      use_up(edit @lanes, hits)
      @found.push(Coincidence { hits })
    } else {
      @lanes[counter].use_first()
    }
  }
}

fn Matcher.earliest_hit(self) -> (Size, Instant)? {
  counter = try @lanes.find_min_by(lane => lane.waiting.first() else Int.max_value())
  (counter, try @lanes[counter].waiting.first())
}

fn use_up(edit lanes: [Lane], hits: [Instant?]) {
  proved require hits.size == lanes.size
  proved require every i in 0..hits.size { hits[i] is none or hits[i] == lanes[i].waiting.first() }
  claim is_used_up(hits, lanes)
  claim every i in 0..lanes.size { lanes[i].last_used >= (old lanes)[i].last_used }

  for counter, hit in hits {
    if hit is not none { lanes[counter].use_first() }
  }
}
