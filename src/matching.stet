// Finds the coincidences among hits, once it's known that no earlier hit can still arrive.
//
// The earliest hit that's left opens a window, and each counter puts in its first hit in that
// window. If all the required counters have one, those hits are a coincidence, and are used up.
// Otherwise the opening hit is dropped. rule.stet states the same without the queues.
import ./instants { Instant }
import ./rule { Rule }

// The time of each counter's hit, by the counter's number. It's none if the counter didn't fire.
pub data Coincidence { hits: List<Instant?> }

pub spec fn Coincidence.has(self, counter: Int, at: Int) -> Bool {
  0 <= counter < @hits.size and @hits[counter] == at
}

// Returns the time of the first hit, for claims.
pub spec fn Coincidence.opening(self) -> Instant {
  opaque

  claim every hit in @hits {
    if hit is some(at) { result <= at and @hits.has(result) }
  }

  @hits.filter_map(hit => hit).min() else 0
}

// Returns the time of the first hit.
pub fn Coincidence.at(self) -> Instant {
  claim result == @opening()

  @hits.filter_map(hit => hit).min() else panic("a coincidence has hits")
}

// Returns the nanoseconds from the first hit to the last.
pub fn Coincidence.spread(self) -> Int {
  (@hits.filter_map(hit => hit).max() else panic("a coincidence has hits")) - @at()
}

pub fn Coincidence.counter_count(self) -> Int { @hits.count(hit => hit is not none) }

spec fn is_genuine(hits: [Instant?], required: Int, window: Int) -> Bool {
  (every counter in 0..required { counter < hits.size and hits[counter] is not none })
    and every a in hits, b in hits {
      if a is some(x) and b is some(y) { x - y <= window }
    }
}

// Whether each counter's hit in `a` is earlier than its hit in `b`, so that they share none.
spec fn comes_before(a: [Instant?], b: [Instant?]) -> Bool {
  every counter in 0..min(a.size, b.size) {
    if a[counter] is some(x) and b[counter] is some(y) { x < y }
  }
}

// One counter's hits. `last_used` is the latest that has left the queue.
type Lane { waiting: Deque<Instant> = Deque(), last_used: Int = -1 }
  claim every i in 0..@waiting.size { @last_used < @waiting[i] }
  claim every i in 0..@waiting.size, j in 0..i { @waiting[j] < @waiting[i] }

spec fn Lane.holds(self, at: Int) -> Bool {
  any i in 0..@waiting.size { @waiting[i] == at }
}

// Whether it has used nothing since it was `before`, apart from hits that it held then.
spec fn Lane.follows(self, before: Lane) -> Bool {
  @last_used == before.last_used or (@last_used > before.last_used and before.holds(@last_used))
}

fn Lane.push(edit self, at: Instant) {
  proved require at > (@waiting.last() else @last_used)
  claim every other: Int { @holds(other) == ((old self).holds(other) or other == at) }
  claim @last_used == old @last_used

  @waiting.push_back(at)
}

fn Lane.use_first(edit self) {
  require not @waiting.is_empty()
  claim @last_used == (old @waiting)[0] and @last_used > old @last_used
  claim every at: Int { @holds(at) == ((old self).holds(at) and at != @last_used) }

  spec before = @waiting
  @last_used = @waiting[0]
  @waiting.pop_front()
  prove every i in 0..@waiting.size { @waiting[i] == before[i + 1] }
}

// Returns the first hit, if it's at most `window` after `opening`.
fn Lane.first_within(self, opening: Instant, window: Int) -> Instant? {
  proved require every at: Int {
    if @holds(at) { at >= opening }
  }

  claim if result is some(first) { @holds(first) and opening <= first <= opening + window }
  claim every at in opening..=opening + window {
    if @holds(at) { result is some(first) and first <= at }
  }

  at = try @waiting.first()
  prove @holds(at)
  if 0 <= at - opening <= window { at } else { none }
}

// Counters are numbered from 0, and the first `required` of them are the required ones.
pub type Matcher {
  pub readonly required: Size,
  pub readonly window: Int,
  pub readonly found: List<Coincidence> = [],
  lanes: List<Lane>,
  // Every hit that has been added, as a counter's number and a time.
  pub readonly added: ProofOnly<SpecSet<(Int, Int)>> = proof_only(SpecSet<(Int, Int)>()),
  // Each window that ends before this has been decided on.
  pub readonly horizon: ProofOnly<Int> = proof_only(0),
} where required <= lanes.size, window >= 0
  // No hit is in two coincidences.
  claim every i in 0..@found.size, j in 0..i { comes_before(@found[j].hits, @found[i].hits) }
  // Each has a hit on every required counter, and no two of its hits are more than the window
  // apart.
  claim every each in @found { is_genuine(each.hits, @required, @window) }
  claim every each in @found { is_used_up(each.hits, @lanes) }
  claim is_in_order(@found) and every each in @found { each.opening() < @horizon - @window }
  // What's found is just what the rule gives, for each window that ends before the horizon.
  claim times_of(@found)
    == Rule { counters: @lanes.size, required: @required, window: @window }.matches(
      @added,
      @horizon - @window,
    )
  claim holds_the_rest(@lanes, @added, times_of(@found), @horizon - @window)
  claim every counter in 0..@lanes.size {
    @lanes[counter].last_used == -1 or @added.has((counter, @lanes[counter].last_used))
  }

pub spec fn Matcher.rule(self) -> Rule {
  Rule { counters: @lanes.size, required: @required, window: @window }
}

pub spec fn is_in_order(found: [Coincidence]) -> Bool {
  every i in 0..found.size, j in 0..i { found[j].opening() < found[i].opening() }
}

pub spec fn times_of(found: [Coincidence]) -> [[Int?]] { found.map(each => each.hits) }

// Whether the lanes hold just the unused hits from `from` on.
spec fn holds_the_rest(
  lanes: [Lane],
  added: SpecSet<(Int, Int)>,
  matches: [[Int?]],
  from: Int,
) -> Bool {
  every counter in 0..lanes.size, at: Int {
    lanes[counter].holds(at) == (at >= from and rule.is_unused(added, matches, counter, at))
  }
}

spec fn is_used_up(hits: [Instant?], lanes: [Lane]) -> Bool {
  hits.size == lanes.size and every counter in 0..lanes.size {
    if hits[counter] is some(at) { at <= lanes[counter].last_used }
  }
}

pub fn Matcher.new(required: Size, optional: Size, window: Int) -> Matcher {
  require window >= 0
  claim result.rule() == Rule { counters: required + optional, required, window }
  claim result.horizon == 0 and every counter: Int, at: Int { not result.added.has((counter, at)) }

  Matcher { required, window, lanes: List.filled(required + optional, Lane {}) }
}

// A counter's hits have to be added in order, each once, and before their time is judged.
pub fn Matcher.add(edit self, counter: Size, at: Instant) {
  proved require counter < @rule().counters and at >= @horizon
  proved require every other: Int {
    if @added.has((counter, other)) { other < at }
  }

  claim identical(@added, (old @added).with_key((counter, at)))
  claim @found == old @found and @horizon == old @horizon and @rule() == (old self).rule()

  spec before = @added
  proof rule.later_hits_are_ignored(
    @rule(),
    before,
    before.with_key((counter, at)),
    @horizon - @window,
  )
  prove if @lanes[counter].waiting.last() is some(last) { @lanes[counter].holds(last) }
  @lanes[counter].push(at)
  @added = proof_only(before.with_key((counter, at)))
}

// Decides on each hit whose whole window is before `horizon`. All the hits before `horizon` have
// to have been added.
pub fn Matcher.judge_before(edit self, horizon: Instant) {
  // What has been found stays as it is.
  claim @found.starts_with(old @found)
  claim @horizon == max(old @horizon, horizon)
  claim identical(@added, old @added) and @rule() == (old self).rule()

  while earliest_hit(@lanes) is some(opening) and horizon - opening > @window {
    @skip_to(proof_only(opening + @window))
    @judge_window(opening)
  }

  @skip_to(proof_only(max(@horizon, horizon)))
}

// Moves the horizon on, over time in which no window opens.
fn Matcher.skip_to(edit self, horizon: ProofOnly<Int>) {
  proved require horizon >= @horizon
  proved require every lane in @lanes, at: Int {
    if lane.holds(at) { at >= horizon - @window }
  }

  claim identical(self, Matcher { ..old self, horizon })

  proof rule.nothing_opens(@rule(), @added, @horizon - @window, horizon - @window)
  @horizon = horizon
}

// Decides on the window that the earliest hit opens.
fn Matcher.judge_window(edit self, opening: Instant) {
  proved require @horizon == opening + @window and @horizon < Int.max_value()
  proved require any lane in @lanes { lane.holds(opening) }
  claim @found.starts_with(old @found)
  claim @horizon == old @horizon + 1
  claim identical(@added, old @added) and @rule() == (old self).rule()

  hits = @lanes.map(lane => lane.first_within(opening, @window))
  prove every counter in 0..@lanes.size {
    hits[counter]
      == rule.first_unused(@added, times_of(@found), counter, opening, opening + @window)
  }

  prove hits == @rule().first_hits(@added, times_of(@found), opening)
  if hits[..@required].all(hit => hit is not none) {
    prove @rule().is_match(hits, opening)
    prove Coincidence { hits }.opening() == opening
    use_up(edit @lanes, hits)
    @found.push(Coincidence { hits })
  } else {
    prove not @rule().is_match(hits, opening)
    drop_hits_at(edit @lanes, opening)
  }

  @horizon = proof_only(@horizon + 1)
}

fn earliest_hit(lanes: [Lane]) -> Instant? {
  claim if result is some(first) {
    any lane in lanes { lane.holds(first) }
  }

  claim every lane in lanes, at: Int {
    if lane.holds(at) { result is some(first) and first <= at }
  }

  var earliest: Instant? = none
  for lane in lanes {
    if lane.waiting.first() is some(at) { earliest = min(at, earliest else at) }
  }

  earliest
}

fn drop_hits_at(edit lanes: [Lane], opening: Instant) {
  proved require every lane in lanes, at: Int {
    if lane.holds(at) { at >= opening }
  }

  claim every i in 0..lanes.size, at: Int {
    lanes[i].holds(at) == ((old lanes)[i].holds(at) and at != opening)
  }

  claim every i in 0..lanes.size { lanes[i].follows((old lanes)[i]) }

  for counter in 0..lanes.size {
    invariant every i in counter..lanes.size { identical(lanes[i], (old lanes)[i]) }

    prove if lanes[counter].waiting.first() is some(first) { lanes[counter].holds(first) }
    if lanes[counter].waiting.first() == opening { lanes[counter].use_first() }
  }
}

fn use_up(edit lanes: [Lane], hits: [Instant?]) {
  proved require hits.size == lanes.size
  proved require every i in 0..hits.size { hits[i] is none or hits[i] == lanes[i].waiting.first() }
  claim is_used_up(hits, lanes)
  claim every i in 0..lanes.size, at: Int {
    lanes[i].holds(at) == ((old lanes)[i].holds(at) and hits[i] != at)
  }

  claim every i in 0..lanes.size { lanes[i].follows((old lanes)[i]) }

  for counter, hit in hits {
    if hit is not none { lanes[counter].use_first() }
  }
}
