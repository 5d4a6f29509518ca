// The rule for coincidences, stated for all of a run's hits at once. Only proofs use it. It walks
// through time a nanosecond at a time, and only asks whether a counter fired then, so it knows
// nothing of the order in which hits arrive.

// Counters are numbered from 0, and the first `required` of them are the required ones.
pub spec data Rule { counters: Int, required: Int, window: Int }

// Returns the matches whose windows open before `end`, in order. Each of `hits` is a counter's
// number and a time. A match has the time of each counter's hit, if it has one.
pub spec fn Rule.matches(self, hits: SpecSet<(Int, Int)>, end: Int) -> [[Int?]] {
  decreases end

  if end <= 0 { return [] }
  opening = end - 1
  earlier = @matches(hits, opening)
  times = @first_hits(hits, earlier, opening)
  if @is_match(times, opening) { earlier + [times] } else { earlier }
}

// Returns each counter's first unused hit in the window that opens at `opening`.
pub spec fn Rule.first_hits(
  self,
  hits: SpecSet<(Int, Int)>,
  earlier: [[Int?]],
  opening: Int,
) -> [Int?] {
  range_list(0, @counters).map(counter => {
    first_unused(hits, earlier, counter, opening, opening + @window)
  })
}

// One of the hits has to open the window, and each required counter has to have one.
pub spec fn Rule.is_match(self, times: [Int?], opening: Int) -> Bool {
  (any time in times { time == opening })
    and every counter in 0..@required { counter < times.size and times[counter] is not none }
}

// Returns the counter's first unused hit from `from` up to and including `to`.
pub spec fn first_unused(
  hits: SpecSet<(Int, Int)>,
  matches: [[Int?]],
  counter: Int,
  from: Int,
  to: Int,
) -> Int? {
  decreases to - from
  claim if result is some(at) { from <= at <= to and is_unused(hits, matches, counter, at) }
  claim every at in from..=to {
    if is_unused(hits, matches, counter, at) { result is some(first) and first <= at }
  }

  if from > to { return none }
  if is_unused(hits, matches, counter, from) { return from }
  first_unused(hits, matches, counter, from + 1, to)
}

pub spec fn is_unused(hits: SpecSet<(Int, Int)>, matches: [[Int?]], counter: Int, at: Int) -> Bool {
  hits.has((counter, at)) and not is_used(matches, counter, at)
}

pub spec fn is_used(matches: [[Int?]], counter: Int, at: Int) -> Bool {
  any times in matches { 0 <= counter < times.size and times[counter] == at }
}

// Nothing is made up: each time in a match is one of that counter's hits.
pub proof fn matches_are_real(rule: Rule, hits: SpecSet<(Int, Int)>, end: Int) {
  claim every times in rule.matches(hits, end), counter in 0..times.size {
    if times[counter] is some(at) { hits.has((counter, at)) and at < end + rule.window }
  }
}

pub proof fn matches_have_hits(rule: Rule, hits: SpecSet<(Int, Int)>, end: Int) {
  claim every times in rule.matches(hits, end) {
    any time in times { time is not none }
  }
}

// Nothing is missed: a hit that's left over can't make a match with any that are left after it.
pub proof fn none_is_missed(rule: Rule, hits: SpecSet<(Int, Int)>, end: Int, opener: Int, at: Int) {
  require 0 <= opener < rule.counters, rule.required <= rule.counters, rule.window >= 0
  require 0 <= at < end, is_unused(hits, rule.matches(hits, end), opener, at)
  claim any counter in 0..rule.required {
    every other in at..=at + rule.window {
      not is_unused(hits, rule.matches(hits, end), counter, other)
    }
  }
}

// A match only depends on the hits up to the end of its window.
pub proof fn later_hits_are_ignored(
  rule: Rule,
  a: SpecSet<(Int, Int)>,
  b: SpecSet<(Int, Int)>,
  end: Int,
) {
  require every counter in 0..rule.counters, at in 0..end + rule.window {
    a.has((counter, at)) == b.has((counter, at))
  }

  claim rule.matches(a, end) == rule.matches(b, end)
}

// No window opens where there's no unused hit.
pub proof fn nothing_opens(rule: Rule, hits: SpecSet<(Int, Int)>, from: Int, to: Int) {
  require from <= to
  require every counter in 0..rule.counters, at in from..to {
    not is_unused(hits, rule.matches(hits, from), counter, at)
  }

  claim rule.matches(hits, to) == rule.matches(hits, from)
}
