// Spans of time, and sets of them, such as all the time that one counter has reported.
part proofs/spans

import ./instants { Instant, Step, all_time }

// A span includes `from`, and stops just before `to`.
pub data Span { from: Instant, to: Instant } where from < to

pub fn Span.has(self, at: Int) -> Bool { @from <= at < @to }

pub type Spans { pub readonly parts: List<Span> = [] }
  // The parts are in order, and have gaps between them.
  claim every i in 0..@parts.size, j in 0..i { @parts[j].to < @parts[i].from }

pub spec fn Spans.covers(self, at: Int) -> Bool {
  any part in @parts { part.from <= at < part.to }
}

pub fn Spans.new() -> Spans {
  claim every at: Int { not result.covers(at) }

  Spans {}
}

// Returns the first instant, from `start` on, that isn't in the set.
pub fn Spans.first_gap(self, start: Instant) -> Instant {
  claim result >= start and not @covers(result)
  claim every at in start..result { @covers(at) }

  index = @parts.partition_point(part => part.to <= start)
  if @parts.get(index) is some(part) and part.from <= start { part.to } else { start }
}

pub fn Spans.has(self, at: Instant) -> Bool {
  claim result == @covers(at)

  @first_gap(at) > at
}

pub fn Spans.overlaps(self, span: Span) -> Bool {
  claim result == any at in span.from..span.to { @covers(at) }

  index = @parts.partition_point(part => part.to <= span.from)
  prove if @parts.get(index) is some(part) { @covers(max(part.from, span.from)) }
  @parts.get(index) is some(part) and part.from < span.to
}

pub fn Spans.add(edit self, span: Span) {
  claim every at: Int { @covers(at) == ((old self).covers(at) or span.has(at)) }

  // The parts from `first` up to `end` overlap or touch the span, and become one with it.
  first = @parts.partition_point(part => part.to < span.from)
  end = @parts.partition_point(part => part.from <= span.to)
  joined = if first == end {
    span
  } else {
    Span { from: min(span.from, @parts[first].from), to: max(span.to, @parts[end - 1].to) }
  }

  @parts.remove_range(first, end)
  @parts.insert(first, joined)
}

// Returns the time that's in both sets.
pub fn Spans.intersection(self, other: Spans) -> Spans {
  claim every at: Int { result.covers(at) == (@covers(at) and other.covers(at)) }

  var both = Spans.new(), i = 0, j = 0
  while i < @parts.size and j < other.parts.size {
    (a, b) = (@parts[i], other.parts[j])
    (from, to) = (max(a.from, b.from), min(a.to, b.to))
    if from < to { both.add(Span { from, to }) }
    if a.to <= b.to { i += 1 } else { j += 1 }
  }

  both
}

// Returns the time in the span that's in the set. It only visits the parts that overlap the span.
pub fn Spans.within(self, span: Span) -> Spans {
  claim every at: Int { result.covers(at) == (@covers(at) and span.has(at)) }

  first = @parts.partition_point(part => part.to <= span.from)
  end = @parts.partition_point(part => part.from < span.to)
  var inside = Spans.new()
  for part in @parts[first..end] {
    inside.add(Span { from: max(part.from, span.from), to: min(part.to, span.to) })
  }

  inside
}

// Returns the time from `from` up to `to` that isn't in the set.
pub fn Spans.gaps(self, from: Instant, to: Instant) -> Spans {
  claim every at: Int { result.covers(at) == (from <= at < to and not @covers(at)) }

  var gaps = Spans.new(), done = from
  for index, part in @parts {
    invariant done >= from and every earlier in 0..index { @parts[earlier].to <= done }
    invariant every at: Int {
      gaps.covers(at) == (from <= at < min(done, to) and not @covers(at))
    }

    if part.from >= to { break }
    if done < part.from { gaps.add(Span { from: done, to: part.from }) }
    done = max(done, part.to)
  }

  if done < to { gaps.add(Span { from: done, to }) }
  gaps
}

// Returns how many multiples of `step` are in the set.
pub fn Spans.tick_count(self, step: Step) -> Int {
  @parts.sum(part => part.to.ceil_div(step) - part.from.ceil_div(step))
}

// Returns the total length, in nanoseconds.
pub fn Spans.length(self) -> Int {
  claim result == all_time().count(at => @covers(at))
  claim (result == 0) == @parts.is_empty()

  proof lengths_add_up(@parts, Int.max_value())
  @parts.sum(part => part.to - part.from)
}
