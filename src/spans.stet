// Stretches of time, and sets of them, such as all the time that one counter has reported.
import ./instants { Instant }

// A span includes `from`, and stops just before `to`.
pub data Span { from: Instant, to: Instant } where from < to

pub fn Span.has(self, at: Int) -> Bool { @from <= at < @to }

pub type Spans { pub readonly parts: List<Span> = [] }
  // The parts are in order, and have gaps between them.
  claim every i in 0..@parts.size, j in 0..i { @parts[j].to < @parts[i].from }

pub spec fn Spans.covers(self, at: Int) -> Bool {
  any part in @parts { part.from <= at < part.to }
}

pub fn Spans.new() -> Spans {
  claim every at: Int { not result.covers(at) }

  Spans {}
}

// Returns the first instant, from `start` on, that isn't in the set.
pub fn Spans.first_gap(self, start: Instant) -> Instant {
  claim result >= start and not @covers(result)
  claim every at in start..result { @covers(at) }

  index = @parts.partition_point(part => part.to <= start)
  if @parts.get(index) is some(part) and part.from <= start { part.to } else { start }
}

pub fn Spans.has(self, at: Instant) -> Bool {
  claim result == @covers(at)

  @first_gap(at) > at
}

pub fn Spans.overlaps(self, span: Span) -> Bool {
  index = @parts.partition_point(part => part.to <= span.from)
  @parts.get(index) is some(part) and part.from < span.to
}

pub fn Spans.add(edit self, span: Span) {
  claim every at: Int { @covers(at) == ((old self).covers(at) or span.has(at)) }

  // The parts from `first` up to `end` overlap or touch the span, and become one with it.
  first = @parts.partition_point(part => part.to < span.from)
  end = @parts.partition_point(part => part.from <= span.to)
  joined = if first == end {
    span
  } else {
    Span { from: min(span.from, @parts[first].from), to: max(span.to, @parts[end - 1].to) }
  }

  @parts.remove_range(first, end)
  @parts.insert(first, joined)
}

// Returns the time that's in both sets.
pub fn Spans.intersection(self, other: Spans) -> Spans {
  claim every at: Int { result.covers(at) == (@covers(at) and other.covers(at)) }

  var both = Spans.new(), i = 0, j = 0
  while i < @parts.size and j < other.parts.size {
    (a, b) = (@parts[i], other.parts[j])
    (from, to) = (max(a.from, b.from), min(a.to, b.to))
    if from < to { both.add(Span { from, to }) }
    if a.to <= b.to { i += 1 } else { j += 1 }
  }

  both
}

// Returns the time from `from` up to `to` that isn't in the set.
pub fn Spans.gaps(self, from: Instant, to: Instant) -> Spans {
  claim every at: Int { result.covers(at) == (from <= at < to and not @covers(at)) }

  var gaps = Spans.new(), done = from
  for index, part in @parts {
    invariant done >= from and every earlier in 0..index { @parts[earlier].to <= done }
    invariant every at: Int {
      gaps.covers(at) == (from <= at < min(done, to) and not @covers(at))
    }

    if part.from >= to { break }
    if done < part.from { gaps.add(Span { from: done, to: part.from }) }
    done = max(done, part.to)
  }

  if done < to { gaps.add(Span { from: done, to }) }
  gaps
}

// Returns the total length, in nanoseconds.
pub fn Spans.length(self) -> Int { @parts.sum(part => part.to - part.from) }

// There's only one way to write a set.
pub proof fn same_time_is_same_set(a: Spans, b: Spans) {
  require every at: Int { a.covers(at) == b.covers(at) }
  claim a == b

  prove every part in a.parts { b.parts.has(part) } by { has_part(a, b, part) }
  prove every part in b.parts { a.parts.has(part) } by { has_part(b, a, part) }

  same_members_sorted(a.parts, b.parts, (x, y) => x.from < y.from)
}

proof fn has_part(a: Spans, b: Spans, part: Span) {
  require a.parts.has(part), every at: Int { a.covers(at) == b.covers(at) }
  claim b.parts.has(part)

  prove b.covers(part.from) and not b.covers(part.from - 1) and not b.covers(part.to)

  if b.parts.first_where(each => each.has(part.from)) is some(other) {
    prove not a.covers(other.to)
    prove other == part
  }
}
