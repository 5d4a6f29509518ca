// Lemmas for spans.stet.
part of spans

// There's only one way to write a set.
pub proof fn same_time_is_same_set(a: Spans, b: Spans) {
  require every at: Int { a.covers(at) == b.covers(at) }
  claim a == b

  prove every part in a.parts { b.parts.has(part) } by { has_part(a, b, part) }
  prove every part in b.parts { a.parts.has(part) } by { has_part(b, a, part) }

  // They have the same parts, and each has them in order.
  same_members_sorted(a.parts, b.parts, (x, y) => x.from < y.from)
}

proof fn has_part(a: Spans, b: Spans, part: Span) {
  require a.parts.has(part), every at: Int { a.covers(at) == b.covers(at) }
  claim b.parts.has(part)

  prove b.covers(part.from) and not b.covers(part.from - 1) and not b.covers(part.to)

  if b.parts.first_where(each => each.has(part.from)) is some(other) {
    prove not a.covers(other.to)
  }
}

proof fn lengths_add_up(parts: [Span], end: Int) {
  require every i in 0..parts.size, j in 0..i { parts[j].to < parts[i].from }
  require every part in parts { part.to <= end }
  claim parts.sum(part => part.to - part.from)
    == range_list(0, end).count(at => any part in parts { part.from <= at < part.to })

  if parts.last() is some(last) {
    earlier = parts[..parts.size - 1]
    lengths_add_up(earlier, last.from)
    count_with_last(parts, end)
  }
}

proof fn count_with_last(parts: [Span], end: Int) {
  decreases end
  require parts.size > 0, every i in 0..parts.size, j in 0..i { parts[j].to < parts[i].from }

  spec last = parts[parts.size - 1]
  spec earlier = parts[..parts.size - 1]

  require end >= last.from

  claim range_list(0, end).count(at => any part in parts { part.from <= at < part.to })
    == range_list(0, last.from).count(at => any part in earlier { part.from <= at < part.to })
      + min(end, last.to)
      - last.from

  if end > last.from { count_with_last(parts, end - 1) }
}
