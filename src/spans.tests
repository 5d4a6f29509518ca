type Small = Int where 0 <= it <= 24
type Length = Int where 1 <= it <= 6

fn spans_of(pairs: [(Small, Length)]) -> Spans {
  var spans = Spans.new()
  for (from, length) in pairs { spans.add(Span { from, to: from + length }) }
  spans
}

fn model_has(pairs: [(Small, Length)], at: Int) -> Bool {
  pairs.any(((from, length)) => from <= at < from + length)
}

test "spans that touch become one" {
  expect spans_of([(4, 2), (0, 2), (2, 2)]).parts == [Span { from: 0, to: 6 }]
}

test "a set has the instants that were added" (
  pairs: List<(Small, Length)>,
  from: Small,
  length: Length,
) {
  spans = spans_of(pairs)
  var total = 0, overlaps = false
  for at in 0..32 {
    expect spans.has(at) == model_has(pairs, at)
    if model_has(pairs, at) { total += 1 }
    if model_has(pairs, at) and from <= at < from + length { overlaps = true }
  }

  expect spans.length() == total
  expect spans.overlaps(Span { from, to: from + length }) == overlaps
}

test "an intersection has what both sets have" (
  a: List<(Small, Length)>,
  b: List<(Small, Length)>,
) {
  both = spans_of(a).intersection(spans_of(b))
  for at in 0..32 {
    expect both.has(at) == (model_has(a, at) and model_has(b, at))
  }
}

test "what's within a span is what the set and the span both have" (
  pairs: List<(Small, Length)>,
  from: Small,
  length: Length,
) {
  inside = spans_of(pairs).within(Span { from, to: from + length })
  for at in 0..32 {
    expect inside.has(at) == (from <= at < from + length and model_has(pairs, at))
  }
}

test "the gaps have all the rest" (pairs: List<(Small, Length)>, from: Small, to: Small) {
  gaps = spans_of(pairs).gaps(from, to)
  for at in 0..32 {
    expect gaps.has(at) == (from <= at < to and not model_has(pairs, at))
  }
}
