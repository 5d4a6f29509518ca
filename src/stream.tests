import ./instants { second }

// Shows each piece as its span and hits. A bad line is shown where it comes, before the pieces.
fn pieces_of(lines: [Str]) -> List<Text> {
  var stream = Stream.new(10s), shown = List<Text>()
  for line in lines {
    _ = stream.read_line(line) catch bad { shown.push(bad.name) }
  }

  for piece in stream.take_pieces() {
    shown.push("{short(piece.span.from)}-{short(piece.span.to)} {piece.hits.map(at => short(at))}")
  }

  shown.map(line => line.replace("\"", ""))
}

// A + stands for one nanosecond more.
fn short(at: Instant) -> Text { "{at / second}{"+".repeat(at % second)}" }

expect pieces_of(["alive 1", "2", "", "3", "alive 5"]) == ["1-5 [2, 3]"]
expect pieces_of(["2"]) == ["2-2+ [2]"]
expect pieces_of(["alive 1"]).is_empty()

test "lines may share a time" {
  expect pieces_of(["alive 1", "1", "1", "alive 1", "2"]) == ["1-2+ [1, 2]"]
}

test "a long gap isn't vouched for" {
  expect pieces_of(["alive 1", "alive 11", "22", "alive 23"]) == ["1-11 []", "22-23 [22]"]
}

test "nor is the time around a line that can't be read" {
  bad = each("2x", "alive", "alive x", "2 3", "9000000000")
  expect pieces_of(["1", bad, "3", "alive 4"]) == ["unreadable", "1-1+ [1]", "3-4 [3]"]
}

test "a hit that goes back in time is left out" {
  expect pieces_of(["3", "2", "4"]) == ["out_of_order", "3-4+ [3, 4]"]
}

test "one wild time doesn't spoil the lines after it" {
  expect pieces_of(["1", "5000", "3", "4"]) == ["1-1+ [1]", "5000-5000+ [5000]", "3-4+ [3, 4]"]
}

// Returns the number of each line that's said to follow a long gap, and that gap in nanoseconds.
fn gaps_in(lines: [Str]) -> List<(Int, Int)> {
  var stream = Stream.new(10s), gaps = List<(Int, Int)>()
  for index, line in lines {
    if (stream.read_line(line) catch _ { none }) is some(gap) { gaps.push((index + 1, gap.nanos)) }
  }

  gaps
}

test "a gap is long once it's over the limit, and only if it goes forward" {
  expect gaps_in(["1", "11", "alive 21", "31"]).is_empty()
  expect gaps_in(["alive 1", "11.000000001"]) == [(2, 10 * second + 1)]
  expect gaps_in(["1", "5000", "3", "4", "20"]) == [(2, 4999 * second), (5, 16 * second)]
}

test "a gap is measured from the last line that wasn't passed over" {
  between = each("", "noise", "12", "alive 12", "20")
  expect gaps_in(["20", between, "25"]).is_empty()
  expect gaps_in(["20", between, "35"]) == [(3, 15 * second)]
}

test "however the lines are batched, the pieces join up and have every hit" (
  steps: List<(u8, Bool, Bool)>,
) {
  var stream = Stream.new(10s), at = 0, hits = List<Instant>(), pieces = List<Piece>()
  for (step, is_hit, ends_batch) in steps {
    at += 1 + Int(step)
    if is_hit { hits.push(at) }
    _ = stream.read_line("{if is_hit { "" } else { "alive " }}{instants.format(at)}")
    if ends_batch { pieces.append(stream.take_pieces()) }
  }

  pieces.append(stream.take_pieces())
  expect pieces.flat_map(piece => piece.hits) == hits
  for index, piece in pieces {
    expect piece.hits.all(hit => piece.span.has(hit))
    expect index == 0 or pieces[index - 1].span.to == piece.span.from
  }
}
