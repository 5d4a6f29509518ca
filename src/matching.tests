import ./model

type Small = Int where 0 <= it <= 40
type Counter = Int where 0 <= it <= 3
type Window = Int where 0 <= it <= 6

// Counters 0 and 1 are required, and 2 is optional. The window is 10.
fn matcher_with(hits: [(Size, Instant)]) -> Matcher {
  var matcher = Matcher.new(2, 1, 10)
  for (counter, at) in hits { matcher.add(counter, at) }
  matcher
}

fn Matcher.times(self) -> List<List<Int?>> {
  @found.map(found => found.hits.map(hit => hit.map(at => Int(at))))
}

fn found_in(hits: [(Size, Instant)]) -> List<List<Int?>> {
  var matcher = matcher_with(hits)
  matcher.judge_before(1000)
  matcher.times()
}

test "hits that are exactly a window apart match, and no further" {
  expect found_in([(0, 100), (1, 110)]) == [[100, 110, none]]
  expect found_in([(0, 100), (1, 111)]).is_empty()
}

test "a hit between two others is matched once, with the earlier" {
  expect found_in([(0, 100), (1, 105), (0, 106)]) == [[100, 105, none]]
}

test "an optional counter joins a coincidence, but can't make one" {
  expect found_in([(2, 99), (0, 100), (1, 100)]) == [[100, 100, 99]]
  expect found_in([(0, 100), (2, 100)]).is_empty()
}

test "an early hit on an optional counter doesn't spoil a coincidence" {
  expect found_in([(2, 92), (0, 100), (1, 105)]) == [[100, 105, none]]
}

test "a coincidence waits for the end of its window, since another counter may join it" {
  var matcher = matcher_with([(0, 100), (1, 101)])
  matcher.judge_before(110)
  expect matcher.found.is_empty()

  matcher.add(2, 110)
  matcher.judge_before(111)
  expect matcher.times() == [[100, 101, 110]]
  expect matcher.found[0].at() == 100 and matcher.found[0].spread() == 10
}

test "judging bit by bit finds what the model does" (
  hits: List<(Small, Counter)>,
  pauses: List<Small>,
  window: Window,
) {
  required = each(2..=4)
  var matcher = Matcher.new(required, 4 - required, window)
  for at in 0..=40 {
    if pauses.has(at) { matcher.judge_before(at) }
    for counter in 0..4 {
      if hits.has((at, counter)) { matcher.add(counter, at) }
    }
  }

  matcher.judge_before(100)
  plain = hits.map(hit => (Int(hit.0), Int(hit.1)))
  expect matcher.times() == model.coincidences(plain, required, 4, window)
}
