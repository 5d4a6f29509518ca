import ./instants { second }

// Runs ordinary rounds while the clock goes from `from` to `to` seconds, and returns the deadlines,
// in whole seconds.
fn Patience.listen(edit self, from: Int, to: Int) -> List<Int> {
  var deadlines = List<Int>()
  for tenth in from * 10 + 1..=to * 10 {
    if @count_round(100ms, tenth * second / 10) is some(at) { deadlines.push(at / second) }
  }

  deadlines
}

test "after a start, the counters get a whole delay, and then deadlines follow the clock" {
  var patience = Patience.new(5s)
  expect patience.listen(100, 105).is_empty()
  expect patience.listen(105, 108) == [100, 101, 102]
}

test "time when the desk was held up isn't held against the counters" {
  var patience = Patience.new(5s)
  _ = patience.listen(100, 110)
  expect patience.count_round(90s, 200 * second) == 105_100_000_000
  expect patience.listen(200, 207) == [106, 107, 108, 109, 200, 201, 202]
}

test "a clock that's briefly far ahead gives up on nothing early" {
  var patience = Patience.new(5s)
  _ = patience.listen(100, 110)
  expect patience.listen(9000, 9002) == [105, 106]
  expect patience.listen(112, 118) == [107, 108, 109, 110, 111, 112]
}
