import ./chance
import ./desks { new_desk, tell }
import ./instants { minute, second }

test "a required counter's silence is left out of every rate, and an optional one's of its own" {
  var desk = new_desk(["top", "bottom"])
  tell(edit desk, 0, 0, 100, [10, 41, 42, 43, 90])
  tell(edit desk, 1, 0, 40, [10])
  tell(edit desk, 1, 60, 100, [70, 80, 90])
  tell(edit desk, 2, 20, 70, [30, 50, 65, 66])
  desk.judge(100 * second)

  expect live_time(desk).length() == 80 * second
  expect silent_time(desk).parts == [Span { from: 40 * second, to: minute }]
  expect [0, 1, 2].map(number => hit_rate(desk, number)) == [2.0 / 80.0, 4.0 / 80.0, 3.0 / 30.0]

  // The textbook's figure is twice the window, times both rates and the live time.
  expected = 2.0 * 0.001 * (2.0 / 80.0) * (4.0 / 80.0) * 80.0
  expect chance.expected(desk) is some(found) and (found.matches / expected - 1.0).abs() < 0.0001
}

test "time that isn't judged yet is neither live nor silent" {
  var desk = new_desk(["top", "bottom"])
  for counter in 0..2 { tell(edit desk, counter, 0, 100, [10]) }
  desk.judge(0)
  expect live_time(desk).length() == 0 and silent_time(desk).length() == 0
  expect hit_rate(desk, 0) is none and chance.expected(desk) is none
}
