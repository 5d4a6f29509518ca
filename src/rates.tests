import random
import ./instants { Instant }
import ./merging { Report }
import ./setups { Name, Setup }

fn new_desk(required: List<Name>, window: setups.Window = 1_000_000) -> Desk {
  Desk.new(Setup { required, optional: ["side"], window, start: 0 })
}

// The times are in seconds.
fn tell(edit desk: Desk, counter: Size, from: Int, to: Int, hits: [Int]) {
  span = Span { from: from * second, to: to * second }
  _ = desk.receive(Report { counter, span, hits: hits.map(at => Instant(at * second)) })
}

test "a required counter's silence is left out of every rate, and an optional one's of its own" {
  var desk = new_desk(["top", "bottom"])
  tell(edit desk, 0, 0, 100, [10, 41, 42, 43, 90])
  tell(edit desk, 1, 0, 40, [10])
  tell(edit desk, 1, 60, 100, [70, 80, 90])
  tell(edit desk, 2, 20, 70, [30, 50, 65, 66])
  desk.judge(100 * second)

  expect live_time(desk).length() == 80 * second
  expect silent_time(desk).parts == [Span { from: 40 * second, to: 60 * second }]
  expect [0, 1, 2].map(number => hit_rate(desk, number)) == [2.0 / 80.0, 4.0 / 80.0, 3.0 / 30.0]

  // The textbook's figure is twice the window, times both rates and the live time.
  expected = 2.0 * 0.001 * (2.0 / 80.0) * (4.0 / 80.0) * 80.0
  expect chance(desk) is some(found) and (found.matches / expected - 1.0).abs() < 0.0001
}

test "time that isn't judged yet is neither live nor silent" {
  var desk = new_desk(["top", "bottom"])
  for counter in 0..2 { tell(edit desk, counter, 0, 100, [10]) }
  desk.judge(0)
  expect live_time(desk).length() == 0 and silent_time(desk).length() == 0
  expect hit_rate(desk, 0) is none and chance(desk) is none
}

// Each required counter fires at random, 10 times a second, for 3,000 s.
fn noisy_desk(required: List<Name>, window: setups.Window) -> Desk {
  var desk = new_desk(required, window), rng = random.new(7)
  span = Span { from: 0, to: 3000 * second }
  for counter in 0..required.size {
    hits = List.filled_by(30_000, _ => Instant(rng.below(span.to)))
    _ = desk.receive(Report { counter, span, hits })
  }

  desk.judge(span.to)
  desk
}

test "pure noise gives as many coincidences as chance explains" {
  desk = if each(true, false) {
    noisy_desk(["a", "b"], 1_000_000)
  } else {
    noisy_desk(["a", "b", "c"], 4_000_000)
  }

  expected = chance(desk) else panic("there's live time")
  expect expected.matches > 100.0 and not expected.is_overestimate
  expect (F64(desk.coincidences().size) - expected.matches).abs() < 3.0 * expected.matches.sqrt()
}

test "with a crowded window, the figure is marked as too high" {
  desk = noisy_desk(["a", "b"], 50_000_000)
  expected = chance(desk) else panic("there's live time")
  expect expected.is_overestimate and expected.matches > F64(desk.coincidences().size)
}
