import random
import ./corrections { Correction }
import ./histories
import ./instants { second }
import ./merging { Desk, Report }
import ./setups { Setup }

// Two counters that have reported from `start` to `end`, with no hits.
fn quiet_run(start: Instant, end: Instant) -> View {
  var desk = Desk.new(Setup { required: ["top", "bottom"], optional: [], window: 1, start })
  for counter in 0..2 {
    _ = desk.receive(Report { counter, span: Span { from: start, to: end }, hits: [] })
  }

  desk.judge(0)
  views.as_judged(desk)
}

expect cut(quiet_run(7, 10_000 * second + 7), second).size == 10_000
expect cut(quiet_run(7, 10_000 * second + 8), second) fails TooMany {}
expect cut(quiet_run(0, 9_000_000_000 * second), second) fails TooMany {}

test "a length that reaches past the last instant gives one stretch" {
  span = Span { from: 1_798_761_600 * second, to: 9_000_000_000 * second }
  expect cut(quiet_run(span.from, span.to), each(Length(Int.max_value()), Length(i128.max_value())))
    == [Stretch { span, tally: Tally { count: 0, nanos: span.to - span.from } }]
}

test "the stretches of any run are what a walk through its time gives" (seed: u64) {
  var rng = random.new(seed)
  history = histories.made_up(edit rng)
  run = history.recording.desk
  furthest = each(0, 5, 300)
  ahead = List.filled_by(3, _ => Correction(rng.between(-furthest, furthest)))
  view = views.judged_again(history.recording, rng.between(1, 12), ahead)
  length = rng.between(1, 60)

  var expected = List<Stretch>()
  for at in run.setup.start..view.desk.judged_until {
    if not view.accounts.any(account => account.reported_until is some(end) and at < end) { break }
    if (at - run.setup.start) % length == 0 {
      expected.push(Stretch {
        span: Span { from: at, to: at + 1 },
        tally: Tally { count: 0, nanos: 0 },
      })
    }

    edit last = expected[expected.size - 1]
    last.span.to = at + 1
    if [0, 1].all(number => history.heard.has((at + ahead[number], number))) {
      last.tally.nanos += 1
    }

    last.tally.count += view.desk.coincidences().count(found => {
      found.hits.has(Instant(at)) and found.hits.all(hit => (hit else at) >= at)
    })
  }

  expect cut(view, length) == expected
  expect expected.sum(stretch => stretch.tally.count) == view.desk.coincidences().size
  expect expected.sum(stretch => stretch.tally.nanos) == rates.live_time(view.desk).length()
}
