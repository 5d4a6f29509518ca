import random
import ./histories
import ./setups { Setup }
import ./spans { Span }

test "early, late and contradicting hits are left out, and one that's given twice is there once" {
  var desk = Desk.new(Setup { required: ["top", "bottom"], optional: [], window: 1, start: 10 })
  reports: List<Report> = [
    Report { counter: 0, span: Span { from: 0, to: 50 }, hits: [40, 5, 20, 40] },
    Report { counter: 0, span: Span { from: 30, to: 90 }, hits: [35, 80] },
    Report { counter: 1, span: Span { from: 10, to: 60 }, hits: [15, 30] },
  ]
  for report in reports {
    _ = desk.receive(report)
    desk.judge(30)
  }

  expect Recording.new(desk, reports).hits == [[20, 40, 80], [30]]
}

test "it has just the hits that the desk took" (seed: u64) {
  var rng = random.new(seed)
  history = histories.made_up(edit rng)
  for number, hits in history.recording.hits {
    expected = history.taken.filter(hit => hit.1 == number).map(hit => hit.0).sorted()
    expect hits.map(at => Int(at)) == expected
  }
}
