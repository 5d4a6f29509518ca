import random
import ./model

// Counters 0 and 1 are required, and 2 is optional.
fn new_desk(window: setups.Window = 10) -> Desk {
  Desk.new(Setup { required: ["top", "bottom"], optional: ["side"], window, start: 0 })
}

// Receives a report and judges, as the daemon does.
fn Desk.tell(edit self, counter: Size, from: Instant, to: Instant, hits: List<Instant>) -> Receipt {
  receipt = @receive(Report { counter, span: Span { from, to }, hits })
  @judge(0)
  receipt
}

fn Desk.times(self) -> List<List<Int?>> {
  @coincidences().map(found => found.hits.map(hit => hit.map(at => Int(at))))
}

test "it waits for the slowest counter, even an optional one" {
  var desk = new_desk()
  expect desk.tell(0, 0, 100, [50]) == :ok and desk.tell(1, 0, 90, [52]) == :ok
  expect desk.judged_until == 0 and desk.times().is_empty()
  expect desk.tell(2, 0, 95, [51]) == :ok
  expect desk.judged_until == 90 and desk.times() == [[50, 52, 51]]
}

test "it waits at a hole in a counter's reports" {
  var desk = new_desk()
  for counter in 0..2 { _ = desk.tell(counter, 0, 100, [50]) }
  _ = desk.tell(2, 60, 100, [])
  expect desk.judged_until == 0

  desk.judge(59)
  expect desk.judged_until == 59
  desk.judge(60)
  expect desk.judged_until == 100 and desk.times() == [[50, 50, none]]
}

test "the part of a late report that's in time is used" {
  var desk = new_desk()
  for counter in [0, 2] { _ = desk.tell(counter, 0, 100, [20, 70]) }
  desk.judge(50)
  for _ in 0..2 { expect desk.tell(1, 0, 100, [20, 70]) == :late }
  expect desk.times() == [[70, 70, 70]]
  expect desk.ledger.live_hits == [1, 1, 1] and desk.ledger.set_aside_hits == [1, 0, 1]
  expect desk.counters.map(each => each.late_hits) == [0, 1, 0]
}

test "a report that's sent again adds nothing, before it's judged or after" {
  var desk = new_desk()
  for counter in 0..3 {
    expect desk.tell(counter, 0, 100, [50, 50]) == :ok
    expect desk.tell(counter, 0, 100, [50]) == :repeated
  }

  expect desk.times() == [[50, 50, 50]]
  expect desk.ledger.live_hits == [1, 1, 1] and desk.counters.all(each => each.late_hits == 0)
}

test "where one counter's reports contradict each other, the first stands" {
  var desk = new_desk()
  expect desk.tell(0, 0, 60, [20]) == :ok and desk.tell(0, 0, 100, [50, 80]) == :repeated
  for counter in 1..3 { _ = desk.tell(counter, 0, 100, [20, 50, 80]) }
  expect desk.times() == [[20, 20, 20], [80, 80, 80]]
}

test "a reader that began just before the run isn't late" {
  var desk = Desk.new(Setup { required: ["top", "bottom"], optional: [], window: 10, start: 50 })
  for counter in 0..2 { expect desk.tell(counter, 0, 50, [20]) == :early }
  expect desk.tell(0, 49, 100, [70]) == :ok

  // A hit that's left out is mentioned, even if the report is sent again.
  for _ in 0..2 { expect desk.tell(1, 49, 100, [49, 70]) == :early }
  expect desk.times() == [[70, 70]] and desk.counters.all(each => each.late_hits == 0)
}

// Cuts 200 ns of each counter's time into reports with crowded hits. About one in eight is left
// out, as if the counter had been off.
fn made_up_reports(edit rng: random.Rng) -> List<Report> {
  var reports = List<Report>()
  for counter in 0..3 {
    var from = 0
    while from < 200 {
      to = min(from + rng.between(1, 25), 200)
      var hits = List<Instant>()
      for _ in 0..rng.below(6) { hits.push(rng.between(from, to - 1)) }
      if rng.below(8) > 0 {
        reports.push(Report { counter, span: Span { from, to }, hits })
      }

      from = to
    }
  }

  reports
}

// Returns each hit, with its counter, that came while both required counters were on.
fn model_live_hits(reports: [Report]) -> List<(Int, Int)> {
  var hits = List<(Int, Int)>()
  for report in reports {
    for at in report.hits {
      on = reports.filter(each => each.span.from <= at < each.span.to).map(each => each.counter)
      if on.has(0) and on.has(1) { hits.push_unique((at, report.counter)) }
    }
  }

  hits
}

test "in any order that meets the deadlines, the result is the model's" (seed: u64) {
  var rng = random.new(seed)
  window = rng.between(1, 12)
  reports = made_up_reports(edit rng)

  // Some come twice. They're shuffled either a little or completely.
  var arrivals = (reports + rng.sample(reports, 5)).map(each => (each.span.from, each))
  disorder = each(30, 10_000)
  for edit arrival in arrivals { arrival.0 += rng.below(disorder) }
  arrivals.sort_by(arrival => arrival.0)

  var desk = new_desk(window)
  for index, (_, report) in arrivals {
    // This is the tightest deadline that all the remaining reports meet.
    tightest = arrivals[index..].map(each => each.1.span.from).min() else 0
    if rng.chance(0.7) {
      desk.judge(if rng.chance(0.5) { tightest } else { 0 })
    }

    expect desk.receive(report) is not :late
  }

  desk.judge(300)
  hits = model_live_hits(reports)
  expect desk.times() == model.coincidences(hits, 2, 3, window)
  for number, counter in desk.counters {
    expect desk.ledger.live_hits[number] == hits.count(hit => hit.1 == number)
    expect counter.late_hits == 0
  }
}

test "with any deadlines, each hit is accounted for once" (seed: u64) {
  var rng = random.new(seed)
  var reports = made_up_reports(edit rng)
  rng.shuffle(edit reports)

  var desk = new_desk()
  for index, report in reports + reports {
    desk.judge(rng.below(1 + 4 * index))
    _ = desk.receive(report)
  }

  desk.judge(1000)
  for number, counter in desk.counters {
    sent = Set.of(reports.filter(each => each.counter == number).flat_map(each => each.hits))
    expect desk.ledger.live_hits[number] + desk.ledger.set_aside_hits[number] + counter.late_hits
      == sent.size
  }
}
