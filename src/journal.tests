import random
import system { FakeDisk, FakeLog }
import ./spans { Span }

with Fs, Disk, FileInfo, FileControl = FakeDisk.new(), Log = FakeLog.new()

const setup = Setup { required: ["top", "bottom"], optional: [], window: 10, start: 0 }

fn report(counter: Size, hits: List<Instant>) -> Report {
  Report { counter, span: Span { from: 0, to: 100 }, hits }
}

fn has_same_counts(a: Desk, b: Desk) -> Bool {
  a.counters == b.counters
    and a.ledger.live_hits == b.ledger.live_hits
    and a.ledger.set_aside_hits == b.ledger.set_aside_hits
}

test "a replay gives the same desk, with the same late hits" {
  var journal = Journal.open("run", setup)
  expect journal.commit(Round { reports: [report(0, [20, 70])], deadline: 50 }) == [:ok]
  expect journal.commit(Round { reports: [report(1, [20, 70])], deadline: 0 }) == [:late]

  desk = read_run("run")
  expect desk.setup == setup and desk.judged_until == 100
  expect has_same_counts(desk, journal.desk) and desk.counters[1].late_hits == 1
  expect desk.coincidences() == journal.desk.coincidences() and desk.coincidences().size == 1

  recording = read_recording("run")
  expect has_same_counts(recording.desk, desk) and recording.hits == [[20, 70], [70]]
}

// Its reports may overlap, contradict each other or be late.
fn made_up_round(edit rng: random.Rng, now: Instant) -> Round {
  var reports = List<Report>()
  for _ in 0..rng.below(4) {
    from = now + rng.below(20)
    span = Span { from, to: from + rng.between(1, 30) }
    hits = List.filled_by(rng.below(5), _ => Instant(rng.between(span.from, span.to - 1)))
    reports.push(Report { counter: rng.below(2), span, hits })
  }

  Round { reports, deadline: if rng.chance(0.5) { now + rng.below(10) } else { 0 } }
}

test "a run that's reopened after each round goes as one that never stops" (seed: u64) {
  var rng = random.new(seed), steady = Journal.open("steady", setup)
  for number in 0..12 {
    round = made_up_round(edit rng, 10 * number)
    var reopened = Journal.open("reopened", setup)
    expect reopened.commit(round) == steady.commit(round)
    expect has_same_counts(reopened.desk, steady.desk)
    expect reopened.desk.coincidences() == steady.desk.coincidences()
    expect reopened.desk.judged_until == steady.desk.judged_until
  }
}

test "a round that can't be saved changes nothing" {
  var journal = Journal.open("run", setup)
  Fs.free_bytes = 0
  hits = List.filled_by(100_000, i => Instant(i % 100))
  expect journal.commit(Round { reports: [report(0, hits)], deadline: 50 }) fails _
  expect journal.desk.judged_until == 0 and read_run("run").judged_until == 0
}

test "a folder with no run can't be read" {
  expect read_run("run") fails error.Error { cause: :missing, .. }
}
