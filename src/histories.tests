// Small, crowded runs for generated tests, with a plain account of what the desk should have taken.
import random
import ./instants { Instant }
import ./merging { Desk, Report }
import ./recording { Recording }
import ./setups { Setup }
import ./spans { Span }

// `heard` and `taken` have pairs of a time and a counter. They're worked out a nanosecond at a
// time.
pub data History { recording: Recording, heard: Set<(Int, Int)>, taken: List<(Int, Int)> }

// Two required counters and an optional one report on about 200 ns. Some reports are early, late or
// missing, and some contradict others.
pub fn made_up(edit rng: random.Rng) -> History {
  start = if rng.chance(0.5) { 0 } else { rng.below(20) }
  window = rng.between(1, 8)
  var desk = Desk.new(Setup { required: ["top", "bottom"], optional: ["side"], window, start })
  var reported = Set<(Int, Int)>(), heard = Set<(Int, Int)>(), taken = List<(Int, Int)>()
  var reports = List<Report>()
  for round in 0..rng.between(1, 40) {
    from = max(5 * round - rng.below(40), 0)
    span = Span { from, to: from + rng.between(1, 70) }
    hits = List.filled_by(rng.below(16), _ => Instant(rng.between(span.from, span.to - 1)))
    counter = rng.below(3)
    for at in span.from..span.to {
      if at >= desk.judged_until and not reported.has((at, counter)) {
        heard.add((at, counter))
        if hits.has(at) { taken.push((at, counter)) }
      }

      reported.add((at, counter))
    }

    report = Report { counter, span, hits }
    _ = desk.receive(report)
    reports.push(report)
    desk.judge(if rng.chance(0.2) { from } else { 0 })
  }

  History { recording: Recording.new(desk, reports), heard, taken }
}
