// Desks that are told their reports directly, for the tests of rates, time steps and chance.
import ./instants { Instant, second }
import ./merging { Desk, Report }
import ./setups { Name, Setup, Window }
import ./spans { Span }

pub fn new_desk(required: List<Name>, window: Window = 1_000_000) -> Desk {
  Desk.new(Setup { required, optional: ["side"], window, start: 0 })
}

// The times are in seconds.
pub fn tell(edit desk: Desk, counter: Size, from: Int, to: Int, hits: [Int]) {
  span = Span { from: from * second, to: to * second }
  _ = desk.receive(Report { counter, span, hits: hits.map(at => Instant(at * second)) })
}

// Each counter has its number of hits, on the first of `ticks` that are `step` apart.
pub fn desk_with_ticks(hit_counts: [Int], ticks: Int, step: Int, window: Window) -> Desk {
  var desk = new_desk(List.filled_by(hit_counts.size, number => Name("c{number}")), window)
  span = Span { from: 0, to: ticks * step }
  for counter, count in hit_counts {
    _ = desk.receive(Report { counter, span, hits: List.filled_by(count, n => Instant(n * step)) })
  }

  desk.judge(span.to)
  desk
}
