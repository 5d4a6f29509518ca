// A run with every hit that its desk has taken. The desk itself forgets a hit once it's judged.
import ./instants { Instant }
import ./merging { Desk, Report }
import ./spans { Spans }

// `hits` has each counter's times, in order, whether or not they've been judged.
pub type Recording { pub readonly desk: Desk, pub readonly hits: List<List<Instant>> }

// `reports` are the ones that the desk received, in that order.
pub fn Recording.new(take desk: Desk, reports: [Report]) -> Recording {
  hits = List.filled_by(desk.counters.size, number => {
    taken_hits(reports, number, desk.counters[number].heard)
  })

  Recording { desk, hits }
}

// The first report of a moment stands, and its hit was taken if that moment was heard.
fn taken_hits(reports: [Report], number: Int, heard: Spans) -> List<Instant> {
  var hits = List<Instant>(), reported = Spans.new()
  for report in reports {
    if report.counter != number { continue }
    hits.append(report.hits.filter(at => heard.has(at) and not reported.has(at)))
    reported.add(report.span)
  }

  hits.sort()
  hits.dedup()
  hits
}
