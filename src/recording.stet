// A run with every hit that its desk has taken. The desk itself forgets a hit once it's judged.
import ./instants { Instant, all_time }
import ./merging { Desk, Report, has_fired, is_heard_hit, is_reported }
import ./spans { Spans }

// `hits` has each counter's times, in order, whether or not they've been judged.
pub type Recording { pub readonly desk: Desk, pub readonly hits: List<List<Instant>> }
  claim @hits.size == @desk.counters.size
  claim every times in @hits { is_rising(times) }
  // They're just the hits that the desk took.
  claim every number in 0..@hits.size, at: Int {
    lists(@hits[number], at) == is_heard_hit(@desk.counters, @desk.received, number, at)
  }

pub spec fn is_rising(times: [Int]) -> Bool {
  every i in 0..times.size, j in 0..i { times[j] < times[i] }
}

pub spec fn lists(times: [Int], at: Int) -> Bool {
  any time in times { time == at }
}

// Counting the items of a list is counting the moments that it lists, here `ahead` earlier.
pub proof fn each_counts_once(times: [Int], ahead: Int, from: Int, to: Int) {
  require is_rising(times), 0 <= from, to <= Int.max_value()
  claim times.count(at => from <= at - ahead < to)
    == all_time().count(at => from <= at < to and lists(times, at + ahead))

  if times.last() is some(last) {
    earlier = times[..times.size - 1]
    each_counts_once(earlier, ahead, from, to)
    if from <= last - ahead < to {
      count_differs_at(
        all_time(),
        last - ahead,
        at => from <= at < to and lists(earlier, at + ahead),
        at => from <= at < to and lists(times, at + ahead),
      )
    }
  }
}

pub fn Recording.new(take desk: Desk, reports: [Report]) -> Recording {
  proved require reports == desk.received
  claim identical(result.desk, desk)

  hits = List.filled_by(desk.counters.size, number => {
    taken_hits(reports, number, desk.counters[number].heard)
  })

  Recording { desk, hits }
}

// The first report of a moment stands, and its hit was taken if that moment was heard.
fn taken_hits(reports: [Report], number: Int, heard: Spans) -> List<Instant> {
  claim is_rising(result)
  claim every at: Int {
    lists(result, at) == (heard.covers(at) and has_fired(reports, number, at))
  }

  var hits = List<Instant>(), reported = Spans.new()
  for done, report in reports {
    invariant every at: Int {
      reported.covers(at) == is_reported(reports[..done], number, at)
    }

    invariant every at: Int {
      lists(hits, at) == (heard.covers(at) and has_fired(reports[..done], number, at))
    }

    if report.counter != number { continue }
    hits.append(report.hits.filter(at => heard.has(at) and not reported.has(at)))
    reported.add(report.span)
  }

  hits.sort()
  hits.dedup()
  hits
}
