// Lemmas for merging.stet.
part of merging

pub proof fn one_more_report(reports: [Report], report: Report) {
  claim every number: Int, at: Int {
    is_reported(reports + [report], number, at)
      == (is_reported(reports, number, at) or (number == report.counter and report.span.has(at)))
  }

  claim every number: Int, at: Int {
    has_fired(reports + [report], number, at)
      == if is_reported(reports, number, at) {
        has_fired(reports, number, at)
      } else {
        number == report.counter and any hit in report.hits { hit == at }
      }
  }
}

proof fn one_more_hit(hits: SpecSet<(Int, Int)>, counter: Int, at: Instant) {
  require not hits.has((counter, at))
  claim every number: Int, period: Period {
    hit_count(hits.with_key((counter, at)), number, period)
      == hit_count(hits, number, period) + Int(number == counter and period.has(at))
  } by {
    count_differs_at(
      all_time(),
      at,
      each => hits.has((number, each)) and period.has(each),
      each => hits.with_key((counter, at)).has((number, each)) and period.has(each),
    )
  }
}

proof fn no_hits(hits: SpecSet<(Int, Int)>) {
  require every number: Int, at: Int { not hits.has((number, at)) }
  claim every number: Int, period: Period { hit_count(hits, number, period) == 0 }
}

// A minute's counts are of just the live hits in it, and a minute that has any is listed.
pub proof fn minutes_are_exact(desk: Desk, number: Int, index: Int) {
  require 0 <= number < desk.setup.required.size
  claim all_time()
      .count(at => desk.is_live_hit(number, at) and is_in_minute(at, desk.setup.start, index))
    == if desk.hits_by_minute.get(index) is some(counts) { counts[number] } else { 0 }

  unfold hit_count(desk.matcher.added, number, :minute(desk.setup.start, index))
}

// Each counter's counts are of just its judged hits, in live time and out of it.
pub proof fn counts_are_exact(desk: Desk, number: Int) {
  require 0 <= number < desk.counters.size
  claim desk.counters[number].live_hits == all_time().count(at => desk.is_live_hit(number, at))
  claim desk.counters[number].set_aside_hits
    == all_time().count(at => desk.has_judged_hit(number, at) and not desk.is_live_hit(number, at))

  unfold hit_count(desk.matcher.added, number, :whole_run)
  unfold hit_count(desk.set_aside, number, :whole_run)
}
