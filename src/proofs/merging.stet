// Lemmas for merging.stet.
part of merging

pub proof fn one_more_report(reports: [Report], report: Report) {
  claim every number: Int, at: Int {
    is_reported(reports + [report], number, at)
      == (is_reported(reports, number, at) or (number == report.counter and report.span.has(at)))
  }

  claim every number: Int, at: Int {
    has_fired(reports + [report], number, at)
      == if is_reported(reports, number, at) {
        has_fired(reports, number, at)
      } else {
        number == report.counter and any hit in report.hits { hit == at }
      }
  }
}

// A minute's counts are of just the live hits in it, and a minute that has any is listed.
pub proof fn minutes_are_exact(desk: Desk, number: Int, index: Int) {
  require 0 <= number < desk.setup.required.size
  claim all_time().count(
    at => desk.is_live_hit(number, at) and ledger.is_in_minute(at, desk.setup.start, index)
  ) == if desk.ledger.hits_by_minute.get(index) is some(counts) { counts[number] } else { 0 }

  unfold ledger.hit_count(desk.ledger.live, number, :minute(desk.setup.start, index))
}

// Each counter's counts are of just its judged hits, in live time and out of it.
pub proof fn counts_are_exact(desk: Desk, number: Int) {
  require 0 <= number < desk.counters.size
  claim desk.ledger.live_hits[number] == all_time().count(at => desk.is_live_hit(number, at))
  claim desk.ledger.set_aside_hits[number]
    == all_time().count(at => desk.has_judged_hit(number, at) and not desk.is_live_hit(number, at))

  unfold ledger.hit_count(desk.ledger.live, number, :whole_run)
  unfold ledger.hit_count(desk.ledger.set_aside, number, :whole_run)
}
