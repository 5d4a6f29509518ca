// What the desk promises the club, in terms of the reports that it was sent. These follow from the
// claims on Desk, so they hold of every desk, however it came about. Only proofs are here.
import ./merging { Desk, Report, is_live, rule_for }
import ./rule

// Each hit of a coincidence is one that its counter reported, and is in live time.
pub proof fn nothing_is_made_up(desk: Desk, index: Size, number: Size, at: Int) {
  require index < desk.coincidences().size, desk.coincidences()[index].has(number, at)
  claim any report in desk.received { report.counter == number and lists(report, at) }
  claim desk.setup.start <= at < desk.judged_until and is_live(desk.counters, desk.setup, at)

  rule.matches_are_real(
    rule_for(desk.setup),
    desk.live_hits(),
    desk.judged_until - desk.setup.window,
  )
  fired_is_listed(desk.received, number, at)
}

// If a hit in live time is in no coincidence, and its window has been judged, then some required
// counter has no hit in that window that's left over too.
pub proof fn nothing_is_missed(desk: Desk, number: Size, at: Int) {
  require is_left_over(desk, number, at), at + desk.setup.window < desk.judged_until
  claim any required in 0..desk.setup.required.size {
    every other in at..=at + desk.setup.window { not is_left_over(desk, required, other) }
  }

  rule.none_is_missed(
    rule_for(desk.setup),
    desk.live_hits(),
    desk.judged_until - desk.setup.window,
    number,
    at,
  )
}

spec fn is_left_over(desk: Desk, number: Int, at: Int) -> Bool {
  desk.is_live_hit(number, at) and not any found in desk.coincidences() { found.has(number, at) }
}

spec fn lists(report: Report, at: Int) -> Bool {
  any hit in report.hits { hit == at }
}

proof fn fired_is_listed(reports: [Report], number: Int, at: Int) {
  claim if merging.is_reported(reports, number, at) {
    any report in reports {
      report.counter == number
        and report.span.from <= at < report.span.to
        and lists(report, at) == merging.has_fired(reports, number, at)
    }
  }
}
