// What the desk promises the club, in terms of the reports that it was sent. These follow from the
// claims on Desk, so they hold of every desk, however it came about. Only proofs are here.
import ./merging { Desk, Report, has_fired, is_live, is_reported, rule_for }
import ./rule
import ./spans

// The order of arrival doesn't change the result. Two desks may get the reports in any order, each
// as often as they like, and judge at different times on the way.
pub proof fn order_is_ignored(a: Desk, b: Desk) {
  require a.setup == b.setup, not a.counters.is_empty()
  require every report in a.received { b.received.has(report) }
  require every report in b.received { a.received.has(report) }
  require are_consistent(a.received), a.is_on_time(), b.is_on_time()

  // Each has judged as far as it can, and past the other's deadline, as it has if they're the same.
  require a.is_waiting(), b.is_waiting(), a.deadline <= b.judged_until, b.deadline <= a.judged_until

  claim a.judged_until == b.judged_until and a.coincidences() == b.coincidences()
  claim every number in 0..a.counters.size { a.counters[number] == b.counters[number] }
  claim a.ledger.live_hits == b.ledger.live_hits
    and a.ledger.set_aside_hits == b.ledger.set_aside_hits

  prove every number: Int, at: Int {
    is_reported(a.received, number, at) == is_reported(b.received, number, at)
  }

  prove every number: Int, at: Int {
    has_fired(a.received, number, at) == has_fired(b.received, number, at)
  } by {
    fired_is_listed(a.received, number, at)
    fired_is_listed(b.received, number, at)
  }

  prove every number in 0..a.counters.size, at: Int {
    a.counters[number].heard.covers(at) == b.counters[number].heard.covers(at)
  }

  prove every number in 0..a.counters.size {
    a.counters[number].heard == b.counters[number].heard
      and a.counters[number].reported == b.counters[number].reported
  } by {
    spans.same_time_is_same_set(a.counters[number].heard, b.counters[number].heard)
    spans.same_time_is_same_set(a.counters[number].reported, b.counters[number].reported)
  }

  prove a.judged_until == b.judged_until
  prove every number: Int, at: Int { a.is_live_hit(number, at) == b.is_live_hit(number, at) }

  rule.later_hits_are_ignored(
    rule_for(a.setup),
    a.live_hits(),
    b.live_hits(),
    a.judged_until - a.setup.window,
  )
  prove every number in 0..a.counters.size {
    a.ledger.live_hits[number] == b.ledger.live_hits[number]
      and a.ledger.set_aside_hits[number] == b.ledger.set_aside_hits[number]
  } by {
    merging.counts_are_exact(a, number)
    merging.counts_are_exact(b, number)
  }
}

// Whether reports of one counter list the same hits wherever they overlap. If they don't, the first
// to arrive has to stand, since its time may be judged before the other comes.
spec fn are_consistent(reports: [Report]) -> Bool {
  every a in reports, b in reports, at in a.hits {
    if a.counter == b.counter and b.span.has(at) { lists(b, at) }
  }
}

// Each hit of a coincidence is one that its counter reported, and is in live time.
pub proof fn nothing_is_made_up(desk: Desk, index: Size, number: Size, at: Int) {
  require index < desk.coincidences().size, desk.coincidences()[index].has(number, at)
  claim any report in desk.received { report.counter == number and lists(report, at) }
  claim desk.setup.start <= at < desk.judged_until and is_live(desk.counters, desk.setup, at)

  rule.matches_are_real(
    rule_for(desk.setup),
    desk.live_hits(),
    desk.judged_until - desk.setup.window,
  )
  fired_is_listed(desk.received, number, at)
}

// If a hit in live time is in no coincidence, and its window has been judged, then some required
// counter has no hit in that window that's left over too.
pub proof fn nothing_is_missed(desk: Desk, number: Size, at: Int) {
  require is_left_over(desk, number, at), at + desk.setup.window < desk.judged_until
  claim any required in 0..desk.setup.required.size {
    every other in at..=at + desk.setup.window { not is_left_over(desk, required, other) }
  }

  rule.none_is_missed(
    rule_for(desk.setup),
    desk.live_hits(),
    desk.judged_until - desk.setup.window,
    number,
    at,
  )
}

spec fn is_left_over(desk: Desk, number: Int, at: Int) -> Bool {
  desk.is_live_hit(number, at) and not any found in desk.coincidences() { found.has(number, at) }
}

spec fn lists(report: Report, at: Int) -> Bool {
  any hit in report.hits { hit == at }
}

proof fn fired_is_listed(reports: [Report], number: Int, at: Int) {
  claim if is_reported(reports, number, at) {
    any report in reports {
      report.counter == number
        and report.span.from <= at < report.span.to
        and lists(report, at) == has_fired(reports, number, at)
    }
  }
}
