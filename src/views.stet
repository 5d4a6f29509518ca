// A run as the report shows it: as its own desk judged it, or judged again by a new desk, with
// another window and on corrected times.
import ./corrections { Correction }
import ./instants { Instant, all_time }
import ./merging { Desk, Report, has_fired, is_heard_hit }
import ./recording { Recording, each_counts_once, is_rising, lists }
import ./setups { Setup, Window }
import ./spans { Span, Spans }

// What became of one counter's reports, apart from its hits in live time.
pub data Account {
  ahead: Correction = 0,
  set_aside: Size,
  unjudged: Size,
  late: Size,
  reported_until: Int?,
  is_awaited: Bool,  // The run's own desk is waiting for it.
}

pub type View {
  pub readonly desk: Desk,
  pub readonly accounts: List<Account>,
  pub readonly run_window: Window,  // The one that the run's own desk has.
}
  claim @accounts.size == @desk.counters.size
  claim every number in 0..@accounts.size, at: Int {
    if @desk.counters[number].heard.covers(at) { @accounts[number].reaches_past(at) }
  }

// Whether the counter's "Reported until" is later than that moment.
pub spec fn Account.reaches_past(self, at: Int) -> Bool {
  @reported_until is some(end) and at < end
}

// Whether each hit that the run's `own` desk took from that counter is counted once: in live time
// by `desk`, as set aside, or as unjudged, which are those that are corrected to "Judged until" or
// later.
spec fn accounts_for_each_hit(
  account: Account,
  desk: Desk,
  own: Desk,
  number: Int,
  ahead: Int,
) -> Bool {
  0 <= number < desk.counters.size
    and account.ahead == ahead
    and desk.ledger.live_hits[number] + account.set_aside + account.unjudged
      == all_time().count(at => is_heard_hit(own.counters, own.received, number, at))
    and account.unjudged == all_time().count(
      at => at - ahead >= desk.judged_until and is_heard_hit(own.counters, own.received, number, at)
    )
}

// Returns the run as its own desk judged it.
pub fn as_judged(take desk: Desk) -> View {
  claim identical(result.desk, desk)
  claim every number in 0..desk.counters.size {
    accounts_for_each_hit(result.accounts[number], desk, desk, number, 0)
  }

  accounts = List.filled_by(desk.counters.size, number => account_for(desk, number))
  View { run_window: desk.setup.window, desk, accounts }
}

// `ahead` has a correction for each counter.
pub fn judged_again(recording: Recording, window: Window, ahead: [Correction]) -> View {
  require ahead.size == recording.desk.counters.size

  spec own = recording.desk
  claim result.desk.setup == Setup { ..own.setup, window }

  // "Judged until" moves back by the largest positive correction, but not past the start.
  claim result.desk.judged_until
    == max(own.judged_until - max(ahead.max() else 0, 0), own.setup.start)

  // Up to then, the new desk has heard just what the run's own desk did, corrected, and has just
  // those hits. The claims on Desk then say what its coincidences and counts are.
  claim every number in 0..ahead.size, at: Int {
    result.desk.counters[number].heard.covers(at)
      == (own.setup.start <= at < result.desk.judged_until
        and own.counters[number].heard.covers(at + ahead[number]))
  }

  claim every number in 0..ahead.size, at: Int {
    result.desk.has_judged_hit(number, at)
      == (own.setup.start <= at < result.desk.judged_until
        and own.has_judged_hit(number, at + ahead[number]))
  }

  claim every number in 0..ahead.size {
    accounts_for_each_hit(result.accounts[number], result.desk, own, number, ahead[number])
  }

  // Any later moment would depend on time that the run's own desk hasn't settled.
  run = recording.desk
  until: Instant = max(run.judged_until - max(ahead.max() else 0, 0), run.setup.start)

  var desk = Desk.new(Setup { ..run.setup, window })
  for number, counter in run.counters {
    invariant desk.setup == Setup { ..run.setup, window } and desk.judged_until == run.setup.start
    invariant every each in 0..ahead.size, at: Int {
      desk.counters[each].heard.covers(at)
        == (each < number
          and run.setup.start <= at < until
          and run.counters[each].heard.covers(at + ahead[each]))
    }

    invariant every each in 0..number, at: Int {
      if desk.counters[each].heard.covers(at) {
        has_fired(desk.received, each, at) == lists(recording.hits[each], at + ahead[each])
      }
    }

    retell(edit desk, number, counter.heard, recording.hits[number], ahead[number], until)
  }

  prove every counter in desk.counters { not counter.heard.covers(until) }
  desk.judge(until)
  prove desk.judged_until == until
  accounts = List.filled_by(ahead.size, number => {
    corrected_account(recording, desk, number, ahead[number])
  })

  View { desk, accounts, run_window: run.setup.window }
}

// Reports one counter's time and hits to the new desk, corrected. It's told nothing from `until`
// on, since it would judge any moment that every counter had reported.
fn retell(
  edit desk: Desk,
  number: Size,
  heard: Spans,
  hits: [Instant],
  ahead: Correction,
  until: Instant,
) {
  proved require number < desk.counters.size and desk.judged_until == desk.setup.start
  proved require is_rising(hits) and every at: Int { not desk.counters[number].heard.covers(at) }
  claim leaves_others(desk, old desk, number)
  claim every at: Int {
    desk.counters[number].heard.covers(at)
      == (desk.setup.start <= at < until and heard.covers(at + ahead))
  }

  claim every at: Int {
    if desk.counters[number].heard.covers(at) {
      has_fired(desk.received, number, at) == lists(hits, at + ahead)
    }
  }

  for part in heard.parts {
    invariant leaves_others(desk, old desk, number)

    invariant every at: Int {
      if desk.counters[number].heard.covers(at) {
        has_fired(desk.received, number, at) == lists(hits, at + ahead)
      }
    }

    (from, to) = (max(part.from - ahead, desk.setup.start), min(part.to - ahead, until))
    if from >= to { continue }
    span = Span { from, to }
    report = Report { counter: number, span, hits: corrected_within(span, hits, ahead) }
    proof merging.one_more_report(desk.received, report)
    _ = desk.receive(report)
  }
}

// Whether nothing has changed but what that one counter has reported.
spec fn leaves_others(desk: Desk, before: Desk, number: Int) -> Bool {
  desk.setup == before.setup
    and desk.judged_until == before.judged_until
    and every other in 0..desk.counters.size, at: Int {
      if other != number {
        desk.counters[other].heard.covers(at) == before.counters[other].heard.covers(at)
          and has_fired(desk.received, other, at) == has_fired(before.received, other, at)
      }
    }
}

// Returns the corrected times of the hits that move into the span.
fn corrected_within(span: Span, hits: [Instant], ahead: Correction) -> List<Instant> {
  proved require is_rising(hits)
  claim every at: Int {
    lists(result, at) == (span.has(at) and lists(hits, at + ahead))
  }

  first = hits.partition_point(at => at - ahead < span.from)
  end = hits.partition_point(at => at - ahead < span.to)
  hits[first..end].map(at => Instant(at - ahead))
}

// Accounts for the hits that the new desk wasn't told of, as well as those that it set aside.
fn corrected_account(recording: Recording, desk: Desk, number: Size, ahead: Correction) -> Account {
  proved require number < recording.hits.size and number < desk.counters.size
  proved require every at: Int {
    desk.has_judged_hit(number, at)
      == (desk.setup.start <= at < desk.judged_until and lists(recording.hits[number], at + ahead))
  }

  claim accounts_for_each_hit(result, desk, recording.desk, number, ahead)
  claim every at: Int {
    if recording.desk.counters[number].heard.covers(at + ahead) { result.reaches_past(at) }
  }

  own = account_for(recording.desk, number)
  hits = recording.hits[number]
  proof {
    spec (start, until, run) = (desk.setup.start, desk.judged_until, recording.desk)
    merging.counts_are_exact(desk, number)
    each_counts_once(hits, ahead, start, until)
    count_same(
      all_time(),
      at => desk.has_judged_hit(number, at),
      at => start <= at < until and lists(hits, at + ahead),
    )
    prove desk.ledger.live_hits[number] + desk.ledger.set_aside_hits[number]
      == all_time().count(at => desk.has_judged_hit(number, at))

    // So the new desk has counted just the hits that are corrected into its judged time.
    prove desk.ledger.live_hits[number] + desk.ledger.set_aside_hits[number]
      == hits.count(at => start <= at - ahead < until)
    each_counts_once(hits, 0, 0, Int.max_value())
    prove hits.size == all_time().count(at => is_heard_hit(run.counters, run.received, number, at))
    each_counts_once(hits, 0, max(until + ahead, 0), Int.max_value())
    prove hits.count(at => at - ahead >= until) == all_time()
      .count(at => at - ahead >= until and is_heard_hit(run.counters, run.received, number, at))
    prove hits.size
      == hits.count(at => at - ahead < start)
        + hits.count(at => start <= at - ahead < until)
        + hits.count(at => at - ahead >= until)
  }

  Account {
    ..own,
    ahead,
    set_aside: desk.ledger.set_aside_hits[number] + hits.count(at => at - ahead < desk.setup.start),
    unjudged: hits.count(at => at - ahead >= desk.judged_until),
    reported_until: own.reported_until.map(at => at - ahead),
  }
}

fn account_for(desk: Desk, number: Size) -> Account {
  counter = desk.counters[number]
  Account {
    set_aside: desk.ledger.set_aside_hits[number],
    unjudged: desk.unjudged_hits(number),
    late: counter.late_hits,
    reported_until: counter.reported.parts.last()?.to,
    is_awaited: not counter.reported.has(desk.judged_until),
  }
}
