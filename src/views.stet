// A run as the report shows it: as its own desk judged it, or judged again by a new desk, with
// another window and on corrected times.
import ./corrections { Correction }
import ./instants { Instant }
import ./merging { Desk, Report }
import ./recording { Recording }
import ./setups { Setup, Window }
import ./spans { Span, Spans }

// What became of one counter's reports, apart from its hits in live time.
pub data Account {
  ahead: Correction = 0,
  set_aside: Size,
  unjudged: Size,
  late: Size,
  reported_until: Int?,
  is_awaited: Bool,  // The run's own desk is waiting for it.
}

// There's an account for each counter.
pub type View {
  pub readonly desk: Desk,
  pub readonly accounts: List<Account>,
  pub readonly run_window: Window,  // The one that the run's own desk has.
}

// Returns the run as its own desk judged it.
pub fn as_judged(take desk: Desk) -> View {
  accounts = List.filled_by(desk.counters.size, number => account_for(desk, number))
  View { run_window: desk.setup.window, desk, accounts }
}

// `ahead` has a correction for each counter.
pub fn judged_again(recording: Recording, window: Window, ahead: [Correction]) -> View {
  require ahead.size == recording.desk.counters.size

  // Any later moment would depend on time that the run's own desk hasn't settled.
  run = recording.desk
  until: Instant = max(run.judged_until - max(ahead.max() else 0, 0), run.setup.start)

  var desk = Desk.new(Setup { ..run.setup, window })
  for number, counter in run.counters {
    retell(edit desk, number, counter.heard, recording.hits[number], ahead[number], until)
  }

  desk.judge(until)
  accounts = List.filled_by(ahead.size, number => {
    corrected_account(recording, desk, number, ahead[number])
  })

  View { desk, accounts, run_window: run.setup.window }
}

// Reports one counter's time and hits to the new desk, corrected. It's told nothing from `until`
// on, since it would judge any moment that every counter had reported.
fn retell(
  edit desk: Desk,
  number: Size,
  heard: Spans,
  hits: [Instant],
  ahead: Correction,
  until: Instant,
) {
  for part in heard.parts {
    (from, to) = (max(part.from - ahead, desk.setup.start), min(part.to - ahead, until))
    if from >= to { continue }
    first = hits.partition_point(at => at - ahead < from)
    end = hits.partition_point(at => at - ahead < to)
    corrected = hits[first..end].map(at => Instant(at - ahead))
    _ = desk.receive(Report { counter: number, span: Span { from, to }, hits: corrected })
  }
}

// Accounts for the hits that the new desk wasn't told of, as well as those that it set aside.
fn corrected_account(recording: Recording, desk: Desk, number: Size, ahead: Correction) -> Account {
  own = account_for(recording.desk, number)
  hits = recording.hits[number]
  Account {
    ..own,
    ahead,
    set_aside: desk.counters[number].idle_hits + hits.count(at => at - ahead < desk.setup.start),
    unjudged: hits.count(at => at - ahead >= desk.judged_until),
    reported_until: own.reported_until.map(at => at - ahead),
  }
}

fn account_for(desk: Desk, number: Size) -> Account {
  counter = desk.counters[number]
  Account {
    set_aside: counter.idle_hits,
    unjudged: desk.unjudged_hits(number),
    late: counter.late_hits,
    reported_until: counter.reported.parts.last()?.to,
    is_awaited: not counter.reported.has(desk.judged_until),
  }
}
