// A run as the report shows it.
import ./merging { Desk }

// What became of one counter's reports, apart from its hits in live time.
pub data Account {
  set_aside: Size,
  unjudged: Size,
  late: Size,
  reported_until: Int?,
  is_awaited: Bool,
}

// There's an account for each counter.
pub type View { pub readonly desk: Desk, pub readonly accounts: List<Account> }

// Returns the run as its own desk judged it.
pub fn as_judged(take desk: Desk) -> View {
  accounts = List.filled_by(desk.counters.size, number => account_for(desk, number))
  View { desk, accounts }
}

fn account_for(desk: Desk, number: Size) -> Account {
  counter = desk.counters[number]
  Account {
    set_aside: counter.idle_hits,
    unjudged: desk.unjudged_hits(number),
    late: counter.late_hits,
    reported_until: counter.reported.parts.last()?.to,
    is_awaited: not counter.reported.has(desk.judged_until),
  }
}
