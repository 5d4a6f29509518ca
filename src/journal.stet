// A run on disk: its setup, and then everything that the desk was told, in order. Replaying that
// gives the same desk again.
import bytes { Bytes }
import error
import server/wal
import ./instants { Instant }
import ./merging { Desk, Receipt, Report }
import ./recording { Recording }
import ./setups { Setup }

const log_name = "journal"

// The reports that arrived together, and the deadline that was applied after them.
pub data Round { reports: List<Report>, deadline: Instant }

type Record = begin(Setup) | round(Round)

Record is Bytes { is_saved = true }

claim every record: Record { bytes.try_decode<Record>(bytes.encode(record)) == record }

pub unique type Journal { pub readonly desk: Desk, log: wal.BlockingLog }
  claim @desk.is_waiting()

// Carries on with the run in `folder`, whatever its setup, or begins one if there's none.
pub fn Journal.open(folder: Path, setup_if_new: Setup) -> Journal {
  var replayed: Desk? = none
  var log = wal.open_blocking(folder, log_name, record => {
    invariant if replayed is some(desk) { desk.is_waiting() }

    replay(edit replayed, record) is not none
  })

  if take replayed is some(desk) { return Journal { desk, log } }

  log.append(bytes.encode(Record.begin(setup_if_new)))
  Journal { desk: Desk.new(setup_if_new), log }
}

// Saves the round and applies it. Returns a receipt for each report.
pub fn Journal.commit(edit self, round: Round) -> List<Receipt> {
  // The desk hears nothing that isn't on the disk.
  claim before apply(_, _) { wal.BlockingLog.append returned _ }

  // There's no receipt until this very round has been saved.
  claim if succeeds { result.size == round.reports.size }
  claim if succeeds and not round.reports.is_empty() {
    any wal.BlockingLog.append(_, saved) returned _ { saved == bytes.encode(Record.round(round)) }
  }

  claim if fails { identical(@desk, old @desk) }

  // The desk gets each report, and no deadline but the round's.
  claim if succeeds {
    @desk.received == (old @desk).received + round.reports
      and round.deadline <= @desk.judged_until
      and @desk.deadline <= max((old @desk).deadline, round.deadline)
  }

  // The deadline comes after the reports, so only an earlier round's can make them late.
  claim if succeeds and meet_deadline(round.reports, old @desk) {
    not result.has(:late) and (@desk.is_on_time() or not (old @desk).is_on_time())
  }

  if round.reports.is_empty() and round.deadline <= @desk.judged_until { return [] }
  @log.append(bytes.encode(Record.round(round)))
  apply(edit @desk, round)
}

// Returns the run as it stands. A daemon may be adding to it meanwhile.
pub fn read_run(folder: Path) -> Desk { read_all(folder, keeps_reports: false).0 }

// Does the same, and keeps the run's hits.
pub fn read_recording(folder: Path) -> Recording {
  (desk, reports) = read_all(folder, keeps_reports: true)
  Recording.new(desk, reports)
}

// A long run's reports take a lot of memory, so they're only returned if they're asked for.
fn read_all(folder: Path, keeps_reports: Bool) -> (Desk, List<Report>) {
  claim if succeeds and keeps_reports { result.1 == result.0.received }

  var replayed: Desk? = none, kept = List<Report>()
  wal.read(folder, log_name, record => {
    invariant if keeps_reports {
      if replayed is some(desk) { kept == desk.received } else { kept.is_empty() }
    }

    reports = replay(edit replayed, record) else return false
    if keeps_reports { kept.append(reports) }
    true
  })

  (replayed else fail error.other("the run hasn't begun"), kept)
}

spec fn meet_deadline(reports: [Report], desk: Desk) -> Bool {
  every report in reports { max(report.span.from, desk.setup.start) >= desk.deadline }
}

fn apply(edit desk: Desk, round: Round) -> List<Receipt> {
  claim result.size == round.reports.size and desk.received == (old desk).received + round.reports
  claim desk.is_waiting() and desk.deadline == max((old desk).deadline, round.deadline)
  claim if meet_deadline(round.reports, old desk) {
    not result.has(:late) and (desk.is_on_time() or not (old desk).is_on_time())
  }

  var receipts = List<Receipt>()
  for report in round.reports { receipts.push(desk.receive(report)) }

  desk.judge(round.deadline)
  receipts
}

// Returns the reports that the record gave the desk, or none if it doesn't belong here.
fn replay(edit replayed: Desk?, saved: [u8]) -> List<Report>? {
  // No saved report is passed over.
  claim if result is not none and bytes.try_decode<Record>(saved) is some(:round(round)) {
    old replayed is some(earlier)
      and replayed is some(desk)
      and desk.received == earlier.received + round.reports
  }

  match try bytes.try_decode<Record>(saved) {
    :begin(setup) => {
      if replayed is not none { return none }
      replayed = Desk.new(setup)
      []
    }
    :round(round) => {
      edit desk = replayed else return none
      if round.reports.any(report => report.counter >= desk.counters.size) { return none }
      _ = apply(edit desk, round)
      round.reports
    }
  }
}
