// A run on disk: its setup, and then everything that the desk was told, in order. Replaying that
// gives the same desk again.
import bytes { Bytes }
import error
import server/wal
import ./instants { Instant }
import ./merging { Desk, Receipt, Report }
import ./setups { Setup }

const log_name = "journal"

// The reports that arrived together, and the deadline that was applied after them.
pub data Round { reports: List<Report>, deadline: Instant }

type Record = begin(Setup) | round(Round)

Record is Bytes { is_saved = true }

pub unique type Journal { pub readonly desk: Desk, log: wal.BlockingLog }

// Carries on with the run in `folder`, whatever its setup, or begins one if there's none.
pub fn Journal.open(folder: Path, setup_if_new: Setup) -> Journal {
  var replayed: Desk? = none
  var log = wal.open_blocking(folder, log_name, record => replay(edit replayed, record))
  if take replayed is some(desk) { return Journal { desk, log } }

  log.append(bytes.encode(Record.begin(setup_if_new)))
  Journal { desk: Desk.new(setup_if_new), log }
}

// Saves the round and applies it. Returns a receipt for each report.
pub fn Journal.commit(edit self, round: Round) -> List<Receipt> {
  // The desk hears nothing that isn't on the disk.
  claim before apply(_, _) { wal.BlockingLog.append returned _ }

  if round.reports.is_empty() and round.deadline <= @desk.judged_until { return [] }
  @log.append(bytes.encode(Record.round(round)))
  apply(edit @desk, round)
}

// Returns the run as it stands. A daemon may be adding to it meanwhile.
pub fn read_run(folder: Path) -> Desk {
  var replayed: Desk? = none
  wal.read(folder, log_name, record => replay(edit replayed, record))
  replayed else fail error.other("the run hasn't begun")
}

fn apply(edit desk: Desk, round: Round) -> List<Receipt> {
  var receipts = List<Receipt>()
  for report in round.reports { receipts.push(desk.receive(report)) }
  desk.judge(round.deadline)
  receipts
}

// Returns false if the record doesn't belong here.
fn replay(edit replayed: Desk?, saved: [u8]) -> Bool {
  match bytes.try_decode<Record>(saved) else return false {
    :begin(setup) => {
      if replayed is not none { return false }
      replayed = Desk.new(setup)
    }
    :round(round) => {
      edit desk = replayed else return false
      if round.reports.any(report => report.counter >= desk.counters.size) { return false }
      _ = apply(edit desk, round)
    }
  }

  true
}
