// The daemon's event loop. Each round takes what the readers have sent, saves it, judges what that
// settles, and only then answers them.
import conns { Conns }
import io
import net
import streams { LineReader }
import tasks
import zone { Zone }
import ./announcer { Announcer }
import ./instants
import ./journal { Journal, Round }
import ./merging { Receipt, Report }
import ./patience { Patience }
import ./protocol { Refusal }
import ./setups { Setup }

const limits = conns.Limits {
  max_unsent_bytes: 4 << 20,
  max_connections: 256,
  idle_timeout: forever,  // A stalled reader may come back at any time.
  write_timeout: forever,
}

// What a reader is owed at the end of the round.
type Answer = receipt | refusal(Refusal) | hang_up

// One round's input. Each `receipt` among the answers stands for the next of the reports.
type Inbox { reports: List<Report> = [], answers: List<(Int, Answer)> = [] }
  claim @answers.count(((_, answer)) => answer is :receipt) == @reports.size

// The connections, each under a number of its own.
type Readers { all: Conns<Int>, lines: Map<Int, LineReader> = Map(), accepted: Int = 0 }

// Runs until it's canceled, or the journal can't be written.
pub fn serve(folder: Path, edit run: Journal, delay: Duration, local: Zone, print: fn(Str)) {
  // Each deadline that the desk is given is a full delay behind the clock. 0 gives up on nothing.
  claim before merging.Desk.judge(_, deadline) {
    deadline == 0 or (last instants.now returned now and now - deadline >= delay.micros() * 1000)
  }

  // Readers are only answered once the reports that they sent have been committed, and with the
  // receipts for those.
  claim before Readers.answer(_, answers, receipts) {
    last Readers.collect returned inbox
      and answers == inbox.answers
      and last Journal.commit(_, round) returned given
      and round.reports == inbox.reports
      and given == receipts
  }

  claim never uses Conns.send except [Readers.answer]

  // By the time that this desk stops, the path may lead to another run's folder.
  own_folder = io.Folder.open_to_edit(folder)
  socket = protocol.socket_in(folder)
  listener = net.listen_at(socket)
  Log.line("listening at {socket}")

  var readers = Readers { all: Conns<Int>.new(limits) }, commentary = Announcer.new(run.desk, local)
  var waiting = Patience.new(delay), last_round = Clock.monotonic()
  while not tasks.is_canceled() {
    tasks.limit_waits(patience.round_time, () => readers.all.wait_and_accept([listener.id()]))
    this_round = Clock.monotonic()
    deadline = waiting.count_round(this_round - last_round, instants.now()) else 0
    last_round = this_round

    Inbox { reports, answers } = readers.collect(run.desk.setup, latest: Clock.now() + delay)
    readers.answer(answers, run.commit(Round { reports, deadline }))
    commentary.announce(run.desk, print)
  }

  as_cleanup(() => {
    // This sends the last answers.
    tasks.limit_waits(patience.round_time, () => readers.all.wait())
    own_folder.remove(protocol.socket_name)
  })
}

fn Readers.collect(edit self, setup: Setup, latest: Moment) -> Inbox {
  var inbox = Inbox {}
  while @all.next() is some(event) {
    match take event {
      :accepted(connection, _) => {
        @accepted += 1
        if @all.add(@accepted, connection) {
          @lines[@accepted] = LineReader.new(protocol.max_line_bytes)
        }
      }
      :data(reader, chunk) => {
        edit lines = @lines.get(reader) else panic("each connection has its lines")
        inbox.read_lines(reader, edit lines, chunk, setup, latest)
      }
      :read_closed(reader) => {
        // A last line with no ending may have been cut off, and would then vouch for its span
        // without all of the hits.
        edit lines = @lines.get(reader) else panic("each connection has its lines")
        var nothing = List<u8>()
        is_cut_off = lines.next_from_buffer(edit nothing, true) catch _ { true }
        if is_cut_off { inbox.answers.push((reader, :refusal(:cut_off))) }
        inbox.answers.push((reader, :hang_up))
      }
      :closed(reader, _) => _ = @lines.swap_remove(reader)
      :writable(_) => {}
    }
  }

  inbox
}

fn Inbox.read_lines(
  edit self,
  reader: Int,
  edit lines: LineReader,
  take chunk: List<u8>,
  setup: Setup,
  latest: Moment,
) {
  loop {
    has_line = lines.next_from_buffer(edit chunk, false) catch _ {
      @answers.push((reader, :refusal(:too_long)))
      continue
    }

    if not has_line { return }
    report = protocol.parse_report(lines.line(), setup, latest) catch refusal {
      @answers.push((reader, :refusal(refusal)))
      continue
    }

    @reports.push(report)
    @answers.push((reader, :receipt))
  }
}

fn Readers.answer(edit self, answers: [(Int, Answer)], receipts: [Receipt]) {
  var receipts_used = 0
  for (reader, answer) in answers {
    match answer {
      :receipt => {
        @send_line(reader, receipts[receipts_used].name)
        receipts_used += 1
      }
      :refusal(refusal) => @send_line(reader, "error: {refusal.reason}")
      :hang_up => @all.close(reader)
    }
  }
}

// A reader that never reads its answers gets no more once they've piled up, but is still heard.
fn Readers.send_line(edit self, reader: Int, line: Str) {
  if @all.send(reader, "{line}\n") is :full { @all.shutdown(reader) }
}
