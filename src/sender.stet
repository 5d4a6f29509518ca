// Passes a counter's lines from standard input on to the desk. It holds each report until the desk
// has answered it, so a restart of the desk loses nothing.
import error
import io
import net
import streams { LineReader }
import system
import tasks
import ./protocol { Refusal }
import ./setups { Name }
import ./stream { LongGap, Stream }
import ./wording

const retry_interval = 200ms

// The reports from one read of the input. `was_sent` says whether a desk may have seen them.
type Batch { reports: List<Text>, answered: Size = 0, was_sent: Bool = false }

fn Batch.unanswered(self) -> [Text] { @reports[@answered..] }

type Sender {
  counter: Name,
  socket: Path,
  retry_for: Duration,
  last_answer: Text = "ok",
  is_all_used: Bool = true,
}

// Returns false if some of the input wasn't used, or if it had a long gap and no `alive` line. It
// fails if it can't reach the desk for `retry_for`.
pub fn send(folder: Path, counter: Name, max_gap: Duration, retry_for: Duration) -> Bool {
  var sender = Sender { counter, socket: protocol.socket_in(folder), retry_for }
  var input = Stream.new(max_gap), lines = LineReader.new(protocol.max_line_bytes)
  var has_ended = false
  while not has_ended {
    chunk = io.read_stdin_chunk()
    has_ended = chunk is none
    sender.read_lines(edit input, edit lines, chunk else [], has_ended)

    pieces = input.take_pieces()
    reports = pieces.map(piece => protocol.format_report(counter, piece.span, piece.hits))
    sender.deliver(Batch { reports })
  }

  sender.is_all_used and not input.may_overstate_rate()
}

fn Sender.read_lines(
  edit self,
  edit input: Stream,
  edit lines: LineReader,
  take chunk: List<u8>,
  is_last: Bool,
) {
  loop {
    {
      has_line = lines.next_from_buffer(edit chunk, is_last) catch _ { fail input.lose_track() }
      if not has_line { return }

      // A time that was cut off would still read as a time.
      if not lines.line_with_ending().ends_with("\n") { fail input.lose_track() }
      if input.read_line(lines.line()) is some(gap) { @log_gap(lines.number, gap) }
    } catch bad {
      @log("skipped line {lines.number}: {bad.reason}")
      @is_all_used = false
    }
  }
}

fn Sender.log_gap(self, line_number: Int, gap: LongGap) {
  length = system.unquoted_line(wording.length(gap.nanos))
  advice: LogLine = "A counter that was listening needs `alive` lines or a larger --max-gap"
  found: LogLine = "line {line_number} is {length} later than the one before"
  @log("{found}, so that time counts as silent. {advice}")
}

fn Sender.deliver(edit self, take batch: Batch) {
  var give_up_at: MonotonicTime? = none
  while not batch.unanswered().is_empty() {
    @exchange(edit batch) catch e {
      if e is UnknownCounter(_) { fail error.other("the desk has no counter of that name") }
      limit = give_up_at else {
        @log("waiting for a desk at {@socket}")
        Clock.monotonic() + @retry_for
      }

      give_up_at = limit
      if Clock.monotonic() >= limit or tasks.sleep(retry_interval) is not :woke {
        fail error.other("gave up on reaching the desk: {e}")
      }
    }
  }
}

data UnknownCounter {}

// Sends the unanswered reports, and counts each answer. It makes a new connection each time, since
// a failure on an old one wouldn't say whether the desk had stopped before this try or during it.
fn Sender.exchange(edit self, edit batch: Batch) {
  connection = net.connect_at(@socket)
  is_resend = replace(edit batch.was_sent, true)
  connection.add(batch.unanswered().join(""))

  var answers = LineReader.new(protocol.max_line_bytes)
  while not batch.unanswered().is_empty() {
    if not connection.next_line(edit answers) { fail error.other("it hung up") }
    answer = answers.line().utf8_lossy()
    if answer.ends_with(Refusal.unknown_counter.reason) { fail UnknownCounter {} }

    // The desk may have saved a report just before it stopped.
    @note_answer(if is_resend and answer == "repeated" { "ok" } else { answer })
    batch.answered += 1
  }
}

// Logs only changes, since a counter that lags has the same trouble with every report.
fn Sender.note_answer(edit self, answer: Str) {
  if answer != "ok" { @is_all_used = false }
  if answer == @last_answer { return }

  @last_answer = answer
  match answer {
    "ok" => @log("reports are being used again")
    "late" => @log("reports are arriving after their time was judged")
    "early" => @log("reports are from before the run began (see serve's --since)")
    "repeated" => @log("that time was reported before. Has the counter two readers?")
    else => @log("a report was refused: {system.unquoted_line(answer.trim_prefix("error: "))}")
  }
}

// Several readers often share a terminal, so each says which counter it's for.
fn Sender.log(self, message: LogLine) { Log.line("{system.unquoted_line(@counter)}: {message}") }
