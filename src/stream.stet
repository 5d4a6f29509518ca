// Turns what a counter prints into the spans and hits of reports.
//
// Each line is `TIME` for a hit, or `alive TIME` to say that there was none before then. The lines
// come in order of time, so each one vouches for the time since the one before.
import ./instants { Instant }
import ./spans { Span }

pub data Piece { span: Span, hits: List<Instant> }

pub table BadLine | reason: LogLine {
  unreadable      | "expected TIME or `alive TIME`, and the end of the line"
  out_of_order    | "the hit is earlier than the line before"
}

// A line's time is this much later than the one before, which is more than `max_gap`.
pub data LongGap { nanos: Int }

// A gap is measured twice. Whether its time is silent goes by `vouched_until`, since the next span
// has to begin just where the last one ended. Whether it's logged goes by `last_time`, since the
// log is about the times that the user can see on the lines. The two differ after:
// - a hit, which vouches for its own nanosecond. A gap that's 1 ns too long is logged, yet is live.
// - an unreadable line, which makes even a short gap silent. A long one is still logged.
pub type Stream {
  max_gap: Duration,
  vouched_until: Instant? = none,  // It's none if the next line can't carry on from there.
  last_time: Instant? = none,      // The time on the last line that wasn't passed over.
  last_hit: Instant? = none,
  has_alive_line: Bool = false,
  has_long_gap: Bool = false,
  pieces: List<Piece> = [],
}

// Nothing is vouched for between lines whose times are more than `max_gap` apart, since the counter
// may have been unplugged, or its clock may have jumped.
pub fn Stream.new(max_gap: Duration) -> Stream { Stream { max_gap } }

// Returns the gap before the line, if it's one to log.
pub fn Stream.read_line(edit self, line: [u8]) -> LongGap? {
  previous = @last_time
  match line.words().list() {
    [] => {}
    [word, time] if word == "alive" => @note_alive(instants.parse(time) else fail @lose_track())
    [time] => @note_hit(instants.parse(time) else fail @lose_track())
    else => fail @lose_track()
  }

  nanos = (try @last_time) - (try previous)
  if not @is_too_long(nanos) { return none }
  @has_long_gap = true
  LongGap { nanos }
}

// Without `alive` lines, a slow counter's quietest times are taken for silence, and left out of its
// rate.
pub fn Stream.may_overstate_rate(self) -> Bool { @has_long_gap and not @has_alive_line }

// A line that can't be read may have been a hit, so the time around it isn't vouched for.
pub fn Stream.lose_track(edit self) -> BadLine {
  @vouched_until = none
  :unreadable
}

// Returns what's been read since the last call.
pub fn Stream.take_pieces(edit self) -> List<Piece> { replace(edit @pieces, []) }

fn Stream.note_alive(edit self, at: Instant) {
  @has_alive_line = true
  from = @start_of_span(at)
  if at < from { return }

  if from < at { @add(Span { from, to: at }, []) }
  (@vouched_until, @last_time) = (at, at)
}

fn Stream.note_hit(edit self, at: Instant) {
  if @last_hit == at { return }
  to = Instant.of(at + 1) else fail @lose_track()
  from = @start_of_span(at)
  if at < from { fail BadLine.out_of_order }

  @add(Span { from, to }, [at])
  (@vouched_until, @last_time, @last_hit) = (to, at, at)
}

fn Stream.start_of_span(self, at: Instant) -> Instant {
  if @vouched_until is some(until) and not @is_too_long((at - until).abs()) { until } else { at }
}

fn Stream.is_too_long(self, nanos: Int) -> Bool { nanos.ceil_div(1000) * 1us > @max_gap }

fn Stream.add(edit self, span: Span, hits: [Instant]) {
  if edit @pieces.last() is some(last) and last.span.to == span.from {
    last.span = Span { from: last.span.from, to: span.to }
    last.hits.extend(hits)
  } else {
    @pieces.push(Piece { span, hits })
  }
}
