// Turns what a counter prints into the spans and hits of reports.
//
// Each line is `TIME` for a hit, or `alive TIME` to say that there was none before then. The lines
// come in order of time, so each one vouches for the time since the one before.
import ./instants { Instant }
import ./spans { Span }

pub data Piece { span: Span, hits: List<Instant> }

pub table BadLine | reason: LogLine {
  unreadable      | "expected TIME or `alive TIME`, and the end of the line"
  out_of_order    | "the hit is earlier than the line before"
}

pub type Stream {
  max_gap: Duration,
  until: Instant? = none,   // Where the last line left off, if the next can carry on from it.
  latest: Instant? = none,  // The time on the last line that wasn't passed over.
  last_hit: Instant? = none,
  pub readonly has_alive_line: Bool = false,
  pieces: List<Piece> = [],
}

// Nothing is vouched for between lines whose times are more than `max_gap` apart, since the counter
// may have been unplugged, or its clock may have jumped.
pub fn Stream.new(max_gap: Duration) -> Stream { Stream { max_gap } }

// Returns how many nanoseconds later the line is than the one before, if that's over `max_gap`.
pub fn Stream.read_line(edit self, line: [u8]) -> Int? {
  previous = @latest
  match line.words().list() {
    [] => {}
    [word, time] if word == "alive" => @note_alive(instants.parse(time) else fail @lose_track())
    [time] => @note_hit(instants.parse(time) else fail @lose_track())
    else => fail @lose_track()
  }

  gap = (try @latest) - (try previous)
  if @is_too_long(gap) { gap } else { none }
}

// A line that can't be read may have been a hit, so the time around it isn't vouched for.
pub fn Stream.lose_track(edit self) -> BadLine {
  @until = none
  :unreadable
}

// Returns what's been read since the last call.
pub fn Stream.take_pieces(edit self) -> List<Piece> { replace(edit @pieces, []) }

fn Stream.note_alive(edit self, at: Instant) {
  @has_alive_line = true
  from = @start_of_span(at)
  if at < from { return }

  if from < at { @add(Span { from, to: at }, []) }
  (@until, @latest) = (at, at)
}

fn Stream.note_hit(edit self, at: Instant) {
  if @last_hit == at { return }
  to = Instant.of(at + 1) else fail @lose_track()
  from = @start_of_span(at)
  if at < from { fail BadLine.out_of_order }

  @add(Span { from, to }, [at])
  (@until, @latest, @last_hit) = (to, at, at)
}

fn Stream.start_of_span(self, at: Instant) -> Instant {
  if @until is some(until) and not @is_too_long((at - until).abs()) { until } else { at }
}

fn Stream.is_too_long(self, nanos: Int) -> Bool { nanos.ceil_div(1000) * 1us > @max_gap }

fn Stream.add(edit self, span: Span, hits: [Instant]) {
  if edit @pieces.last() is some(last) and last.span.to == span.from {
    last.span = Span { from: last.span.from, to: span.to }
    last.hits.extend(hits)
  } else {
    @pieces.push(Piece { span, hits })
  }
}
