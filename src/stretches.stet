// A run cut into stretches of one length, to show how the rate of coincidences changes.
import ./instants { Instant }
import ./matching { Coincidence }
import ./rates { Tally }
import ./spans { Span }
import ./views { View }

const most = 10_000

// In nanoseconds. An Int would only hold 292 years of them.
pub type Length = i128 where it > 0

// The tally has the coincidences whose first hits are in the span, and the span's live time.
pub data Stretch { span: Span, tally: Tally }

pub data TooMany {}

// Fails if there would be more than `most` of them.
pub fn cut(view: View, length: Length) -> List<Stretch> {
  live = rates.live_time(view.desk)
  spans_between(view.desk.setup.start, end_of(view), length).map(span => {
    count = count_within(view.desk.coincidences(), span)
    Stretch { span, tally: Tally { count, nanos: live.within(span).length() } }
  })
}

// A desk goes on judging after its counters have stopped, and that time is in no stretch.
fn end_of(view: View) -> Int {
  reported = view.accounts.filter_map(account => account.reported_until).max()
  min(view.desk.judged_until, reported else view.desk.setup.start)
}

fn spans_between(start: Instant, end: Int, length: Length) -> List<Span> {
  var spans = List<Span>(), from = start
  while from < end {
    if spans.size == most { fail TooMany {} }
    to = Instant(from + min(length, end - from))
    spans.push(Span { from, to })
    from = to
  }

  spans
}

fn count_within(found: [Coincidence], span: Span) -> Size {
  first = found.partition_point(each => each.at() < span.from)
  end = found.partition_point(each => each.at() < span.to)
  end - first
}
