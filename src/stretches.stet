// A run cut into stretches of one length, to show how the rate of coincidences changes.
import ./instants { Instant, all_time }
import ./matching { Coincidence }
import ./merging { is_live, rule_for }
import ./rates { Tally }
import ./rule
import ./spans { Span }
import ./views { View }

const most = 10_000

// In nanoseconds. An Int would only hold 292 years of them.
pub type Length = i128 where it > 0

// The tally has the coincidences whose first hits are in the span, and the span's live time.
pub data Stretch { span: Span, tally: Tally }

pub data TooMany {}

// Whether the moment is from "Began" on, and before both "Judged until" and the latest "Reported
// until".
spec fn is_shown(view: View, at: Int) -> Bool {
  view.desk.setup.start <= at < view.desk.judged_until
    and any account in view.accounts { account.reaches_past(at) }
}

// Fails if there would be more than `most` of them.
pub fn cut(view: View, length: Length) -> List<Stretch> {
  spec desk = view.desk
  claim fails == is_shown(view, desk.setup.start + 10_000 * length)

  // They follow each other from "Began" on, and only the last is cut short.
  claim if succeeds {
    not is_shown(view, desk.setup.start + result.size * length)
      and every index in 0..result.size, at: Int {
        result[index].span.has(at)
          == (is_shown(view, at) and index * length <= at - desk.setup.start < (index + 1) * length)
      }
  }

  claim if succeeds {
    every stretch in result {
      stretch.tally.count == desk.coincidences().count(found => stretch.span.has(found.opening()))
    }
  }

  // No silent time is in a rate, and all of the live time is.
  claim if succeeds {
    every stretch in result {
      stretch.tally.nanos
        == all_time().count(at => stretch.span.has(at) and is_live(desk.counters, desk.setup, at))
    }
  }

  // No coincidence is left out of the table, or counted twice.
  claim if succeeds {
    every found in desk.coincidences() {
      result.count(stretch => stretch.span.has(found.opening())) == 1
    }
  }

  live = rates.live_time(view.desk)
  spans = spans_between(view.desk.setup.start, end_of(view), length)
  cuts = spans.map(span => {
    count = count_within(view.desk.coincidences(), span)
    Stretch { span, tally: Tally { count, nanos: live.within(span).length() } }
  })

  prove every found in desk.coincidences() {
    cuts.count(stretch => stretch.span.has(found.opening())) == 1
  } by {
    coincidence_is_shown(view, found)
    same_spans(cuts, spans, found.opening())
  }

  cuts
}

proof fn same_spans(cuts: [Stretch], spans: [Span], at: Int) {
  require cuts.size == spans.size, every index in 0..cuts.size { cuts[index].span == spans[index] }
  claim cuts.count(stretch => stretch.span.has(at)) == spans.count(span => span.has(at))

  if not cuts.is_empty() {
    same_spans(cuts[..cuts.size - 1], spans[..spans.size - 1], at)
  }
}

proof fn coincidence_is_shown(view: View, found: Coincidence) {
  require view.desk.coincidences().has(found)
  claim is_shown(view, found.opening())

  spec desk = view.desk
  spec end = desk.judged_until - desk.setup.window
  rule.matches_have_hits(rule_for(desk.setup), desk.live_hits(), end)
  rule.matches_are_real(rule_for(desk.setup), desk.live_hits(), end)
  prove any hit in found.hits { hit is not none }
  prove any number in 0..found.hits.size { desk.is_live_hit(number, found.opening()) }
}

// A desk goes on judging after its counters have stopped, and that time is in no stretch.
fn end_of(view: View) -> Int {
  claim every at: Int { is_shown(view, at) == (view.desk.setup.start <= at < result) }

  reported = view.accounts.filter_map(account => account.reported_until).max()
  min(view.desk.judged_until, reported else view.desk.setup.start)
}

fn spans_between(start: Instant, end: Int, length: Length) -> List<Span> {
  claim fails == (start + most * length < end)
  claim if succeeds {
    start + result.size * length >= end
      and (every index, span in result {
        span.from == start + index * length and span.to == min(span.from + length, end)
      })
      and every at in start..end { result.count(span => span.has(at)) == 1 }
  }

  var spans = List<Span>(), from = start
  while from < end {
    invariant spans.size <= most and from == max(min(start + spans.size * length, end), start)
    invariant every at: Int { spans.count(span => span.has(at)) == Int(start <= at < from) }

    if spans.size == most { fail TooMany {} }
    to = Instant(from + min(length, end - from))
    spans.push(Span { from, to })
    from = to
  }

  spans
}

fn count_within(found: [Coincidence], span: Span) -> Size {
  proved require matching.is_in_order(found)
  claim result == found.count(each => span.has(each.opening()))

  first = found.partition_point(each => each.at() < span.from)
  end = found.partition_point(each => each.at() < span.to)
  proof count_between(found, span, first, end)
  end - first
}

proof fn count_between(found: [Coincidence], span: Span, first: Int, end: Int) {
  require 0 <= first <= end
  require every index, each in found { span.has(each.opening()) == (first <= index < end) }
  claim found.count(each => span.has(each.opening()))
    == min(end, found.size) - min(first, found.size)

  if not found.is_empty() { count_between(found[..found.size - 1], span, first, end) }
}
