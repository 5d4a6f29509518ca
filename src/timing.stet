// How far each other counter's hits are ahead of the first counter's, on corrected times.
import ./instants { Instant }
import ./rates
import ./recording { Recording, is_rising }
import ./setups { Window }
import ./spans { Spans }
import ./time_steps
import ./views { View }

// The rows run from this many widths behind to this many ahead.
pub const reach = 20
const row_count = 2 * reach + 1

pub type Row = Int where -reach <= it <= reach

// The number of pairs in each row, from the lowest up.
pub data Column { counts: List<Int> } where counts.size == row_count

pub fn Column.count(self, row: Row) -> Int { @counts[row + reach] }

// Rows that were narrower than the time step, or no multiple of it, would be filled unevenly.
pub fn row_width(view: View) -> Window {
  claim if time_steps.shown(view.desk) is some(step) {
    result % step == 0 and result - step < view.desk.setup.window <= result
  } else {
    result == view.desk.setup.window
  }

  view.desk.setup.window.round_up(time_steps.shown(view.desk) else 1)
}

// Compares the counter numbered `other` with the first one.
pub fn compare(recording: Recording, view: View, other: Size) -> Column {
  measured = rates.live_time(view.desk).intersection(view.desk.counters[other].heard)
  firsts = recording.hits[0].map(at => at - view.accounts[0].ahead)
  others = recording.hits[other].map(at => at - view.accounts[other].ahead)
  count_pairs(firsts, others, measured, row_width(view))
}

// Whether that row is the nearest to the difference, with a half going to the higher.
spec fn goes_in(difference: Int, row: Int, width: Int) -> Bool {
  (2 * row - 1) * width <= 2 * difference < (2 * row + 1) * width
}

// Whether every moment that the rows cover around the hit was measured.
spec fn takes_part(first: Int, measured: Spans, width: Int) -> Bool {
  every at in first - (41 * width) / 2..first + (41 * width + 1) / 2 { measured.covers(at) }
}

// A wide window can make a pair of nearly any two hits, so this counts the pairs below each row's
// edge, and never lists them.
fn count_pairs(firsts: [Int], others: [Int], measured: Spans, width: Window) -> Column {
  proved require is_rising(firsts) and is_rising(others)
  claim every row in -20..=20 {
    result.counts[row + 20] == firsts
      .filter(first => takes_part(first, measured, width))
      .sum(first => others.count(other => goes_in(other - first, row, width)))
  }

  // No run is as long as the time that such rows cover.
  if width > Int.max_value() / row_count {
    prove every first in firsts { not takes_part(first, measured, width) } by {
      prove not measured.covers(first - 20 * width - width / 2)
        or not measured.covers(first + 21 * width - width / 2 - 1)
    }

    return Column { counts: List.filled(row_count, 0) }
  }

  (low, high) = (lower_edge(-reach, width), lower_edge(reach + 1, width))
  taking_part = firsts.filter(at => covers_around(measured, at, low, high))
  prove low == -((41 * width) / 2) and high == (41 * width + 1) / 2
  prove every first in firsts {
    covers_around(measured, first, low, high) == takes_part(first, measured, width)
  }

  prove taking_part == firsts.filter(first => takes_part(first, measured, width))
  prove is_rising(taking_part)
  below = List.filled_by(row_count + 1, index => {
    pairs_below(taking_part, others, lower_edge(index - reach, width))
  })

  prove every row in -20..=20 {
    below[row + 21] - below[row + 20]
      == taking_part.sum(first => others.count(other => goes_in(other - first, row, width)))
  } by {
    between_edges(taking_part, others, row, width)
  }

  Column { counts: List.filled_by(row_count, index => below[index + 1] - below[index]) }
}

spec fn pair_count(firsts: [Int], others: [Int], limit: Int) -> Int {
  firsts.sum(first => others.count(other => other - first < limit))
}

proof fn between_edges(firsts: [Int], others: [Int], row: Int, width: Int) {
  require width > 0
  claim pair_count(firsts, others, (row + 1) * width - width / 2)
      - pair_count(firsts, others, row * width - width / 2)
    == firsts.sum(first => others.count(other => goes_in(other - first, row, width)))

  if firsts.last() is some(last) {
    between_edges(firsts[..firsts.size - 1], others, row, width)
    prove others.count(other => other - last < (row + 1) * width - width / 2)
      == others.count(other => other - last < row * width - width / 2)
        + others.count(other => goes_in(other - last, row, width))
  }
}

// Returns the least difference that goes in the row. A half goes to the higher of two rows.
fn lower_edge(row: Int, width: Window) -> Int { row * width - width / 2 }

// Whether the set has all the time from `at + low` until just before `at + high`.
fn covers_around(measured: Spans, at: Int, low: Int, high: Int) -> Bool {
  proved require low < high
  claim result == every moment in at + low..at + high { measured.covers(moment) }

  from = Instant.of(i128(at) + low) else return false
  measured.first_gap(from) >= i128(at) + high
}

// Returns the number of pairs in which the other's time less the first's is below `limit`.
fn pairs_below(firsts: [Int], others: [Int], limit: Int) -> Int {
  proved require is_rising(firsts) and is_rising(others)
  claim result == pair_count(firsts, others, limit)

  var pairs = 0, passed = 0
  for first in firsts {
    while passed < others.size and others[passed] - first < limit { passed += 1 }
    prove passed == others.count(other => other - first < limit)
    pairs += passed
  }

  pairs
}

pub data Peak { row: Row, pairs: Int, median: Int }

// Of equal counts, it takes the row that's nearest to zero, and then the lower.
pub fn Column.peak(self) -> Peak {
  claim result.pairs == @count(result.row) and every row in -20..=20 {
    @counts[row + 20] < result.pairs
      or (@counts[row + 20] == result.pairs
        and (result.row.abs(), Int(result.row)) <= (row.abs(), row))
  }

  var best: Row = 0
  for distance in 1..=reach {
    if @count(-distance) > @count(best) { best = -distance }
    if @count(distance) > @count(best) { best = distance }
  }

  Peak { row: best, pairs: @count(best), median: @counts.sorted()[reach] }
}

// Whether it exceeds the median by at least 10 plus 5 times the median's square root. That's
// compared in squares, so that nothing is rounded.
pub fn Peak.is_clear(self) -> Bool {
  spare = i128(@pairs) - @median - 10
  spare >= 0 and spare * spare >= 25 * i128(@median)
}
