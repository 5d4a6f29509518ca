// How far each other counter's hits are ahead of the first counter's, on corrected times.
import ./instants { Instant }
import ./rates
import ./recording { Recording }
import ./setups { Window }
import ./spans { Spans }
import ./views { View }

// The rows run from this many widths behind to this many ahead.
pub const reach = 20
const row_count = 2 * reach + 1

pub type Row = Int where -reach <= it <= reach

// The number of pairs in each row, from the lowest up.
pub data Column { counts: List<Int> } where counts.size == row_count

pub fn Column.count(self, row: Row) -> Int { @counts[row + reach] }

// Rows that were narrower than the time step, or no multiple of it, would be filled unevenly.
pub fn row_width(view: View) -> Window {
  view.desk.setup.window.round_up(rates.time_step(view.desk) else 1)
}

// Compares the counter numbered `other` with the first one.
pub fn compare(recording: Recording, view: View, other: Size) -> Column {
  measured = rates.live_time(view.desk).intersection(view.desk.counters[other].heard)
  firsts = recording.hits[0].map(at => at - view.accounts[0].ahead)
  others = recording.hits[other].map(at => at - view.accounts[other].ahead)
  count_pairs(firsts, others, measured, row_width(view))
}

// Both lists are in order. A wide window can make a pair of nearly any two hits, so it counts the
// pairs below each row's edge, and never lists them.
fn count_pairs(firsts: [Int], others: [Int], measured: Spans, width: Window) -> Column {
  // No run is as long as the stretch that such rows cover.
  if width > Int.max_value() / row_count { return Column { counts: List.filled(row_count, 0) } }

  (low, high) = (lower_edge(-reach, width), lower_edge(reach + 1, width))
  taking_part = firsts.filter(at => has_stretch(measured, at, low, high))
  below = List.filled_by(row_count + 1, index => {
    pairs_below(taking_part, others, lower_edge(index - reach, width))
  })

  Column { counts: List.filled_by(row_count, index => below[index + 1] - below[index]) }
}

// Returns the least difference that goes in the row. A half goes to the higher of two rows.
fn lower_edge(row: Int, width: Window) -> Int { row * width - width / 2 }

// Whether the set has all the time from `at + low` until just before `at + high`.
fn has_stretch(measured: Spans, at: Int, low: Int, high: Int) -> Bool {
  from = Instant.of(i128(at) + low) else return false
  measured.first_gap(from) >= i128(at) + high
}

// Returns the number of pairs in which the other's time less the first's is below `limit`.
fn pairs_below(firsts: [Int], others: [Int], limit: Int) -> Int {
  var pairs = 0, passed = 0
  for first in firsts {
    while passed < others.size and others[passed] - first < limit { passed += 1 }
    pairs += passed
  }

  pairs
}

pub data Peak { row: Row, pairs: Int, median: Int }

// Of equal counts, it takes the row that's nearest to zero, and then the lower.
pub fn Column.peak(self) -> Peak {
  var best: Row = 0
  for distance in 1..=reach {
    if @count(-distance) > @count(best) { best = -distance }
    if @count(distance) > @count(best) { best = distance }
  }

  Peak { row: best, pairs: @count(best), median: @counts.sorted()[reach] }
}

// Whether it exceeds the median by at least 10 plus 5 times the median's square root. That's
// compared in squares, so that nothing is rounded.
pub fn Peak.is_clear(self) -> Bool {
  spare = i128(@pairs) - @median - 10
  spare >= 0 and spare * spare >= 25 * i128(@median)
}
