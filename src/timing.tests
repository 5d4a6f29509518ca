import random
import ./corrections { Correction }
import ./histories
import ./spans { Span }

fn spans_of(from: Instant, to: Instant) -> Spans {
  var spans = Spans.new()
  spans.add(Span { from, to })
  spans
}

// Returns the rows that have any pairs, with their counts.
fn Column.filled_rows(self) -> List<(Int, Int)> {
  List.filled_by(41, index => (index - 20, @counts[index])).filter(row => row.1 > 0)
}

test "a half goes to the higher row, and a pair that's beyond the table is left out" {
  others = [-206, -205, -6, -5, 4, 5, 204, 205].map(difference => 1000 + difference)
  expect count_pairs([1000], others, spans_of(0, 2000), 10).filled_rows()
    == [(-20, 1), (-1, 1), (0, 2), (1, 1), (20, 1)]
}

test "a hit takes part only if all the time around it was measured" {
  (from, to, pairs) = each((795, 1205, 1), (796, 1205, 0), (795, 1204, 0))
  expect count_pairs([1000], [1000], spans_of(from, to), 10).count(0) == pairs
}

test "the widest windows have no room in the longest run" {
  (middle, end) = (4_500_000_000_000_000_000, 9_000_000_000_000_000_000)
  widest = end / 41
  expect count_pairs([middle], [0, end - 99], spans_of(0, end), widest).filled_rows() == [(20, 1)]
  width = each(widest + 1, Int.max_value() / 41, Int.max_value() / 41 + 1, Int.max_value())
  expect count_pairs([0, middle, end], [0, end], spans_of(0, end), width).filled_rows().is_empty()
}

test "each column is what trying every pair gives" (seed: u64) {
  var rng = random.new(seed)
  history = histories.made_up(edit rng)
  ahead = List.filled_by(3, _ => Correction(rng.between(-15, 15)))
  width = each(1, 2, 3)
  view = views.judged_again(history.recording, width, ahead)
  expect row_width(view) == width

  hits = history.taken.map(((at, number)) => (at - ahead[number], number))
  for other in 1..3 {
    var expected = List.filled(41, 0)
    for (first, _) in hits.filter(hit => hit.1 == 0) {
      var takes_part = true
      for at in first - 70..first + 70 {
        is_measured = view.desk.setup.start <= at < view.desk.judged_until
          and [0, 1, other].all(number => history.heard.has((at + ahead[number], number)))
        if nearest_row(at - first, width).abs() <= 20 and not is_measured { takes_part = false }
      }

      for (at, _) in hits.filter(hit => hit.1 == other) {
        row = nearest_row(at - first, width)
        if takes_part and row.abs() <= 20 { expected[row + 20] += 1 }
      }
    }

    expect compare(history.recording, view, other).counts == expected
  }
}

fn nearest_row(difference: Int, width: Int) -> Int {
  (F64(difference) / F64(width) + 0.5).floor().to_int() else panic("it's small")
}

// Every row has `usual` pairs, apart from these.
fn column_with(rows: [(Int, Int)], usual: Int = 0) -> Column {
  Column {
    counts: List.filled_by(41, index => rows.first_where(row => row.0 == index - 20)?.1 else usual),
  }
}

test "of equal counts, the peak is the one that's nearest to zero, and then the lower" {
  expect column_with([]).peak().row == 0
  expect column_with([(-3, 5), (2, 5)]).peak().row == 2
  expect column_with([(-2, 5), (2, 5), (1, 4)]).peak().row == -2
  expect column_with([(0, 5), (20, 6)], 3).peak() == Peak { row: 20, pairs: 6, median: 3 }
}

expect Column { counts: List.filled_by(41, index => (40 - index) * (40 - index)) }.peak()
  == Peak { row: -20, pairs: 1600, median: 400 }

test "a peak is clear from 10 plus 5 square roots above the median" {
  (median, least) = each((0, 10), (2, 20), (100, 160), (1_000_000_000_000, 1_000_005_000_010))
  expect not Peak { row: 0, pairs: least - 1, median }.is_clear()
  expect Peak { row: 0, pairs: least, median }.is_clear()
  expect Peak { row: 0, pairs: 1000 * least, median }.is_clear()
}
