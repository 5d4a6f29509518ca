// The text that `timing` prints: a table of pairs, and what to try for each counter.
import time { NanoDuration }
import unicode
import ./corrections { Correction }
import ./recording { Recording }
import ./setups { Window }
import ./timing { Peak, Row, reach }
import ./views { View }
import ./wording

pub fn text(recording: Recording, view: View) -> Text {
  names = view.desk.setup.names()
  width = timing.row_width(view)
  var heading: List<Text> = ["Ahead of {names[0]}"], alignments: List<unicode.Align> = [:left]
  var columns = List<timing.Column>(), lines = ""
  for number in 1..names.size {
    column = timing.compare(recording, view, number)
    lines.add("{advice(names[number], column.peak(), width, view.accounts[number].ahead)}\n")
    heading.push(names[number])
    alignments.push(:right)
    columns.push(column)
  }

  var rows: List<List<Text>> = [heading]
  for row in -reach..=reach {
    rows.push([label(row, width)] + columns.map(column => "{column.count(row)}"))
  }

  "{unicode.format_table(rows, alignments)}\n{lines}"
}

fn advice(name: Str, peak: Peak, width: Window, given: Correction) -> Text {
  if not peak.is_clear() { return "{name}: no clear peak" }
  found = "{name}: peak at {label(peak.row, width)}, with {peak.pairs} pairs"
  next = if peak.row == 0 {
    "No change is needed"
  } else {
    "Try --ahead {name}={NanoDuration { ns: given + peak.row * width }}"
  }

  "{found} against a median of {peak.median}. {next}"
}

fn label(row: Row, width: Window) -> Text {
  length = width.checked_mul(row.abs()).map(nanos => wording.length(nanos)) else "centuries"
  if row < 0 { "-{length}" } else { length }
}
