// The text that `timing` prints: a table of pairs, and what to try for each counter.
import time { NanoDuration }
import unicode
import ./corrections { Correction }
import ./instants { Step }
import ./recording { Recording }
import ./setups { Window }
import ./time_steps
import ./timing { Peak, Row, reach }
import ./views { View }
import ./wording

pub fn text(recording: Recording, view: View) -> Text {
  names = view.desk.setup.names()
  width = timing.row_width(view)
  var heading: List<Text> = ["Ahead of {names[0]}"], alignments: List<unicode.Align> = [:left]
  var columns = List<timing.Column>(), lines = ""
  for number in 1..names.size {
    column = timing.compare(recording, view, number)
    closer = closer_look(recording, view, number)
    lines.add(
      "{advice(names[number], column.peak(), width, view.accounts[number].ahead, closer)}\n"
    )
    heading.push(names[number])
    alignments.push(:right)
    columns.push(column)
  }

  var rows: List<List<Text>> = [heading]
  for row in -reach..=reach {
    rows.push([label(row, width)] + columns.map(column => "{column.count(row)}"))
  }

  "{unicode.format_table(rows, alignments)}\n{lines}"
}

// The window to look with next, and the step that a counter's correction then has to keep to.
data CloserLook { window: Window, step: Step }

// A peak that's found with a wider window than the run's may be too rough to give any coincidences.
fn closer_look(recording: Recording, view: View, number: Size) -> CloserLook? {
  setup = view.desk.setup
  if setup.window <= view.run_window { return none }
  window = max(setup.window / 10, view.run_window)
  if number >= setup.required.size { return CloserLook { window, step: 1 } }
  CloserLook { window, step: time_steps.for_corrections(recording, view.desk, window) else 1 }
}

fn advice(name: Str, peak: Peak, width: Window, given: Correction, closer: CloserLook?) -> Text {
  if not peak.is_clear() { return "{name}: no clear peak" }
  found = "{name}: peak at {label(peak.row, width)}, with {peak.pairs} pairs"
  ahead = given + peak.row * width
  next = if closer is some(CloserLook { window, step }) {
    // A step that's too fine to matter now may matter then, and refuse the correction.
    nearest = NanoDuration { ns: (ahead + step / 2).floor_div(step) * step }
    "Look closer with --ahead {name}={nearest} --window {NanoDuration { ns: window }}"
  } else if peak.row == 0 {
    "No change is needed"
  } else {
    "Try --ahead {name}={NanoDuration { ns: ahead }}"
  }

  "{found} against a median of {peak.median}. {next}"
}

fn label(row: Row, width: Window) -> Text {
  length = width.checked_mul(row.abs()).map(nanos => wording.length(nanos)) else "centuries"
  if row < 0 { "-{length}" } else { length }
}
