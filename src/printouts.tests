// Helpers that read what `report` prints.
import ./scenes { output_of }

// Returns the rest of the first line that starts with `label`.
pub fn row(printed: Str, label: Str) -> Text? {
  line = try printed.lines().first_where(each => each.starts_with("{label} "))
  line[label.size..].trim()
}

// Returns the number that a row begins with.
pub fn count_in(printed: Str, label: Str) -> Int? {
  (try (try row(printed, label)).words().first()).trim_suffix(",").to_int()
}

// Returns a counter's Hits, Set aside and Late.
pub fn counts_for(printed: Str, label: Str) -> List<Int?> {
  cells = (row(printed, label) else panic("each counter has a row")).words().list()
  [0, 2, 3].map(column => cells[column].to_int())
}

// Returns the table that --every adds, and checks that the rest of the report is as it was.
pub fn table_for(length: Str, options: Str = "") -> Text {
  sections = output_of("report run --every {length} {options}").split_text("\n\n").list()
  expect (sections[..2] + sections[3..]).join("\n\n").trim_end()
    == output_of("report run {options}").trim_end()
  sections[2].trim_end()
}
