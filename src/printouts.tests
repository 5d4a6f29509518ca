// Helpers that read what `report` prints.

// Returns the rest of the first line that starts with `label`.
pub fn row(printed: Str, label: Str) -> Text? {
  line = try printed.lines().first_where(each => each.starts_with("{label} "))
  line[label.size..].trim()
}

// Returns the number that a row begins with.
pub fn count_in(printed: Str, label: Str) -> Int? {
  (try (try row(printed, label)).words().first()).trim_suffix(",").to_int()
}
