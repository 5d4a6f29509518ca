import ./instants { second }

fn parse(line: [u8], latest: Moment = Moment.from_seconds(100)) -> Report {
  setup = Setup { required: ["top", "bottom"], optional: ["side"], window: 1, start: 0 }
  parse_report(line, setup, latest)
}

test "a report may have its hits in any order, or none" {
  span = Span { from: 1 * second, to: 3 * second }
  expect parse("side 1 3 2.5 1") == Report { counter: 2, span, hits: [2_500_000_000, second] }
  expect parse(" top\t1  3 ") == Report { counter: 0, span, hits: [] }
}

expect parse("") fails Refusal.incomplete
expect parse("top 1") fails Refusal.incomplete
expect parse("Top 1 2") fails Refusal.unknown_counter
expect parse("top 1 2 x") fails Refusal.bad_time
expect parse("top 2 2") fails Refusal.empty_span
expect parse("top 1 2 2") fails Refusal.stray_hit
expect parse("top 1 2 0.999999999") fails Refusal.stray_hit
expect parse("top 1 100.1") fails Refusal.in_the_future

test "a report reads back as it was written" (span: Span, times: List<Instant>) {
  hits = times.filter(at => span.has(at))
  expect parse(format_report("bottom", span, hits), latest: Moment.from_seconds(10_000_000_000))
    == Report { counter: 1, span, hits }
}

test "a damaged line is read or refused, without a panic" (position: u8, byte: u8) {
  var line = copy "top 1.5 3 2.25 1.5".bytes
  line[Int(position) % line.size] = byte
  _ = parse(line) catch _ { return }
}
