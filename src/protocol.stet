// The lines on the socket. A reader sends reports, as `NAME FROM TO HIT...`, and the desk answers
// each with a Receipt's name, or with `error: ` and a reason.
import ./instants { Instant }
import ./merging { Report }
import ./setups { Setup }
import ./spans { Span }

// This is room for about 50,000 hits in one report.
pub const max_line_bytes = 1 << 20

pub table Refusal | reason: Str {
  too_long        | "the line is longer than 1 MiB"
  cut_off         | "the last line has no ending"
  incomplete      | "expected NAME FROM TO, and then the time of each hit"
  unknown_counter | "this run has no counter of that name"
  bad_time        | "a time is seconds since 1970, with up to nine decimal places"
  empty_span      | "FROM has to be before TO"
  stray_hit       | "each hit has to be from FROM on, and before TO"
  in_the_future   | "TO is further ahead of the desk's clock than the allowed delay"
}

pub const socket_name = "socket"

pub fn socket_in(folder: Path) -> Path { "{folder}/{socket_name}" }

pub fn format_report(name: Str, span: Span, hits: [Instant]) -> Text {
  var line = "{name} {instants.format(span.from)} {instants.format(span.to)}"
  for at in hits { line.add(" {instants.format(at)}") }
  line + "\n"
}

// A report that ends after `latest` is refused, since a reader with a wild clock would otherwise
// vouch for time that hasn't happened, and its real hits would be taken for repeats.
pub fn parse_report(line: [u8], setup: Setup, latest: Moment) -> Report {
  words = line.words().list()
  if words.size < 3 { fail Refusal.incomplete }

  counter = setup.counter_named(words[0]) else fail Refusal.unknown_counter
  (from, to) = (parse_time(words[1]), parse_time(words[2]))
  if from >= to { fail Refusal.empty_span }
  if instants.to_moment(to) > latest { fail Refusal.in_the_future }

  span = Span { from, to }
  hits = words[3..].map(word => parse_time(word))
  if not hits.all(at => span.has(at)) { fail Refusal.stray_hit }
  Report { counter, span, hits }
}

fn parse_time(word: [u8]) -> Instant { instants.parse(word) else fail Refusal.bad_time }
