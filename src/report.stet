// The text of the report on a run.
import unicode
import zone { Zone }
import ./chance
import ./instants
import ./merging { Desk }
import ./photos { Album, Photo }
import ./rates { Tally }
import ./stretches { Stretch }
import ./time_steps
import ./views { View }
import ./wording

pub data Gallery { album: Album, track_life: Duration, best_count: Size }

pub fn text(view: View, gallery: Gallery?, local: Zone, cuts: [Stretch]) -> Text {
  desk = view.desk
  var sections: List<Text> = [summary(view, local), counter_table(view, local)]
  if not cuts.is_empty() { sections.push(stretch_table(cuts, local)) }
  if gallery is some(given) { sections.push(best_photos(desk, given)) }
  if not rates.silent_time(desk).parts.is_empty() { sections.push(silences(desk, local)) }
  if not desk.coincidences().is_empty() { sections.push(coincidence_table(desk, gallery, local)) }
  sections.join("\n")
}

fn summary(view: View, local: Zone) -> Text {
  desk = view.desk
  found = rates.coincidence_tally(desk)
  silent = rates.silent_time(desk).length()
  var count = "{found.count}", by_chance = "unknown, with no live time"
  if per_minute(found) is some(rate) { count.add(", or {rate} a minute") }

  estimate = chance.expected(desk)
  if estimate is some(expected) {
    by_chance = figure(expected.matches)
    if expected.is_overestimate {
      by_chance.add(" or fewer, since the window is too wide for these rates")
    }
  }

  var rows: List<List<Text>> = [
    ["Began", wording.zoned_time(desk.setup.start, local)],
    ["Judged until", wording.zoned_time(desk.judged_until, local)],
  ]
  if not_yet_judged(view) is some(waiting) { rows.push(["Not yet judged", waiting]) }
  rows.push(["Live time", wording.length(found.nanos)])
  rows.push(["Silent time", "{wording.length(silent)}, left out of the rates"])
  if corrected(view) is some(counters) { rows.push(["Corrected", counters]) }
  rows.push(["Window", window(view)])
  if time_steps.shown(desk) is some(step) { rows.push(["Time step", wording.length(step)]) }
  rows.push(["Coincidences", count])
  rows.push(["Expected by chance", by_chance])
  if estimate?.is_by_minute == true {
    rows.push(["Unsteady rates", "chance is added up minute by minute"])
  }

  unicode.format_table(rows, [])
}

// Returns none if no hits are waiting.
fn not_yet_judged(view: View) -> Text? {
  var hits = 0, awaited = List<Text>()
  for number, name in view.desk.setup.names() {
    hits += view.accounts[number].unjudged
    if view.accounts[number].is_awaited { awaited.push(name) }
  }

  if hits == 0 { return none }
  noun = if hits == 1 { "hit" } else { "hits" }
  "{hits} {noun}, waiting for {awaited.join(", ")}"
}

// Returns none if no counter is corrected.
fn corrected(view: View) -> Text? {
  var counters = List<Text>()
  for number, name in view.desk.setup.names() {
    ahead = view.accounts[number].ahead
    side = if ahead < 0 { "behind" } else { "ahead" }
    if ahead != 0 { counters.push("{name} {wording.length(ahead.abs())} {side}") }
  }

  if counters.is_empty() { none } else { counters.join(", ") }
}

fn window(view: View) -> Text {
  used = wording.length(view.desk.setup.window)
  if view.desk.setup.window == view.run_window { return used }
  "{used}, in place of the run's {wording.length(view.run_window)}"
}

fn counter_table(view: View, local: Zone) -> Text {
  desk = view.desk
  var rows: List<List<Text>> = [
    ["Counter", "Hits", "Per second", "Set aside", "Late", "Silent for", "Reported until"],
  ]
  for number, name in desk.setup.names() {
    counter = desk.counters[number]
    account = view.accounts[number]
    rows.push([
      if number < desk.setup.required.size { name } else { "{name} (optional)" },
      "{desk.ledger.live_hits[number]}",
      rates.hit_rate(desk, number).map(rate => figure(rate)) else "-",
      "{account.set_aside}",
      "{account.late}",
      wording.length(counter.heard.gaps(desk.setup.start, desk.judged_until).length()),
      account.reported_until.map(at => wording.time(at, local)) else "never",
    ])
  }

  unicode.format_table(rows, [:left, :right, :right, :right, :right, :right])
}

fn stretch_table(cuts: [Stretch], local: Zone) -> Text {
  var rows: List<List<Text>> = [["Stretch from", "For", "Coincidences", "A minute"]]
  for stretch in cuts {
    rows.push([
      wording.time(stretch.span.from, local),
      wording.length(stretch.span.to - stretch.span.from),
      "{stretch.tally.count}",
      per_minute(stretch.tally) else "-",
    ])
  }

  unicode.format_table(rows, [:left, :right, :right, :right])
}

fn best_photos(desk: Desk, gallery: Gallery) -> Text {
  if gallery.album.photos.is_empty() { return "That folder has no photographs.\n" }
  picks = gallery.album.best(desk.coincidences(), gallery.track_life)
  if picks.is_empty() {
    return "No photograph was taken within {wording.duration(gallery.track_life)} after a coincidence.\n"
  }

  var rows: List<List<Text>> = [["Best photographs", "Taken", "Counters"]]
  for pick in picks.first_items(gallery.best_count) {
    rows.push([
      pick.photo.name,
      "{wording.duration(pick.age)} after #{pick.index + 1}",
      wording.counters_in(desk.coincidences()[pick.index], desk.setup),
    ])
  }

  unicode.format_table(rows, [])
}

fn silences(desk: Desk, local: Zone) -> Text {
  var rows: List<List<Text>> = [["Silent from", "For", "Missing"]]
  for span in rates.silent_time(desk).parts {
    var missing = List<Text>()
    for number, name in desk.setup.required {
      if desk.counters[number].heard.first_gap(span.from) < span.to { missing.push(name) }
    }

    rows.push([
      wording.time(span.from, local),
      wording.length(span.to - span.from),
      missing.join(", "),
    ])
  }

  unicode.format_table(rows, [])
}

fn coincidence_table(desk: Desk, gallery: Gallery?, local: Zone) -> Text {
  var rows: List<List<Text>> = [["#", "Coincidence at", "Counters", "Spread"]]
  for index, found in desk.coincidences() {
    var row: List<Text> = [
      "{index + 1}",
      wording.exact_time(found.at(), local),
      wording.counters_in(found, desk.setup),
      wording.length(found.spread()),
    ]
    at = instants.to_moment(found.at())
    if gallery?.album.nearest(at) is some(photo) { row.push(photo_beside(photo, at)) }
    rows.push(row)
  }

  if gallery is some(given) and not given.album.photos.is_empty() {
    rows[0].push("Nearest photograph")
  }

  unicode.format_table(rows, [:right, :left, :left, :right])
}

fn photo_beside(photo: Photo, at: Moment) -> Text {
  side = if photo.taken < at { "before" } else { "after" }
  "{photo.name}, {wording.duration((photo.taken - at).abs())} {side}"
}

// Returns none if there was no live time.
fn per_minute(tally: Tally) -> Text? { tally.per_second().map(rate => figure(rate * 60.0)) }

// Shows at least three significant digits, so that a tiny number doesn't look like zero.
fn figure(value: F64) -> Text {
  if value == 0.0 { return "0" }
  magnitude = value.log10().floor().to_int() else panic("rates are finite")
  if magnitude < -9 { "under 0.000000001" } else { value.to_fixed(max(2 - magnitude, 0)) }
}

expect [0.0, 0.000123, 1.5, 12345.6].map(value => figure(value))
  == ["0", "0.000123", "1.50", "12346"]
