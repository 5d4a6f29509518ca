import random
import server/scenarios { CommandResult, run_command, wait }
import ./corrections { Correction }
import ./histories
import ./instants { second }
import ./merging { Desk, Report }
import ./printouts { row, table_for }
import ./scenes {
  add_link, add_photo, late_cable, load, load_run, new_year, output_of, start_desk, with_machine,
}
import ./setups { Setup }

with scenarios

// Two counters that have reported from `start` to `end`, with no hits.
fn quiet_run(start: Instant, end: Instant) -> View {
  var desk = Desk.new(Setup { required: ["top", "bottom"], optional: [], window: 1, start })
  for counter in 0..2 {
    _ = desk.receive(Report { counter, span: Span { from: start, to: end }, hits: [] })
  }

  desk.judge(0)
  views.as_judged(desk)
}

expect cut(quiet_run(7, 10_000 * second + 7), second).size == 10_000
expect cut(quiet_run(7, 10_000 * second + 8), second) fails TooMany {}
expect cut(quiet_run(0, 9_000_000_000 * second), second) fails TooMany {}

test "a length that reaches past the last instant gives one stretch" {
  span = Span { from: 1_798_761_600 * second, to: 9_000_000_000 * second }
  expect cut(quiet_run(span.from, span.to), each(Length(Int.max_value()), Length(i128.max_value())))
    == [Stretch { span, tally: Tally { count: 0, nanos: span.to - span.from } }]
}

test "the stretches of any run are what a walk through its time gives" (seed: u64) {
  var rng = random.new(seed)
  history = histories.made_up(edit rng)
  run = history.recording.desk
  furthest = each(0, 5, 300)
  ahead = List.filled_by(3, _ => Correction(rng.between(-furthest, furthest)))
  view = views.judged_again(history.recording, rng.between(1, 12), ahead)
  length = rng.between(1, 60)

  var expected = List<Stretch>()
  for at in run.setup.start..view.desk.judged_until {
    if not view.accounts.any(account => account.reported_until is some(end) and at < end) { break }
    if (at - run.setup.start) % length == 0 {
      expected.push(Stretch {
        span: Span { from: at, to: at + 1 },
        tally: Tally { count: 0, nanos: 0 },
      })
    }

    edit last = expected[expected.size - 1]
    last.span.to = at + 1
    if [0, 1].all(number => history.heard.has((at + ahead[number], number))) {
      last.tally.nanos += 1
    }

    last.tally.count += view.desk.coincidences().count(found => {
      found.hits.has(Instant(at)) and found.hits.all(hit => (hit else at) >= at)
    })
  }

  expect cut(view, length) == expected
  expect expected.sum(stretch => stretch.tally.count) == view.desk.coincidences().size
  expect expected.sum(stretch => stretch.tally.nanos) == rates.live_time(view.desk).length()
}

test "a run is cut into stretches, and a short last one doesn't look like a dip" {
  with_machine(() => {
    load_run(new_year, [
      "top @0 @150 @10 @20 @30 @130 @140",
      "bottom @0 @150 @10.0002 @20.0002 @30.0002 @130.0002 @140.0002",
    ])
    plain = output_of("report run")
    by_minutes = """
      Stretch from               For  Coincidences  A minute
      2027-01-01 00:00:00  1 min 0 s             3      3.00
      2027-01-01 00:01:00  1 min 0 s             0         0
      2027-01-01 00:02:00       30 s             2      4.00
      """
    expect output_of("report run --every 1m") == plain.replace("\n#  ", "\n{by_minutes}\n\n#  ")
    for length in ["1h", "150s", "99999999h"] {
      expect table_for(length) == """
        Stretch from                For  Coincidences  A minute
        2027-01-01 00:00:00  2 min 30 s             5      2.00
        """
    }

    expect table_for("50s") == """
      Stretch from          For  Coincidences  A minute
      2027-01-01 00:00:00  50 s             3      3.60
      2027-01-01 00:00:50  50 s             0         0
      2027-01-01 00:01:40  50 s             2      2.40
      """
  })
}

test "a coincidence is in the stretch of its first hit, and a boundary is in the later one" {
  with_machine(() => {
    load_run(new_year, ["top @0 @30 @9.9998 @20", "bottom @0 @30 @10.0002 @20.0002"])
    expect table_for("10s") == """
      Stretch from          For  Coincidences  A minute
      2027-01-01 00:00:00  10 s             1      6.00
      2027-01-01 00:00:10  10 s             0         0
      2027-01-01 00:00:20  10 s             1      6.00
      """
  })
}

test "the stretches are those of the run as it's judged again" {
  with_machine(() => {
    load_run(new_year, ["top @0 @21 @9.5 @15", "bottom @0 @21 @10.5002 @16.0002"])
    expect table_for("10s") == """
      Stretch from          For  Coincidences  A minute
      2027-01-01 00:00:00  10 s             0         0
      2027-01-01 00:00:10  10 s             0         0
      2027-01-01 00:00:20   1 s             0         0
      """
    expect table_for("10s", "--ahead bottom=1s") == """
      Stretch from          For  Coincidences  A minute
      2027-01-01 00:00:00  10 s             1      6.00
      2027-01-01 00:00:10  10 s             1      6.00
      """
    expect table_for("10s", "--window 2s") == """
      Stretch from          For  Coincidences  A minute
      2027-01-01 00:00:00  10 s             1      6.00
      2027-01-01 00:00:10  10 s             1      6.00
      2027-01-01 00:00:20   1 s             0         0
      """
    expect output_of("report run --every 10s --ahead bottom=1h")
      == output_of("report run --ahead bottom=1h")
  })
}

test "the stretches only cover judged time, and there's no table without any" {
  with_machine(() => {
    load_run(new_year, [])
    plain = output_of("report run")
    expect output_of("report run --every 10s") == plain
    load(new_year, "top @0 @60 @22 @45")
    load(new_year, "bottom @0 @25 @22.0002")
    expect table_for("10s") == """
      Stretch from          For  Coincidences  A minute
      2027-01-01 00:00:00  10 s             0         0
      2027-01-01 00:00:10  10 s             0         0
      2027-01-01 00:00:20   5 s             1      12.0
      """
  })
}

test "silent time is in no stretch's rate, and the last ends with the latest report" {
  with_machine(() => {
    _ = start_desk("top bottom --optional side --delay 5s", new_year)
    load(new_year, "top @0 @30 @2 @12 @17 @25")
    load(new_year, "bottom @0 @15 @2.0002 @12.0002")
    load(new_year, "side @5 @34")
    wait(7s)
    add_photo(new_year, "a.jpg", 3s)
    expect row(output_of("report run"), "Coincidences") == "2, or 8.00 a minute"
    expect table_for("10s", "--photos photos") == """
      Stretch from          For  Coincidences  A minute
      2027-01-01 00:00:00  10 s             1      6.00
      2027-01-01 00:00:10  10 s             1      12.0
      2027-01-01 00:00:20  10 s             0         -
      2027-01-01 00:00:30   4 s             0         -
      """
  })
}

test "there's no table if the desk has given up on counters that never reported" {
  with_machine(() => {
    _ = start_desk("top bottom --delay 1s", new_year)
    wait(3s)
    expect output_of("report run").contains("Silent from")
      and output_of("report run --every 1s") == output_of("report run")
  })
}

test "a table of more than 10,000 rows is refused, and nothing else is printed" {
  with_machine(() => {
    load_run(new_year, ["top @0 @10000", "bottom @0 @10000"])
    expect table_for("1s").lines().size == 1 + 10_000
    for name in ["top", "bottom"] { load(new_year, "{name} @10000 @10001") }
    add_photo(new_year, "a.jpg", 0s)
    add_link("photos/b.jpg", "gone.jpg")
    expect run_command("report run --every 1s --photos photos") == CommandResult {
      exit_code: 2,
      stderr: "desk: the table would have more than 10,000 rows. Give --every a longer time\n",
    }

    expect table_for("2s").lines().size == 1 + 5001
  })
}

test "a stretch has to be a whole number of seconds, and at least one" {
  not_whole = "--every: has to be a whole number of seconds, and at least 1s"
  malformed = "--every has to be a length of time, such as 250ms, 30s or 1h30m"
  with_machine(() => {
    load_run(new_year, late_cable())
    for (length, reason) in [
      ("0s", not_whole),
      ("500ms", not_whole),
      ("2500ms", not_whole),
      ("-1m", malformed),
      ("10", malformed),
      ("1.0000000001s", malformed),
    ] {
      expect run_command("report run --every {length}")
        == CommandResult { exit_code: 2, stderr: "desk: {reason} (see --help)\n" }
    }

    expect table_for("2000ms") == table_for("2s")
  })
}
