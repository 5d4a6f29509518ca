import random
import server/scenarios { CommandResult, run_command, wait }
import ./histories
import ./instants { Instant }
import ./merging { Report }
import ./printouts { count_in, row }
import ./scenes {
  add_link, add_photo, hits_at, late_cable, load, load_run, new_year, nine, output_of,
  record_a_minute, spaced_hits, start_desk, stop_waiting, with_machine,
}
import ./setups { Setup }
import ./spans { Span }

with scenarios

test "a whole report" {
  with_machine(() => {
    record_a_minute()
    for (name, at) in [("a.jpg", -55s), ("b.JPG", -19s), ("c.png", -2s), ("notes.txt", -20s)] {
      add_photo(nine, name, at)
    }

    expect run_command("report run --photos photos") == CommandResult {
      stdout: """
        Began               2027-03-01 08:59:00 UTC
        Judged until        2027-03-01 09:00:02 UTC
        Live time           52 s
        Silent time         10 s, left out of the rates
        Window              1 ms
        Coincidences        2, or 2.31 a minute
        Expected by chance  0.000461

        Counter          Hits  Per second  Set aside  Late  Silent for  Reported until
        top                 4      0.0769          1     0           0  2027-03-01 09:00:02
        bottom              3      0.0577          0     1        10 s  2027-03-01 09:00:02
        side (optional)     1      0.0192          0     0           0  2027-03-01 09:00:02

        Best photographs  Taken            Counters
        b.JPG             1 s after #2     top+bottom+side
        a.jpg             500 ms after #1  top+bottom

        Silent from          For   Missing
        2027-03-01 08:59:20  10 s  bottom

        #  Coincidence at              Counters         Spread  Nearest photograph
        1  2027-03-01 08:59:04.500000  top+bottom       400 µs  a.jpg, 500 ms after
        2  2027-03-01 08:59:40.000000  top+bottom+side   20 µs  b.JPG, 1 s after

        """,
      stderr: "desk: left out photos/notes.txt: it isn't a picture\n",
    }
  })
}

test "a run with no live time has no rates" {
  with_machine(() => {
    _ = start_desk()
    expect run_command("report run") == CommandResult {
      stdout: """
        Began               2027-03-01 08:59:00 UTC
        Judged until        2027-03-01 08:59:00 UTC
        Live time           0
        Silent time         0, left out of the rates
        Window              1 ms
        Coincidences        0
        Expected by chance  unknown, with no live time

        Counter  Hits  Per second  Set aside  Late  Silent for  Reported until
        top         0           -          0     0           0  never
        bottom      0           -          0     0           0  never

        """,
    }
  })
}

test "a missing run or folder of photographs is an error" {
  with_machine(() => {
    expect run_command("report run")
      == CommandResult { exit_code: 1, stderr: "desk: there's no run in run\n" }
    _ = start_desk()
    expect run_command("report run --photos none")
      == CommandResult { exit_code: 1, stderr: "desk: \"none\": no such file or folder\n" }
  })
}

// Returns none if the figure is marked.
fn unmarked_chance(printed: Str) -> F64? { (try row(printed, "Expected by chance")).to_float() }

test "times in whole milliseconds are shown, and chance allows for them" {
  with_machine(() => {
    load_run(new_year, [
      "top @0 @100 {spaced_hits(1000, first: 1ms, apart: 100ms)}",
      "bottom @0 @100 {spaced_hits(1000, first: 51ms, apart: 100ms)}",
    ])
    printed = output_of("report run")
    expect unmarked_chance(printed) is some(matches) and 28.0 <= matches <= 31.0
    expect printed.contains("""
      Window              1 ms
      Time step           1 ms
      Coincidences        0,
      """)
  })
}

test "chance allows for a time step that's longer than the window" {
  with_machine(() => {
    load_run(new_year, [
      "top @0 @1000 {spaced_hits(1000, first: 10ms)}",
      "bottom @0 @1000 {spaced_hits(1000, first: 510ms)}",
    ])
    printed = output_of("report run")
    expect unmarked_chance(printed) is some(matches) and 9.5 <= matches <= 10.5
    expect row(printed, "Time step") == "10 ms"
  })
}

test "one hit with a fine time is enough to leave out the time step" {
  with_machine(() => {
    load_run(new_year, [
      "top @0 @100 @0.001001 {spaced_hits(999, first: 101ms, apart: 100ms)}",
      "bottom @0 @100 {spaced_hits(1000, first: 51ms, apart: 100ms)}",
    ])
    printed = output_of("report run")
    expect row(printed, "Time step") is none and row(printed, "Expected by chance") == "19.6"
  })
}

test "the time step takes 20 hits on each required counter, and ignores optional ones" {
  count = each(19, 20)
  with_machine(() => {
    lines: List<Text> = [
      "top @0 @100 {spaced_hits(1000, first: 1ms, apart: 100ms)}",
      "bottom @0 @100 {spaced_hits(count, first: 51ms, apart: 100ms)}",
      "side @0 @100 @7.123456",
    ]
    load_run(new_year, lines, "top bottom --optional side")
    step = row(output_of("report run"), "Time step")
    expect if count == 20 { step == "1 ms" } else { step is none }
  })
}

test "hits that are waiting are counted, until they're judged" {
  with_machine(() => {
    desk = load_run(new_year, ["top @1 @11 @2.0001 @5.5001 @7.25", "bottom @1 @11 @2.0003 @5.5002"])
    waiting = output_of("report run")
    expect waiting.contains("""
      Judged until        2027-01-01 00:00:00 UTC
      Not yet judged      5 hits, waiting for top, bottom
      Live time           0
      """)
    expect row(waiting, "Coincidences") == "0"

    stop_waiting(desk)
    judged = output_of("report run")
    expect row(judged, "Not yet judged") is none and count_in(judged, "Coincidences") == 2
    expect count_in(judged, "top") == 3 and count_in(judged, "bottom") == 2
  })
}

test "a hit at the moment that's waited for is counted once, even if it was sent twice" {
  with_machine(() => {
    _ = start_desk("top bottom --optional side --delay 5m", new_year)
    for answer in ["ok", "repeated"] { load(new_year, "top @0 @10 @2.0001 @4", answer) }
    load(new_year, "bottom @0 @10 @2.0003")
    load(new_year, "side @0 @4")
    printed = output_of("report run")
    expect row(printed, "Not yet judged") == "1 hit, waiting for side"
    expect ["Coincidences", "top", "bottom", "side (optional)"].map(
      label => count_in(printed, label)
    ) == [1, 1, 1, 0]
  })
}

type Tick = Int where 0 <= it <= 12
type Which = Size where it <= 2
type Event = tell(counter: Which, from: Tick, length: Tick, hits: List<Tick>) | give_up_before(Tick)

test "each hit that was taken is in one of Hits, Set aside and Not yet judged" (
  events: List<Event>,
) {
  setup = Setup { required: ["top", "bottom"], optional: ["side"], window: 1, start: 1 }
  var desk = Desk.new(setup), reported = Set<(Int, Int)>(), taken = List<(Int, Int)>()
  for event in events {
    match event {
      :give_up_before(deadline) => desk.judge(deadline)
      :tell(counter, from, length, offsets) => {
        span = Span { from, to: from + length + 1 }
        hits = offsets.map(offset => Instant(from + offset % (length + 1)))
        for at in span.from..span.to {
          is_new = not reported.has((counter, at))
          if is_new and at >= desk.judged_until and hits.has(at) { taken.push((counter, at)) }
          reported.add((counter, at))
        }

        _ = desk.receive(Report { counter, span, hits })
        desk.judge(0)
      }
    }

    printed = text(views.as_judged(desk), none, Zone.new_utc())
    var awaited = List<Text>()
    for number, label in ["top", "bottom", "side (optional)"] {
      cells = (row(printed, label) else panic("each counter has a row")).words()
        .map(word => word.to_int())
      [some(hits), _, some(set_aside), ..] = cells else panic("those are counts")
      expect hits + set_aside == taken.count(hit => hit.0 == number and hit.1 < desk.judged_until)
      if not reported.has((number, desk.judged_until)) { awaited.push(setup.names()[number]) }
    }

    expected: Text? = match taken.count(hit => hit.1 >= desk.judged_until) {
      0 => none
      1 => "1 hit, waiting for {awaited.join(", ")}"
      count => "{count} hits, waiting for {awaited.join(", ")}"
    }

    expect row(printed, "Not yet judged") == expected
  }
}

// Returns a counter's Hits, Set aside and Late.
fn counts_for(printed: Str, label: Str) -> List<Int?> {
  cells = (row(printed, label) else panic("each counter has a row")).words().list()
  [0, 2, 3].map(column => cells[column].to_int())
}

test "a counter whose hits are 4 ms late is rescued by a correction, or by a wider window" {
  with_machine(() => {
    load_run(new_year, late_cable())
    plain = output_of("report run")
    expect count_in(plain, "Coincidences") == 0

    rescued = output_of("report run --ahead bottom=4ms")
    expect count_in(rescued, "Coincidences") == 12 and rescued.count("top+bottom  200 µs\n") == 12
    expect rescued.contains("""
      Corrected           bottom 4 ms ahead
      Window              1 ms

      """)

    wider = output_of("report run --window 5ms")
    expect count_in(wider, "Coincidences") == 12 and wider.count("top+bottom  4.2 ms\n") == 12
    expect row(wider, "Expected by chance") == "0.0716" and row(wider, "Corrected") is none
    expect row(wider, "Window") == "5 ms, in place of the run's 1 ms"

    expect row(output_of("report run --ahead bottom=4ms --ahead top=-2ms"), "Corrected")
      == "top 2 ms behind, bottom 4 ms ahead"
    expect output_of("report run") == plain
    expect output_of("report run --window 1ms --ahead top=0s") == plain
  })
}

test "a whole report on corrected times, with a counter ahead or the other one behind" {
  with_machine(() => {
    load_run(new_year, ["top @0 @10 @2 @9.5", "bottom @0 @10 @0.5 @3.0002"])
    add_photo(new_year, "a.jpg", 3.5s)
    expect output_of("report run --photos photos --ahead bottom=1s") == """
      Began               2027-01-01 00:00:00 UTC
      Judged until        2027-01-01 00:00:09 UTC
      Not yet judged      1 hit, waiting for top, bottom
      Live time           9 s
      Silent time         0, left out of the rates
      Corrected           bottom 1 s ahead
      Window              1 ms
      Coincidences        1, or 6.67 a minute
      Expected by chance  0.000222

      Counter  Hits  Per second  Set aside  Late  Silent for  Reported until
      top         1       0.111          0     0           0  2027-01-01 00:00:10
      bottom      1       0.111          1     0           0  2027-01-01 00:00:09

      Best photographs  Taken           Counters
      a.jpg             1.5 s after #1  top+bottom

      #  Coincidence at              Counters    Spread  Nearest photograph
      1  2027-01-01 00:00:02.000000  top+bottom  200 µs  a.jpg, 1.5 s after

      """
    expect output_of("report run --photos photos --ahead top=-1s") == """
      Began               2027-01-01 00:00:00 UTC
      Judged until        2027-01-01 00:00:10 UTC
      Not yet judged      1 hit, waiting for top, bottom
      Live time           9 s
      Silent time         1 s, left out of the rates
      Corrected           top 1 s behind
      Window              1 ms
      Coincidences        1, or 6.67 a minute
      Expected by chance  0.000222

      Counter  Hits  Per second  Set aside  Late  Silent for  Reported until
      top         1       0.111          0     0         1 s  2027-01-01 00:00:11
      bottom      1       0.111          1     0           0  2027-01-01 00:00:10

      Best photographs  Taken            Counters
      a.jpg             500 ms after #1  top+bottom

      Silent from          For  Missing
      2027-01-01 00:00:00  1 s  top

      #  Coincidence at              Counters    Spread  Nearest photograph
      1  2027-01-01 00:00:03.000000  top+bottom  200 µs  a.jpg, 500 ms after

      """
  })
}

test "a counter's silences move with its hits, and its late hits stay unused" {
  with_machine(() => {
    desk = load_run(new_year, [
      "top @0 @10 @0.5 @3.5 @4.5 @9.5",
      "bottom @0 @5 @0.5 @4.5002",
      "bottom @6 @10 @6.5",
    ])
    stop_waiting(desk)

    for late in [0, 1] {
      if late == 1 { load(new_year, "bottom @5 @6 @5.5", "late") }
      printed = output_of("report run --ahead bottom=1s")
      expect row(printed, "Live time") == "8 s" and count_in(printed, "Coincidences") == 1
      expect row(printed, "1") == "2027-01-01 00:00:03.500000  top+bottom  200 µs"
      expect row(printed, "2027-01-01 00:00:04")?.words().list() == ["1", "s", "bottom"]
      expect printed.count("\n2027-") == 2 and row(printed, "2027-01-01 00:00:09") is not none
      expect counts_for(printed, "top") == [2, 2, 0]
      expect counts_for(printed, "bottom") == [2, 1, late]
    }
  })
}

test "a correction that's longer than the run leaves nothing judged, even at the start of 1970" {
  (start, began, reported) = each(
    (new_year, "2027-01-01 00:00:00 UTC", "2026-12-31 23:00:20"),
    (0, "1970-01-01 00:00:00 UTC", "1969-12-31 23:00:20"),
  )
  with_machine(() => {
    load_run(start, late_cable())
    printed = output_of("report run --ahead bottom=1h")
    expect row(printed, "Judged until") == began and row(printed, "Live time") == "0"
    expect row(printed, "Not yet judged") == "12 hits, waiting for top, bottom"
    expect counts_for(printed, "top") == [0, 0, 0] and counts_for(printed, "bottom") == [0, 12, 0]
    expect printed.ends_with("{reported}\n")
  })
}

test "with no corrections and the run's own window, any run has its plain report" (seed: u64) {
  var rng = random.new(seed)
  recording = histories.made_up(edit rng).recording
  view = views.judged_again(recording, recording.desk.setup.window, [0, 0, 0])
  expect text(view, none, Zone.new_utc())
    == text(views.as_judged(recording.desk), none, Zone.new_utc())
}

// Returns the table that --every adds, and checks that the rest of the report is as it was.
fn table_for(length: Str, options: Str = "") -> Text {
  sections = output_of("report run --every {length} {options}").split_text("\n\n").list()
  expect (sections[..2] + sections[3..]).join("\n\n").trim_end()
    == output_of("report run {options}").trim_end()
  sections[2].trim_end()
}

test "a run is cut into stretches, and a short last one doesn't look like a dip" {
  with_machine(() => {
    load_run(new_year, [
      "top @0 @150 @10 @20 @30 @130 @140",
      "bottom @0 @150 @10.0002 @20.0002 @30.0002 @130.0002 @140.0002",
    ])
    plain = output_of("report run")
    by_minutes = """
      Stretch from               For  Coincidences  A minute
      2027-01-01 00:00:00  1 min 0 s             3      3.00
      2027-01-01 00:01:00  1 min 0 s             0         0
      2027-01-01 00:02:00       30 s             2      4.00
      """
    expect output_of("report run --every 1m") == plain.replace("\n#  ", "\n{by_minutes}\n\n#  ")
    for length in ["1h", "150s", "99999999h"] {
      expect table_for(length) == """
        Stretch from                For  Coincidences  A minute
        2027-01-01 00:00:00  2 min 30 s             5      2.00
        """
    }

    expect table_for("50s") == """
      Stretch from          For  Coincidences  A minute
      2027-01-01 00:00:00  50 s             3      3.60
      2027-01-01 00:00:50  50 s             0         0
      2027-01-01 00:01:40  50 s             2      2.40
      """
  })
}

test "a coincidence is in the stretch of its first hit, and a boundary is in the later one" {
  with_machine(() => {
    load_run(new_year, ["top @0 @30 @9.9998 @20", "bottom @0 @30 @10.0002 @20.0002"])
    expect table_for("10s") == """
      Stretch from          For  Coincidences  A minute
      2027-01-01 00:00:00  10 s             1      6.00
      2027-01-01 00:00:10  10 s             0         0
      2027-01-01 00:00:20  10 s             1      6.00
      """
  })
}

test "the stretches are those of the run as it's judged again" {
  with_machine(() => {
    load_run(new_year, ["top @0 @21 @9.5 @15", "bottom @0 @21 @10.5002 @16.0002"])
    expect table_for("10s") == """
      Stretch from          For  Coincidences  A minute
      2027-01-01 00:00:00  10 s             0         0
      2027-01-01 00:00:10  10 s             0         0
      2027-01-01 00:00:20   1 s             0         0
      """
    expect table_for("10s", "--ahead bottom=1s") == """
      Stretch from          For  Coincidences  A minute
      2027-01-01 00:00:00  10 s             1      6.00
      2027-01-01 00:00:10  10 s             1      6.00
      """
    expect table_for("10s", "--window 2s") == """
      Stretch from          For  Coincidences  A minute
      2027-01-01 00:00:00  10 s             1      6.00
      2027-01-01 00:00:10  10 s             1      6.00
      2027-01-01 00:00:20   1 s             0         0
      """
    expect output_of("report run --every 10s --ahead bottom=1h")
      == output_of("report run --ahead bottom=1h")
  })
}

test "the stretches only cover judged time, and there's no table without any" {
  with_machine(() => {
    load_run(new_year, [])
    plain = output_of("report run")
    expect output_of("report run --every 10s") == plain
    load(new_year, "top @0 @60 @22 @45")
    load(new_year, "bottom @0 @25 @22.0002")
    expect table_for("10s") == """
      Stretch from          For  Coincidences  A minute
      2027-01-01 00:00:00  10 s             0         0
      2027-01-01 00:00:10  10 s             0         0
      2027-01-01 00:00:20   5 s             1      12.0
      """
  })
}

test "silent time is in no stretch's rate, and the last ends with the latest report" {
  with_machine(() => {
    _ = start_desk("top bottom --optional side --delay 5s", new_year)
    load(new_year, "top @0 @30 @2 @12 @17 @25")
    load(new_year, "bottom @0 @15 @2.0002 @12.0002")
    load(new_year, "side @5 @34")
    wait(7s)
    add_photo(new_year, "a.jpg", 3s)
    expect row(output_of("report run"), "Coincidences") == "2, or 8.00 a minute"
    expect table_for("10s", "--photos photos") == """
      Stretch from          For  Coincidences  A minute
      2027-01-01 00:00:00  10 s             1      6.00
      2027-01-01 00:00:10  10 s             1      12.0
      2027-01-01 00:00:20  10 s             0         -
      2027-01-01 00:00:30   4 s             0         -
      """
  })
}

test "there's no table if the desk has given up on counters that never reported" {
  with_machine(() => {
    _ = start_desk("top bottom --delay 1s", new_year)
    wait(3s)
    expect output_of("report run").contains("Silent from")
      and output_of("report run --every 1s") == output_of("report run")
  })
}

test "a table of more than 10,000 rows is refused, and nothing else is printed" {
  with_machine(() => {
    load_run(new_year, ["top @0 @10000", "bottom @0 @10000"])
    expect table_for("1s").lines().size == 1 + 10_000
    for name in ["top", "bottom"] { load(new_year, "{name} @10000 @10001") }
    add_photo(new_year, "a.jpg", 0s)
    add_link("photos/b.jpg", "gone.jpg")
    expect run_command("report run --every 1s --photos photos") == CommandResult {
      exit_code: 2,
      stderr: "desk: the table would have more than 10,000 rows. Give --every a longer time\n",
    }

    expect table_for("2s").lines().size == 1 + 5001
  })
}

test "a stretch has to be a whole number of seconds, and at least one" {
  not_whole = "--every: has to be a whole number of seconds, and at least 1s"
  malformed = "--every has to be a length of time, such as 250ms, 30s or 1h30m"
  with_machine(() => {
    load_run(new_year, late_cable())
    for (length, reason) in [
      ("0s", not_whole),
      ("500ms", not_whole),
      ("2500ms", not_whole),
      ("-1m", malformed),
      ("10", malformed),
      ("1.0000000001s", malformed),
    ] {
      expect run_command("report run --every {length}")
        == CommandResult { exit_code: 2, stderr: "desk: {reason} (see --help)\n" }
    }

    expect table_for("2000ms") == table_for("2s")
  })
}

// Both counters fire `early` times a second for nine minutes, and `late` times a second for one.
// bottom is always 6.25 ms after top, so there are no coincidences.
fn ten_minutes_at(early: Int, late: Int) -> List<Text> {
  [("top", 1us), ("bottom", 6251us)].map(((name, offset)) => {
    var times = List<Duration>()
    for whole in 0..600 {
      rate = if whole < 540 { early } else { late }
      for n in 0..rate {
        times.push(whole * 1s + (n * 1_000_000 + rate / 2) / rate * 1us + offset)
      }
    }

    "{name} @0 @600 {hits_at(times)}"
  })
}

const unsteady_row = "Unsteady rates      chance is added up minute by minute\n"

test "chance allows for a noisy minute, and the report says so" {
  (late, by_chance) =
    each((40, "179"), (80, "739 or fewer, since the window is too wide for these rates"))
  with_machine(() => {
    load_run(new_year, ten_minutes_at(1, late))
    printed = output_of("report run")
    expect printed.contains("\nExpected by chance  {by_chance}\n{unsteady_row}\nCounter ")
    expect count_in(printed, "Coincidences") == 0
    expect output_of("report run --window 1ms") == printed
    _ = table_for("10s")
  })
}

test "the figure for steady rates stays, unless the minutes add up to a tenth more and 1 more" {
  (early, late, by_chance) = each((1, 3, "1.72"), (10, 10, "118"), (10, 20, "142"))
  with_machine(() => {
    load_run(new_year, ten_minutes_at(early, late))
    printed = output_of("report run")
    expect printed.contains("\nExpected by chance  {by_chance}\n\nCounter ")
  })
}

test "a run that's judged again has its minutes on corrected times, and with the new window" {
  with_machine(() => {
    load_run(new_year, ten_minutes_at(1, 40))
    expect output_of("report run --window 500us")
      .contains("\nExpected by chance  92.8\n{unsteady_row}")

    // Half of the noise moves into the minute before, which gives 8 × 0.120 + 48.4 + 88.9.
    expect output_of("report run --ahead top=30s --ahead bottom=30s")
      .contains("\nExpected by chance  138\n{unsteady_row}")

    // This parts the two counters' noisy minutes.
    parted = output_of("report run --ahead top=-1m")
    expect row(parted, "Expected by chance") == "5.72" and row(parted, "Unsteady rates") is none
  })
}
