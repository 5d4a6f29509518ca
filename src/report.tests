import server/scenarios { CommandResult, run_command }
import ./instants { Instant }
import ./merging { Report }
import ./printouts { count_in, counts_for, row }
import ./scenes {
  add_photo, load, load_run, new_year, nine, one_ray, output_of, record_a_minute, spaced_hits,
  start_desk, stop_waiting, with_machine,
}
import ./setups { Setup }
import ./spans { Span }

with scenarios

test "a whole report" {
  with_machine(() => {
    record_a_minute()
    for (name, at) in [("a.jpg", -55s), ("b.JPG", -19s), ("c.png", -2s), ("notes.txt", -20s)] {
      add_photo(nine, name, at)
    }

    expect run_command("report run --photos photos") == CommandResult {
      stdout: """
        Began               2027-03-01 08:59:00 UTC
        Judged until        2027-03-01 09:00:02 UTC
        Live time           52 s
        Silent time         10 s, left out of the rates
        Window              1 ms
        Coincidences        2, or 2.31 a minute
        Expected by chance  0.000461

        Counter          Hits  Per second  Set aside  Late  Silent for  Reported until
        top                 4      0.0769          1     0           0  2027-03-01 09:00:02
        bottom              3      0.0577          0     1        10 s  2027-03-01 09:00:02
        side (optional)     1      0.0192          0     0           0  2027-03-01 09:00:02

        Best photographs  Taken            Counters
        b.JPG             1 s after #2     top+bottom+side
        a.jpg             500 ms after #1  top+bottom

        Silent from          For   Missing
        2027-03-01 08:59:20  10 s  bottom

        #  Coincidence at              Counters         Spread  Nearest photograph
        1  2027-03-01 08:59:04.500000  top+bottom       400 µs  a.jpg, 500 ms after
        2  2027-03-01 08:59:40.000000  top+bottom+side   20 µs  b.JPG, 1 s after

        """,
      stderr: "desk: left out photos/notes.txt: it isn't a picture\n",
    }
  })
}

test "the summary has its rows in order, when it has every one" {
  (top, bottom) = (
    "{spaced_hits(60, first: 1ms)} {spaced_hits(600, first: 60.001s, apart: 100ms)}",
    "{spaced_hits(60, first: 51ms)} {spaced_hits(600, first: 60.051s, apart: 100ms)}",
  )
  with_machine(() => {
    load_run(new_year, ["top @0 @121 {top} @120.5", "bottom @0 @120 {bottom}"])
    expect output_of("report run --window 2ms --ahead bottom=10ms").starts_with("""
      Began               2027-01-01 00:00:00 UTC
      Judged until        2027-01-01 00:01:59 UTC
      Not yet judged      1 hit, waiting for bottom
      Live time           1 min 59 s
      Silent time         0, left out of the rates
      Corrected           bottom 10 ms ahead
      Window              2 ms, in place of the run's 1 ms
      Time step           1 ms
      Coincidences        0, or 0 a minute
      Expected by chance  29.2
      Unsteady rates      chance is added up minute by minute


      """)
  })
}

test "every time is in the machine's zone" {
  with_machine(() => {
    load_run(new_year, one_ray())
    expect output_of("TZ=IST-5:30 report run --every 10s") == """
      Began               2027-01-01 05:30:00 IST
      Judged until        2027-01-01 05:30:10 IST
      Live time           10 s
      Silent time         0, left out of the rates
      Window              1 ms
      Coincidences        1, or 6.00 a minute
      Expected by chance  0.000200

      Counter  Hits  Per second  Set aside  Late  Silent for  Reported until
      top         1       0.100          0     0           0  2027-01-01 05:30:10
      bottom      1       0.100          0     0           0  2027-01-01 05:30:10

      Stretch from          For  Coincidences  A minute
      2027-01-01 05:30:00  10 s             1      6.00

      #  Coincidence at              Counters    Spread
      1  2027-01-01 05:30:02.000000  top+bottom  200 µs

      """
  })
}

test "two counters' silences that overlap are one, which names both" {
  with_machine(() => {
    desk = load_run(new_year, ["top @0 @20", "top @30 @60", "bottom @0 @25 @22", "bottom @40 @60"])
    stop_waiting(desk)
    printed = output_of("report run")
    expect row(printed, "Live time") == "40 s" and counts_for(printed, "bottom") == [0, 1, 0]

    // The second silence is the time since the recordings ended.
    silences = (printed.cut_text("\nSilent from").1 else "").lines()[1..]
    expect silences.size == 2
    expect silences[0].words().list().join(" ") == "2027-01-01 00:00:20 20 s top, bottom"
  })
}

test "a figure that's too small to show doesn't look like zero" {
  with_machine(() => {
    lines: List<Text> = ["top @0 @1000 @100", "middle @0 @1000 @200", "bottom @0 @1000 @300"]
    load_run(new_year, lines, "top middle bottom")
    expect row(output_of("report run"), "Expected by chance") == "under 0.000000001"
  })
}

test "a run with no live time has no rates" {
  with_machine(() => {
    _ = start_desk()
    expect run_command("report run") == CommandResult {
      stdout: """
        Began               2027-03-01 08:59:00 UTC
        Judged until        2027-03-01 08:59:00 UTC
        Live time           0
        Silent time         0, left out of the rates
        Window              1 ms
        Coincidences        0
        Expected by chance  unknown, with no live time

        Counter  Hits  Per second  Set aside  Late  Silent for  Reported until
        top         0           -          0     0           0  never
        bottom      0           -          0     0           0  never

        """,
    }
  })
}

test "a missing run or folder of photographs is an error" {
  with_machine(() => {
    expect run_command("report run")
      == CommandResult { exit_code: 1, stderr: "desk: there's no run in run\n" }
    _ = start_desk()
    expect run_command("report run --photos none")
      == CommandResult { exit_code: 1, stderr: "desk: \"none\": no such file or folder\n" }
  })
}

test "hits that are waiting are counted, until they're judged" {
  with_machine(() => {
    desk = load_run(new_year, ["top @1 @11 @2.0001 @5.5001 @7.25", "bottom @1 @11 @2.0003 @5.5002"])
    waiting = output_of("report run")
    expect waiting.contains("""
      Judged until        2027-01-01 00:00:00 UTC
      Not yet judged      5 hits, waiting for top, bottom
      Live time           0
      """)
    expect row(waiting, "Coincidences") == "0"

    stop_waiting(desk)
    judged = output_of("report run")
    expect row(judged, "Not yet judged") is none and count_in(judged, "Coincidences") == 2
    expect count_in(judged, "top") == 3 and count_in(judged, "bottom") == 2
  })
}

test "a hit at the moment that's waited for is counted once, even if it was sent twice" {
  with_machine(() => {
    _ = start_desk("top bottom --optional side --delay 5m", new_year)
    for answer in ["ok", "repeated"] { load(new_year, "top @0 @10 @2.0001 @4", answer) }
    load(new_year, "bottom @0 @10 @2.0003")
    load(new_year, "side @0 @4")
    printed = output_of("report run")
    expect row(printed, "Not yet judged") == "1 hit, waiting for side"
    expect ["Coincidences", "top", "bottom", "side (optional)"].map(
      label => count_in(printed, label)
    ) == [1, 1, 1, 0]
  })
}

type Tick = Int where 0 <= it <= 12
type Which = Size where it <= 2
type Event = tell(counter: Which, from: Tick, length: Tick, hits: List<Tick>) | give_up_before(Tick)

test "each hit that was taken is in one of Hits, Set aside and Not yet judged" (
  events: List<Event>,
) {
  setup = Setup { required: ["top", "bottom"], optional: ["side"], window: 1, start: 1 }
  var desk = Desk.new(setup), reported = Set<(Int, Int)>(), taken = List<(Int, Int)>()
  for event in events {
    match event {
      :give_up_before(deadline) => desk.judge(deadline)
      :tell(counter, from, length, offsets) => {
        span = Span { from, to: from + length + 1 }
        hits = offsets.map(offset => Instant(from + offset % (length + 1)))
        for at in span.from..span.to {
          is_new = not reported.has((counter, at))
          if is_new and at >= desk.judged_until and hits.has(at) { taken.push((counter, at)) }
          reported.add((counter, at))
        }

        _ = desk.receive(Report { counter, span, hits })
        desk.judge(0)
      }
    }

    printed = text(views.as_judged(desk), none, Zone.new_utc(), [])
    var awaited = List<Text>()
    for number, label in ["top", "bottom", "side (optional)"] {
      cells = (row(printed, label) else panic("each counter has a row")).words()
        .map(word => word.to_int())
      [some(hits), _, some(set_aside), ..] = cells else panic("those are counts")
      expect hits + set_aside == taken.count(hit => hit.0 == number and hit.1 < desk.judged_until)
      if not reported.has((number, desk.judged_until)) { awaited.push(setup.names()[number]) }
    }

    expected: Text? = match taken.count(hit => hit.1 >= desk.judged_until) {
      0 => none
      1 => "1 hit, waiting for {awaited.join(", ")}"
      count => "{count} hits, waiting for {awaited.join(", ")}"
    }

    expect row(printed, "Not yet judged") == expected
  }
}
