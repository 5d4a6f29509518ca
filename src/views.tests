import random
import zone { Zone }
import server/scenarios
import ./histories
import ./model
import ./printouts { count_in, counts_for, row }
import ./report
import ./scenes {
  add_photo, late_cable, load, load_run, new_year, output_of, stop_waiting, with_machine,
}

with scenarios

test "a run that's judged again is what the model makes of the corrected times" (seed: u64) {
  var rng = random.new(seed)
  history = histories.made_up(edit rng)
  run = history.recording.desk
  window = rng.between(1, 12)
  furthest = each(3, 30, 300)
  ahead = List.filled_by(3, _ => Correction(rng.between(-furthest, furthest)))
  view = judged_again(history.recording, window, ahead)

  start = run.setup.start
  until = max(run.judged_until - max(max(ahead[0], ahead[1]), max(ahead[2], 0)), start)
  expect view.desk.judged_until == until and view.desk.setup.start == start

  var live = Set<Int>()
  for at in start..until {
    is_heard = [0, 1, 2].map(number => history.heard.has((at + ahead[number], number)))
    expect view.desk.counters.map(counter => counter.heard.has(at)) == is_heard
    if is_heard[0] and is_heard[1] { live.add(at) }
  }

  // A coincidence is listed once the whole of its window has been judged.
  hits = history.taken.map(((at, number)) => (at - ahead[number], number))
  expected = model.coincidences(hits.filter(hit => live.has(hit.0)), 2, 3, window)
    .filter(times => times.any(time => time is some(at) and at + window < until))
  expect view.desk.coincidences().map(found => found.hits.map(hit => hit.map(at => Int(at))))
    == expected

  for number, account in view.accounts {
    own = hits.filter(hit => hit.1 == number).map(hit => hit.0)
    expect view.desk.ledger.live_hits[number] == own.count(at => live.has(at))
    expect account.set_aside == own.count(at => at < until and not live.has(at))
    expect account.unjudged == own.count(at => at >= until)
    expect account.late == run.counters[number].late_hits
    expect account.is_awaited == not history.heard.has((run.judged_until, number))
  }
}

test "a counter whose hits are 4 ms late is rescued by a correction, or by a wider window" {
  with_machine(() => {
    load_run(new_year, late_cable())
    plain = output_of("report run")
    expect count_in(plain, "Coincidences") == 0

    rescued = output_of("report run --ahead bottom=4ms")
    expect count_in(rescued, "Coincidences") == 12 and rescued.count("top+bottom  200 µs\n") == 12
    expect rescued.contains("""
      Corrected           bottom 4 ms ahead
      Window              1 ms

      """)

    wider = output_of("report run --window 5ms")
    expect count_in(wider, "Coincidences") == 12 and wider.count("top+bottom  4.2 ms\n") == 12
    expect row(wider, "Expected by chance") == "0.0716" and row(wider, "Corrected") is none
    expect row(wider, "Window") == "5 ms, in place of the run's 1 ms"

    expect row(output_of("report run --ahead bottom=4ms --ahead top=-2ms"), "Corrected")
      == "top 2 ms behind, bottom 4 ms ahead"
    expect output_of("report run") == plain
    expect output_of("report run --window 1ms --ahead top=0s") == plain
  })
}

test "a whole report on corrected times, with a counter ahead or the other one behind" {
  with_machine(() => {
    load_run(new_year, ["top @0 @10 @2 @9.5", "bottom @0 @10 @0.5 @3.0002"])
    add_photo(new_year, "a.jpg", 3.5s)
    expect output_of("report run --photos photos --ahead bottom=1s") == """
      Began               2027-01-01 00:00:00 UTC
      Judged until        2027-01-01 00:00:09 UTC
      Not yet judged      1 hit, waiting for top, bottom
      Live time           9 s
      Silent time         0, left out of the rates
      Corrected           bottom 1 s ahead
      Window              1 ms
      Coincidences        1, or 6.67 a minute
      Expected by chance  0.000222

      Counter  Hits  Per second  Set aside  Late  Silent for  Reported until
      top         1       0.111          0     0           0  2027-01-01 00:00:10
      bottom      1       0.111          1     0           0  2027-01-01 00:00:09

      Best photographs  Taken           Counters
      a.jpg             1.5 s after #1  top+bottom

      #  Coincidence at              Counters    Spread  Nearest photograph
      1  2027-01-01 00:00:02.000000  top+bottom  200 µs  a.jpg, 1.5 s after

      """
    expect output_of("report run --photos photos --ahead top=-1s") == """
      Began               2027-01-01 00:00:00 UTC
      Judged until        2027-01-01 00:00:10 UTC
      Not yet judged      1 hit, waiting for top, bottom
      Live time           9 s
      Silent time         1 s, left out of the rates
      Corrected           top 1 s behind
      Window              1 ms
      Coincidences        1, or 6.67 a minute
      Expected by chance  0.000222

      Counter  Hits  Per second  Set aside  Late  Silent for  Reported until
      top         1       0.111          0     0         1 s  2027-01-01 00:00:11
      bottom      1       0.111          1     0           0  2027-01-01 00:00:10

      Best photographs  Taken            Counters
      a.jpg             500 ms after #1  top+bottom

      Silent from          For  Missing
      2027-01-01 00:00:00  1 s  top

      #  Coincidence at              Counters    Spread  Nearest photograph
      1  2027-01-01 00:00:03.000000  top+bottom  200 µs  a.jpg, 500 ms after

      """
  })
}

test "a counter's silences move with its hits, and its late hits stay unused" {
  with_machine(() => {
    desk = load_run(new_year, [
      "top @0 @10 @0.5 @3.5 @4.5 @9.5",
      "bottom @0 @5 @0.5 @4.5002",
      "bottom @6 @10 @6.5",
    ])
    stop_waiting(desk)

    for late in [0, 1] {
      if late == 1 { load(new_year, "bottom @5 @6 @5.5", "late") }
      printed = output_of("report run --ahead bottom=1s")
      expect row(printed, "Live time") == "8 s" and count_in(printed, "Coincidences") == 1
      expect row(printed, "1") == "2027-01-01 00:00:03.500000  top+bottom  200 µs"
      expect row(printed, "2027-01-01 00:00:04")?.words().list() == ["1", "s", "bottom"]
      expect printed.count("\n2027-") == 2 and row(printed, "2027-01-01 00:00:09") is not none
      expect counts_for(printed, "top") == [2, 2, 0]
      expect counts_for(printed, "bottom") == [2, 1, late]
    }
  })
}

test "a correction that's longer than the run leaves nothing judged, even at the start of 1970" {
  (start, began, reported) = each(
    (new_year, "2027-01-01 00:00:00 UTC", "2026-12-31 23:00:20"),
    (0, "1970-01-01 00:00:00 UTC", "1969-12-31 23:00:20"),
  )
  with_machine(() => {
    load_run(start, late_cable())
    printed = output_of("report run --ahead bottom=1h")
    expect row(printed, "Judged until") == began and row(printed, "Live time") == "0"
    expect row(printed, "Not yet judged") == "12 hits, waiting for top, bottom"
    expect counts_for(printed, "top") == [0, 0, 0] and counts_for(printed, "bottom") == [0, 12, 0]
    expect printed.ends_with("{reported}\n")
  })
}

test "with no corrections and the run's own window, any run has its plain report" (seed: u64) {
  var rng = random.new(seed)
  recording = histories.made_up(edit rng).recording
  view = judged_again(recording, recording.desk.setup.window, [0, 0, 0])
  expect report.text(view, none, Zone.new_utc(), [])
    == report.text(as_judged(recording.desk), none, Zone.new_utc(), [])
}
