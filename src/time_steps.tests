import server/scenarios
import ./desks { desk_with_ticks, new_desk, tell }
import ./merging { Report }
import ./printouts { row }
import ./scenes { load_run, new_year, output_of, spaced_hits, with_machine }
import ./spans { Span }

with scenarios

test "a step counts from a hundredth of the window" {
  steps = [1_000_000, 1_000_001].map(window => shown(desk_with_ticks([20, 20], 50, 10_000, window)))
  expect steps == [10_000, none]
}

test "only the required counters' hits in live time set the step, which is at most a second" {
  var desk = new_desk(["top", "bottom"])
  for counter in 0..2 {
    tell(edit desk, counter, 0, 200, List.filled_by(20, n => 10 * n))
  }

  // The first is optional, the second is set aside, and the last isn't judged.
  for (counter, at) in [(2, 5 * second + 1), (0, 250 * second + 1), (1, 300 * second + 1)] {
    _ = desk.receive(Report { counter, span: Span { from: at, to: at + 1 }, hits: [at] })
  }

  desk.judge(300 * second)
  expect shown(desk) == second
}

test "one hit with a fine time is enough to leave out the time step" {
  with_machine(() => {
    load_run(new_year, [
      "top @0 @100 @0.001001 {spaced_hits(999, first: 101ms, apart: 100ms)}",
      "bottom @0 @100 {spaced_hits(1000, first: 51ms, apart: 100ms)}",
    ])
    printed = output_of("report run")
    expect row(printed, "Time step") is none and row(printed, "Expected by chance") == "19.6"
  })
}

test "the time step takes 20 hits on each required counter, and ignores optional ones" {
  count = each(19, 20)
  with_machine(() => {
    lines: List<Text> = [
      "top @0 @100 {spaced_hits(1000, first: 1ms, apart: 100ms)}",
      "bottom @0 @100 {spaced_hits(count, first: 51ms, apart: 100ms)}",
      "side @0 @100 @7.123456",
    ]
    load_run(new_year, lines, "top bottom --optional side")
    step = row(output_of("report run"), "Time step")
    expect if count == 20 { step == "1 ms" } else { step is none }
  })
}
