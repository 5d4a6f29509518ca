import random
import server/scenarios
import ./desks { desk_with_ticks, new_desk, tell }
import ./instants { Instant, second }
import ./merging { Report }
import ./model
import ./printouts { count_in, row, table_for }
import ./scenes { hits_at, load_run, new_year, output_of, spaced_hits, with_machine }
import ./setups { Name, Setup }

with scenarios

// The figure, against noise and against the exact average.

// Each counter fires at random at its own rate, in hits a second, and reports once a minute.
// It rounds its times down to a multiple of `step`.
fn desk_after_noise(
  per_second: [Int],
  minutes: Int,
  step: Int = 1,
  window: Window = 1_000_000,
) -> Desk {
  var desk = new_desk(List.filled_by(per_second.size, number => Name("c{number}")), window)
  var rng = random.new(7)
  for index in 0..minutes {
    span = Span { from: index * minute, to: (index + 1) * minute }
    for counter, rate in per_second {
      hits =
        List.filled_by(60 * rate, _ => Instant(rng.between(span.from, span.to - 1) / step * step))
      _ = desk.receive(Report { counter, span, hits })
    }

    desk.judge(span.to)
  }

  desk
}

test "pure noise gives as many coincidences as chance explains" {
  desk = if each(true, false) {
    desk_after_noise([10, 10], 50)
  } else {
    desk_after_noise([10, 10, 10], 50, window: 4_000_000)
  }

  estimate = expected(desk) else panic("there's live time")
  expect estimate.matches > 100.0 and not estimate.is_overestimate
  expect (F64(desk.coincidences().size) - estimate.matches).abs() < 3.0 * estimate.matches.sqrt()
}

test "with a crowded window, the figure is marked as too high" {
  desk = desk_after_noise([10, 10], 50, window: 50_000_000)
  estimate = expected(desk) else panic("there's live time")
  expect estimate.is_overestimate and estimate.matches > F64(desk.coincidences().size)
}

test "hours of noise give what chance explains, right up to where the figure is marked" {
  set_time_limit(120s)
  (per_second, hours): (List<Int>, Int) =
    each(([45, 45], 1), ([49, 49], 6), ([49, 10], 6), ([49, 49, 49], 6))
  desk = desk_after_noise(per_second, hours * 60)
  estimate = expected(desk) else panic("there's live time")
  expect not estimate.is_overestimate
  expect (F64(desk.coincidences().size) - estimate.matches).abs() < 3.0 * estimate.matches.sqrt()
}

test "one counter that's just too busy gets the figure marked" {
  per_second: List<Int> = each([51, 51], [51, 10], [10, 51], [10, 10, 51])
  expect expected(desk_after_noise(per_second, 1)) is some(estimate) and estimate.is_overestimate
}

test "a marked figure is never too low" {
  per_second: List<Int> = each([100, 100], [500, 50], [300, 300, 300], [1000, 200, 200, 200])
  desk = desk_after_noise(per_second, 5)
  estimate = expected(desk) else panic("there's live time")
  expect estimate.is_overestimate and estimate.matches > F64(desk.coincidences().size)
}

test "noise doesn't look like rays, whatever its times are rounded to" {
  set_time_limit(120s)
  (per_second, step, hours): (List<Int>, Int, Int) = each(
    ([45, 45], 1000, 1),
    ([45, 45], 10_000, 1),
    ([45, 45], 100_000, 1),
    ([10, 10], 1_000_000, 10),
    ([24, 24, 24], 1_000_000, 6),
    ([1, 1], 10_000_000, 10),
  )
  desk = desk_after_noise(per_second, hours * 60, step)
  estimate = expected(desk) else panic("there's live time")
  expect not estimate.is_overestimate
  expect (F64(desk.coincidences().size) - estimate.matches).abs() < 3.0 * estimate.matches.sqrt()
}

test "with any time step, chance is within 5% of the true average, or marked and above it" (
  seed: u64,
) {
  var rng = random.new(seed)
  counters = rng.between(2, 10)
  step = 10.pow(rng.between(1, 9))
  reach = rng.below(12 / counters)
  window = max(reach * step + if rng.chance(0.5) { 0 } else { rng.below(step) }, 1)

  // The counters may be quiet, just short of the mark, just past it or as busy as can be.
  ticks = 4001
  most_unmarked = ticks * step / (20 * (window + step))
  (fewest, most) = each((20, most_unmarked), (most_unmarked, most_unmarked + 1), (20, ticks))
  hit_counts =
    List.filled_by(counters, _ => if rng.chance(0.8) { rng.between(fewest, most) } else { fewest })

  // This is the figure for steady rates, which doesn't depend on where the hits are.
  desk = desk_with_ticks(hit_counts, ticks, step, window)
  estimate = steady_chance(run_sample(desk), window, time_steps.shown(desk))
  odds = hit_counts.map(count => F64(count) / F64(ticks))
  ratio = estimate.matches / (model.coincidences_per_tick(odds, reach) * F64(ticks))
  expect if estimate.is_overestimate { ratio >= 1.0 } else { 0.95 <= ratio <= 1.05 }
  expect estimate.is_overestimate == hit_counts.any(count => count > most_unmarked)
}

test "live time that's in scraps shorter than the step has all of its ticks" {
  var desk = new_desk(["top", "bottom"])
  for tick in 0..1000 {
    span = Span { from: tick * second, to: tick * second + second / 2 }
    for counter in 0..2 {
      hits: List<Instant> = if tick % 50 == counter { [span.from] } else { [] }
      _ = desk.receive(Report { counter, span, hits })
    }
  }

  desk.judge(1000 * second)
  expect expected(desk) is some(found) and (found.matches - 20.0 * 20.0 / 1000.0).abs() < 0.0001
}

// The rates are drawn afresh for each minute from the start, and the counters are often noisy
// together. Some are silent for part of a minute, and the last minute may be cut short.
fn desk_after_changing_noise(edit rng: random.Rng, step: Int) -> Desk {
  required = List.filled_by(rng.between(2, 3), number => Name("c{number}"))
  (window, start) = (rng.between(1, 4) * 1_000_000, rng.below(100) * second)
  var desk = Desk.new(Setup { required, optional: [], window, start })
  end = start + rng.between(90, 600) * second
  for from in start..end by minute {
    is_noisy = rng.chance(0.2)
    for counter in 0..required.size {
      rate = if is_noisy or rng.chance(0.1) { rng.between(5, 60) } else { rng.below(3) }
      seconds = min(if rng.chance(0.2) { rng.between(1, 59) } else { 60 }, (end - from) / second)
      span = Span { from, to: from + seconds * second }
      hits =
        List.filled_by(seconds * rate, _ => Instant(rng.between(from, span.to - 1) / step * step))
      _ = desk.receive(Report { counter, span, hits })
    }

    desk.judge(min(from + minute, end))
  }

  desk
}

test "noise that's steady within each minute doesn't look like rays" (seed: u64) {
  var rng = random.new(seed)
  desk = desk_after_changing_noise(edit rng, each(1, 1_000_000))
  shown = (expected(desk) else panic("there's live time")).matches

  // The figure may be low by a tenth or by 1, and noise is never six deviations above its average.
  average = max(1.1 * shown, shown + 1.0)
  expect F64(desk.coincidences().size) < average + 6.0 * average.sqrt() + 6.0
}

test "a minute's figure has its own live time and the run's step, wherever the run began" {
  start = 7 * second + second / 2
  var desk = Desk.new(Setup { required: ["a", "b"], optional: ["side"], window: 1000, start })

  // Both fire 100 times in the last second of the first minute, and 19 times in the first second of
  // the next, which is otherwise silent. Only the optional counter fires in the third.
  hits = List.filled_by(119, n => Instant(start + 59 * second + n * 10_000_000))
  for counter in 0..2 {
    _ = desk.receive(Report { counter, span: Span { from: start, to: start + 61 * second }, hits })
    tell(edit desk, counter, 150, 151, [])
  }

  tell(edit desk, 2, 150, 151, [150])
  desk.judge(151 * second)

  // With a step that's longer than the window, it's one's hits times the other's, over the ticks.
  // That's doubled for the second minute, whose figure is only an upper limit.
  by_hand = 100.0 * 100.0 / 6000.0 + 2.0 * 19.0 * 19.0 / 100.0
  expect time_steps.shown(desk) == 10_000_000
  expect expected(desk) is some(found)
    and (found.matches - by_hand).abs() < 0.0001
    and found.is_by_minute
    and found.is_overestimate
}

// The figure as the report shows it.

// Returns none if the figure is marked.
fn unmarked_chance(printed: Str) -> F64? { (try row(printed, "Expected by chance")).to_float() }

test "times in whole milliseconds are shown, and chance allows for them" {
  with_machine(() => {
    load_run(new_year, [
      "top @0 @100 {spaced_hits(1000, first: 1ms, apart: 100ms)}",
      "bottom @0 @100 {spaced_hits(1000, first: 51ms, apart: 100ms)}",
    ])
    printed = output_of("report run")
    expect unmarked_chance(printed) is some(matches) and 28.0 <= matches <= 31.0
    expect printed.contains("""
      Window              1 ms
      Time step           1 ms
      Coincidences        0,
      """)
  })
}

test "chance allows for a time step that's longer than the window" {
  with_machine(() => {
    load_run(new_year, [
      "top @0 @1000 {spaced_hits(1000, first: 10ms)}",
      "bottom @0 @1000 {spaced_hits(1000, first: 510ms)}",
    ])
    printed = output_of("report run")
    expect unmarked_chance(printed) is some(matches) and 9.5 <= matches <= 10.5
    expect row(printed, "Time step") == "10 ms"
  })
}

// Both counters fire `early` times a second for nine minutes, and `late` times a second for one.
// bottom is always 6.25 ms after top, so there are no coincidences.
fn ten_minutes_at(early: Int, late: Int) -> List<Text> {
  [("top", 1us), ("bottom", 6251us)].map(((name, offset)) => {
    var times = List<Duration>()
    for whole in 0..600 {
      rate = if whole < 540 { early } else { late }
      for n in 0..rate {
        times.push(whole * 1s + (n * 1_000_000 + rate / 2) / rate * 1us + offset)
      }
    }

    "{name} @0 @600 {hits_at(times)}"
  })
}

const unsteady_row = "Unsteady rates      chance is added up minute by minute\n"

test "chance allows for a noisy minute, and the report says so" {
  (late, by_chance) =
    each((40, "179"), (80, "739 or fewer, since the window is too wide for these rates"))
  with_machine(() => {
    load_run(new_year, ten_minutes_at(1, late))
    printed = output_of("report run")
    expect printed.contains("\nExpected by chance  {by_chance}\n{unsteady_row}\nCounter ")
    expect count_in(printed, "Coincidences") == 0
    expect output_of("report run --window 1ms") == printed
    _ = table_for("10s")
  })
}

test "the figure for steady rates stays, unless the minutes add up to a tenth more and 1 more" {
  (early, late, by_chance) = each((1, 3, "1.72"), (10, 10, "118"), (10, 20, "142"))
  with_machine(() => {
    load_run(new_year, ten_minutes_at(early, late))
    printed = output_of("report run")
    expect printed.contains("\nExpected by chance  {by_chance}\n\nCounter ")
  })
}

test "a run that's judged again has its minutes on corrected times, and with the new window" {
  with_machine(() => {
    load_run(new_year, ten_minutes_at(1, 40))
    expect output_of("report run --window 500us")
      .contains("\nExpected by chance  92.8\n{unsteady_row}")

    // Half of the noise moves into the minute before, which gives 8 × 0.120 + 48.4 + 88.9.
    expect output_of("report run --ahead top=30s --ahead bottom=30s")
      .contains("\nExpected by chance  138\n{unsteady_row}")

    // This parts the two counters' noisy minutes.
    parted = output_of("report run --ahead top=-1m")
    expect row(parted, "Expected by chance") == "5.72" and row(parted, "Unsteady rates") is none
  })
}
