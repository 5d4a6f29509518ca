import server/scenarios { CommandResult, run_command }
import ./scenes {
  coarse_times, late_cable, load_run, new_year, spaced_hits, stop_waiting, with_machine,
}

with scenarios

expect parse("-b=-1.5us") == Named { name: "-b", ahead: -1500 }
expect parse("b=24h").ahead == day and parse("b=-24h").ahead == -day
expect parse("b=24h1ns") fails :too_large
expect parse("b=-24h1ns") fails :too_large
expect parse("b=99999999h") fails :too_large

test "anything but a name and a length of time is malformed" {
  expect parse(each("", "b", "b=", "=1ms", "b=4", "b=1ms=2ms", "a b=1ms")) fails :malformed
}

// Whether both commands refuse the options, and print nothing but the reason.
fn is_refused(options: Str, reason: Str) -> Bool {
  refusal = CommandResult { exit_code: 2, stderr: "desk: {reason}\n" }
  ["report", "timing"].all(command => run_command("{command} run {options}") == refusal)
}

test "a bad option is refused, with its reason" {
  with_machine(() => {
    load_run(new_year, late_cable())
    expect is_refused("--ahead middle=1ms", "this run has no counter named middle")
    expect is_refused(
      "--ahead bottom",
      "--ahead takes a counter's name and a length of time, such as bottom=4ms",
    )
    expect is_refused("--ahead bottom=1ms --ahead bottom=1ms", "--ahead names bottom twice")
    expect is_refused("--ahead top=0s --ahead top=0s", "--ahead names top twice")
    expect is_refused("--ahead bottom=25h", "--ahead can be at most 24h either way")
    expect is_refused("--window 0s", "--window: has to be above zero (see --help)")
  })
}

const off_step = "the correction for bottom has to be a multiple of the time step, 10 ms"

test "a required counter's correction has to be a multiple of the time step" {
  with_machine(() => {
    load_run(new_year, coarse_times() + ["side @0 @100"], "top bottom --optional side")
    printed = run_command("report run --ahead bottom=20ms --ahead side=15ms").stdout
    expect printed.contains("Time step           10 ms\nCoincidences        30,")
    expect is_refused("--ahead bottom=15ms", off_step)
    expect is_refused("--ahead bottom=-15ms", off_step)
  })
}

test "the window that's asked for decides whether there's a time step to keep to" {
  with_machine(() => {
    load_run(new_year, coarse_times(), "top bottom --window {each("1ms", "2s")}")
    expect is_refused("--window 1s --ahead bottom=15ms", off_step)
    expect run_command("report run --window 1001ms --ahead bottom=15ms").exit_code == 0
  })
}

test "a step has to be kept to even if there's no live time to show it without the correction" {
  count = each(19, 20)
  with_machine(() => {
    desk = load_run(new_year, [
      "top @0 @100 {spaced_hits(count, first: 1.01s)}",
      "bottom @3600 @3700 {spaced_hits(count, first: 3601.01s)}",
    ])
    stop_waiting(desk)

    expect not run_command("report run").stdout.contains("Time step")
    expect run_command("report run --ahead bottom=1h").stdout.count("top+bottom") == count
    if count == 20 {
      expect is_refused("--ahead bottom=1h0.5ms", off_step)
    } else {
      expect run_command("report run --ahead bottom=1h0.5ms").stdout.count("top+bottom") == 19
    }
  })
}
