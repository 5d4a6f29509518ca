import random
import server/scenarios { CommandResult, read_file_bytes, run_command }
import ./scenes {
  coarse_times, late_cable, load_run, new_year, output_of, spaced_hits, with_machine,
}

with scenarios

// Returns the table's 41 rows, with one space between words.
fn rows_in(printed: Str) -> List<Text> {
  printed.lines()[1..42].map(line => line.words().list().join(" "))
}

fn rows_with_pairs(printed: Str) -> List<Text> {
  rows_in(printed).filter(row => row.words().list()[1..].any(word => word.to_int() is some(1..=99)))
}

fn lines_under(printed: Str) -> List<Text> { printed.lines()[43..].map(line => "{line}") }

test "a whole table, for a counter whose hits are 4 ms late" {
  with_machine(() => {
    load_run(new_year, late_cable())
    var expected = "Ahead of top  bottom\n"
    for ms in -20..=20 {
      expected.add((if ms == 0 { "0" } else { "{ms} ms" }).pad_end(18))
      expected.add(if ms == 4 { "12\n" } else { " 0\n" })
    }

    expected.add("\nbottom: peak at 4 ms, with 12 pairs against a median of 0. ")
    expect output_of("timing run") == expected + "Try --ahead bottom=4ms\n"
  })
}

test "the suggestion includes the correction that was given" {
  with_machine(() => {
    load_run(new_year, late_cable())
    for (options, peak, next) in [
      ("--ahead bottom=3ms", "1 ms", "Try --ahead bottom=4ms"),
      ("--ahead bottom=4ms", "0", "No change is needed"),
      ("--ahead top=-4ms", "0", "No change is needed"),
      ("--ahead top=-4ms --ahead bottom=2ms", "-2 ms", "Try --ahead bottom=0s"),
      ("--ahead top=10ms", "14 ms", "Try --ahead bottom=14ms"),
      ("--window 250us", "4.2 ms", "Try --ahead bottom=4.25ms"),
    ] {
      expect lines_under(output_of("timing run {options}"))
        == ["bottom: peak at {peak}, with 12 pairs against a median of 0. {next}"]
    }
  })
}

test "a suggestion can be pasted, even for a name that looks like an option" {
  with_machine(() => {
    load_run(
      new_year,
      late_cable() + ["-x @0 @20 {spaced_hits(12, first: 1.00009s)}"],
      "top bottom --optional=-x",
    )
    window = "--window 1001ns"
    expect lines_under(output_of("timing run {window}"))[1].ends_with(". Try --ahead -x=-10.01µs")
    expect lines_under(output_of("timing run {window} --ahead -x=-10.01µs"))[1]
      .ends_with(". No change is needed")
  })
}

test "a suggestion is exact" (given: Correction, width: u32) {
  line = advice("b", Peak { row: -7, pairs: 10, median: 0 }, Int(width) + 1, given, none)
  expect line.cut('=').1 is some(length)
    and NanoDuration.parse(length).ns == given - 7 * (Int(width) + 1)
}

test "each other counter has a column, and a hit that's too near the start takes no part" {
  early = spaced_hits(9, first: 0.9975s)
  with_machine(() => {
    lines: List<Text> = [
      "top @0 @20 @0.01 {spaced_hits(9, first: 1s)}",
      "bottom @0 @20 @0.0075 {early}",
      "side @0 @20 {spaced_hits(9, first: 1.0065s)} {spaced_hits(9, first: 1.0071s)}",
    ]
    load_run(new_year, lines, "top bottom --optional side")
    printed = output_of("timing run")
    expect printed.starts_with("Ahead of top  bottom  side\n")
    expect rows_with_pairs(printed) == ["-2 ms 9 0", "7 ms 0 18"]
    expect lines_under(printed) == [
      "bottom: no clear peak",
      "side: peak at 7 ms, with 18 pairs against a median of 0. Try --ahead side=7ms",
    ]
  })
}

test "the width is a multiple of the time step" {
  with_machine(() => {
    load_run(new_year, coarse_times())
    printed = output_of("timing run")
    expect rows_in(printed) == List.filled_by(41, n => match 10 * n - 200 {
      0 => "0 0"
      20 => "20 ms 30"
      ms => "{ms} ms 0"
    })

    expect printed.ends_with(". Try --ahead bottom=20ms\n")
    expect rows_in(output_of("timing run --window 11ms"))[21] == "20 ms 30"
  })
}

test "with no live time, or a window that's longer than the run, there's no peak" {
  with_machine(() => {
    load_run(new_year, late_cable())
    for options in ["--ahead bottom=1h", "--window 1s", "--window 2500000h"] {
      printed = output_of("timing run {options}")
      expect rows_in(printed).all(row => row.ends_with(" 0"))
      expect lines_under(printed) == ["bottom: no clear peak"]
    }
  })
}

test "looking changes nothing, and gives the same whether or not the desk is running" {
  with_machine(() => {
    expect run_command("timing run")
      == CommandResult { exit_code: 1, stderr: "desk: there's no run in run\n" }
    desk = load_run(new_year, late_cable())

    journal = ["run/journal.0", "run/journal.1"]
    saved = journal.map(path => read_file_bytes(path))
    commands = ["timing run --ahead bottom=3ms", "report run --window 5ms --ahead bottom=3ms"]
    while_running = commands.map(command => run_command(command))
    desk.signal(:term)
    expect desk.wait_for_exit(5s) == 0
    expect commands.map(command => run_command(command)) == while_running
    expect not saved.has(none) and journal.map(path => read_file_bytes(path)) == saved
  })
}

test "a wide window leads step by step to the correction, and never says that all is well" {
  (top, bottom) = (spaced_hits(300, first: 10.500001s), spaced_hits(300, first: 10.543001s))
  with_machine(() => {
    load_run(new_year, ["top @0 @320 {top}", "bottom @0 @320 {bottom}"])
    for (options, peak, next) in [
      ("--window 100ms", "0", "Look closer with --ahead bottom=0s --window 10ms"),
      (
        "--ahead bottom=0s --window 10ms",
        "40 ms",
        "Look closer with --ahead bottom=40ms --window 1ms",
      ),
      ("--ahead bottom=40ms --window 1ms", "3 ms", "Try --ahead bottom=43ms"),
      ("--window 4ms", "44 ms", "Look closer with --ahead bottom=44ms --window 1ms"),
    ] {
      expect lines_under(output_of("timing run {options}"))
        == ["bottom: peak at {peak}, with 300 pairs against a median of 0. {next}"]
    }

    expect run_command("report run --ahead bottom=43ms").stdout
      .contains("\nCoincidences        300,")
    for options in ["", "--window 2ms"] {
      expect lines_under(output_of("timing run {options}")) == ["bottom: no clear peak"]
    }
  })
}

test "a closer look is exact, unless that would be off the time step at its window" {
  with_machine(() => {
    (top, late) = (spaced_hits(30, first: 1.001s), spaced_hits(30, first: 1.151s))
    lines: List<Text> = ["top @0 @40 {top}", "bottom @0 @40 {late}", "side @0 @40 {late}"]
    load_run(new_year, lines, "top bottom --optional side")
    expect lines_under(output_of("timing run --window 123456789ns"))
        .map(line => line.cut('=').1 else "")
      == ["123ms --window 12.345678ms", "123.456789ms --window 12.345678ms"]
  })
}

test "pasting the advice, from any wide window, ends in a report that has every ray" (seed: u64) {
  var rng = random.new(seed)
  step = 10.pow(rng.below(4))
  window = rng.between(1001, each(20_000, 500_000))
  late = rng.between(-19 * window, 19 * window) / step * step
  top = spaced_hits(30, first: 30s + step * 1us, apart: 30s)
  bottom = spaced_hits(30, first: 30s + (step + late) * 1us, apart: 30s)
  with_machine(() => {
    load_run(new_year, ["top @0 @1000 {top}", "bottom @0 @1000 {bottom}"])
    var options = "--window {window}us"
    var line = copy lines_under(output_of("timing run {options}"))[0]
    for _ in 0..3 {
      (_, some(closer)) = line.cut_text(". Look closer with ") else break
      options = closer
      line = lines_under(output_of("timing run {options}"))[0]
    }

    correction = if line.ends_with(". No change is needed") {
      options.cut_text("--window").0
    } else {
      line.cut_text(". Try ").1 else panic("the advice ends with {line}")
    }

    expect run_command("report run {correction}").stdout.contains("\nCoincidences        30,")
  })
}
