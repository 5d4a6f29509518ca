import file_details
import system { FileTime }
import server/scenarios { CommandResult, main_host, run_command, wait, write_file }
import ./scenes { nine, start_desk, talk, with_machine }

with scenarios

fn add_photo(name: Str, seconds_after_nine: Int) {
  write_file("photos/{name}", "a picture")
  taken = FileTime.from_seconds(nine + seconds_after_nine)
  expect main_host().run_function(() => {
    file_details.set_times("photos/{name}", taken, taken) catch _ { return false }
    true
  })
}

// About a minute in which bottom is silent for 10 s, and its report of that time comes too late.
fn record_a_minute() {
  _ = start_desk("top bottom --optional side --delay 2s")
  _ = talk("""
    top @-60 @2 @-56.5 @-45 @-35 @-20 @-10
    bottom @-60 @-40 @-56.5004
    side @-60 @2 @-20.00002
    bottom @-30 @2 @-20.00001 @-15

    """)
  wait(2s + 500ms)
  expect talk("bottom @-40 @-30 @-35\n") == ["late"]
}

test "a whole report" {
  with_machine(() => {
    record_a_minute()
    for (name, at) in [("a.jpg", -55), ("b.JPG", -19), ("c.png", -2), ("notes.txt", -20)] {
      add_photo(name, at)
    }

    expect run_command("report run --photos photos") == CommandResult {
      stdout: """
        Began               2027-03-01 08:59:00 UTC
        Judged until        2027-03-01 09:00:02 UTC
        Live time           52 s
        Silent time         10 s, left out of the rates
        Window              1 ms
        Coincidences        2, or 2.31 a minute
        Expected by chance  0.000461

        Counter          Hits  Per second  Set aside  Late  Silent for  Reported until
        top                 4      0.0769          1     0           0  2027-03-01 09:00:02
        bottom              3      0.0577          0     1        10 s  2027-03-01 09:00:02
        side (optional)     1      0.0192          0     0           0  2027-03-01 09:00:02

        Best photographs  Taken            Counters
        b.JPG             1 s after #2     top+bottom+side
        a.jpg             500 ms after #1  top+bottom

        Silent from          For   Missing
        2027-03-01 08:59:20  10 s  bottom

        #  Coincidence at              Counters         Spread  Nearest photograph
        1  2027-03-01 08:59:04.500000  top+bottom       400 µs  a.jpg, 500 ms after
        2  2027-03-01 08:59:40.000000  top+bottom+side   20 µs  b.JPG, 1 s after

        """,
    }
  })
}

test "the list of best photographs keeps to --best and --track-life" {
  with_machine(() => {
    record_a_minute()
    for (name, at) in [("a.jpg", -55), ("b.jpg", -19), ("c.jpg", -16)] { add_photo(name, at) }
    expect run_command("report run --photos photos --track-life 4s --best 2").stdout.contains("""

      Best photographs  Taken         Counters
      b.jpg             1 s after #2  top+bottom+side
      c.jpg             4 s after #2  top+bottom+side


      """)
  })
}

test "a camera's clock can be corrected" {
  with_machine(() => {
    record_a_minute()
    add_photo("a.jpg", -3620)
    expect run_command("report run --photos photos").stdout
      .contains("No photograph was taken within 2 s")
    expect run_command("report run --photos photos --camera-ahead=-1h1s").stdout
      .contains("a.jpg             1 s after #2")
  })
}

test "a run with no live time has no rates" {
  with_machine(() => {
    _ = start_desk()
    expect run_command("report run") == CommandResult {
      stdout: """
        Began               2027-03-01 08:59:00 UTC
        Judged until        2027-03-01 08:59:00 UTC
        Live time           0
        Silent time         0, left out of the rates
        Window              1 ms
        Coincidences        0
        Expected by chance  unknown, with no live time

        Counter  Hits  Per second  Set aside  Late  Silent for  Reported until
        top         0           -          0     0           0  never
        bottom      0           -          0     0           0  never

        """,
    }
  })
}

test "a missing run or folder of photographs is an error" {
  with_machine(() => {
    expect run_command("report run")
      == CommandResult { exit_code: 1, stderr: "desk: there's no run in run\n" }
    _ = start_desk()
    expect run_command("report run --photos none")
      == CommandResult { exit_code: 1, stderr: "desk: \"none\": no such file or folder\n" }
  })
}
