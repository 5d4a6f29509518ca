import file_details
import system { FileTime }
import server/scenarios { CommandResult, main_host, run_command, wait, write_file }
import ./instants { Instant }
import ./merging { Report }
import ./scenes { nine, start_desk, talk, with_machine, with_times }
import ./setups { Setup }
import ./spans { Span }

with scenarios

fn add_file(path: Str, modified: Moment) {
  write_file(path, "a picture")
  time = FileTime.of(modified)
  expect main_host().run_function(() => {
    file_details.set_times(system.any_path(path), time, time) catch _ { return false }
    true
  })
}

fn add_link(path: Str, target: Str) {
  expect main_host().run_function(() => {
    file_details.make_symlink(system.any_path(target), system.any_path(path)) catch _ {
      return false
    }

    true
  })
}

fn add_photo(name: Str, seconds_after_nine: Int) {
  add_file("photos/{name}", Moment.from_seconds(nine + seconds_after_nine))
}

// About a minute in which bottom is silent for 10 s, and its report of that time comes too late.
fn record_a_minute() {
  _ = start_desk("top bottom --optional side --delay 2s")
  _ = talk("""
    top @-60 @2 @-56.5 @-45 @-35 @-20 @-10
    bottom @-60 @-40 @-56.5004
    side @-60 @2 @-20.00002
    bottom @-30 @2 @-20.00001 @-15

    """)
  wait(2s + 500ms)
  expect talk("bottom @-40 @-30 @-35\n") == ["late"]
}

test "a whole report" {
  with_machine(() => {
    record_a_minute()
    for (name, at) in [("a.jpg", -55), ("b.JPG", -19), ("c.png", -2), ("notes.txt", -20)] {
      add_photo(name, at)
    }

    expect run_command("report run --photos photos") == CommandResult {
      stdout: """
        Began               2027-03-01 08:59:00 UTC
        Judged until        2027-03-01 09:00:02 UTC
        Live time           52 s
        Silent time         10 s, left out of the rates
        Window              1 ms
        Coincidences        2, or 2.31 a minute
        Expected by chance  0.000461

        Counter          Hits  Per second  Set aside  Late  Silent for  Reported until
        top                 4      0.0769          1     0           0  2027-03-01 09:00:02
        bottom              3      0.0577          0     1        10 s  2027-03-01 09:00:02
        side (optional)     1      0.0192          0     0           0  2027-03-01 09:00:02

        Best photographs  Taken            Counters
        b.JPG             1 s after #2     top+bottom+side
        a.jpg             500 ms after #1  top+bottom

        Silent from          For   Missing
        2027-03-01 08:59:20  10 s  bottom

        #  Coincidence at              Counters         Spread  Nearest photograph
        1  2027-03-01 08:59:04.500000  top+bottom       400 µs  a.jpg, 500 ms after
        2  2027-03-01 08:59:40.000000  top+bottom+side   20 µs  b.JPG, 1 s after

        """,
    }
  })
}

test "the list of best photographs keeps to --best and --track-life" {
  with_machine(() => {
    record_a_minute()
    for (name, at) in [("a.jpg", -55), ("b.jpg", -19), ("c.jpg", -16)] { add_photo(name, at) }
    expect run_command("report run --photos photos --track-life 4s --best 2").stdout.contains("""

      Best photographs  Taken         Counters
      b.jpg             1 s after #2  top+bottom+side
      c.jpg             4 s after #2  top+bottom+side


      """)
  })
}

test "a camera's clock can be corrected" {
  with_machine(() => {
    record_a_minute()
    add_photo("a.jpg", -3620)
    expect run_command("report run --photos photos").stdout
      .contains("No photograph was taken within 2 s")
    expect run_command("report run --photos photos --camera-ahead=-1h1s").stdout
      .contains("a.jpg             1 s after #2")
  })
}

test "a run with no live time has no rates" {
  with_machine(() => {
    _ = start_desk()
    expect run_command("report run") == CommandResult {
      stdout: """
        Began               2027-03-01 08:59:00 UTC
        Judged until        2027-03-01 08:59:00 UTC
        Live time           0
        Silent time         0, left out of the rates
        Window              1 ms
        Coincidences        0
        Expected by chance  unknown, with no live time

        Counter  Hits  Per second  Set aside  Late  Silent for  Reported until
        top         0           -          0     0           0  never
        bottom      0           -          0     0           0  never

        """,
    }
  })
}

test "a missing run or folder of photographs is an error" {
  with_machine(() => {
    expect run_command("report run")
      == CommandResult { exit_code: 1, stderr: "desk: there's no run in run\n" }
    _ = start_desk()
    expect run_command("report run --photos none")
      == CommandResult { exit_code: 1, stderr: "desk: \"none\": no such file or folder\n" }
  })
}

// The tests below load recordings into a run that began at the start of 2027.
const new_year = 1_798_761_600

// Sends a line whose times are in seconds after that.
fn load(line: Str, answer: Str = "ok") { expect talk(with_times("{line}\n", new_year)) == [answer] }

// Returns the times of evenly spaced hits, for such a line.
fn every_so_often(count: Int, first_ms: Int, apart_ms: Int) -> Text {
  times = List.filled_by(count, n => first_ms + n * apart_ms)
  times.map(ms => "@{ms / 1000}.{(ms % 1000).zero_pad(3)}").join(" ")
}

// Returns the rest of the first line that starts with `label`.
fn row(printed: Str, label: Str) -> Text? {
  line = try printed.lines().first_where(each => each.starts_with("{label} "))
  line[label.size..].trim()
}

// Returns the number that a row begins with.
fn count_in(printed: Str, label: Str) -> Int? {
  (try (try row(printed, label)).words().first()).trim_suffix(",").to_int()
}

// Returns none if the figure is marked.
fn unmarked_chance(printed: Str) -> F64? { (try row(printed, "Expected by chance")).to_float() }

fn report_on(lines: [Text], counters: Str = "top bottom") -> Text {
  _ = start_desk("{counters} --delay 5m", new_year)
  for line in lines { load(line) }
  run_command("report run").stdout
}

test "times in whole milliseconds are shown, and chance allows for them" {
  with_machine(() => {
    printed = report_on([
      "top @0 @100 {every_so_often(1000, 1, 100)}",
      "bottom @0 @100 {every_so_often(1000, 51, 100)}",
    ])
    expect unmarked_chance(printed) is some(matches) and 28.0 <= matches <= 31.0
    expect printed.contains("""
      Window              1 ms
      Time step           1 ms
      Coincidences        0,
      """)
  })
}

test "chance allows for a time step that's longer than the window" {
  with_machine(() => {
    printed = report_on([
      "top @0 @1000 {every_so_often(1000, 10, 1000)}",
      "bottom @0 @1000 {every_so_often(1000, 510, 1000)}",
    ])
    expect unmarked_chance(printed) is some(matches) and 9.5 <= matches <= 10.5
    expect row(printed, "Time step") == "10 ms"
  })
}

test "one hit with a fine time is enough to leave out the time step" {
  with_machine(() => {
    printed = report_on([
      "top @0 @100 @0.001001 {every_so_often(999, 101, 100)}",
      "bottom @0 @100 {every_so_often(1000, 51, 100)}",
    ])
    expect row(printed, "Time step") is none and row(printed, "Expected by chance") == "19.6"
  })
}

test "the time step takes 20 hits on each required counter, and ignores optional ones" {
  count = each(19, 20)
  with_machine(() => {
    lines: List<Text> = [
      "top @0 @100 {every_so_often(1000, 1, 100)}",
      "bottom @0 @100 {every_so_often(count, 51, 100)}",
      "side @0 @100 @7.123456",
    ]
    step = row(report_on(lines, "top bottom --optional side"), "Time step")
    expect if count == 20 { step == "1 ms" } else { step is none }
  })
}

test "hits that are waiting are counted, until they're judged" {
  with_machine(() => {
    desk = start_desk("top bottom --delay 5m", new_year)
    load("top @1 @11 @2.0001 @5.5001 @7.25")
    load("bottom @1 @11 @2.0003 @5.5002")
    waiting = run_command("report run").stdout
    expect waiting.contains("""
      Judged until        2027-01-01 00:00:00 UTC
      Not yet judged      5 hits, waiting for top, bottom
      Live time           0
      """)
    expect row(waiting, "Coincidences") == "0"

    desk.signal(:term)
    expect desk.wait_for_exit(5s) == 0
    _ = start_desk("top bottom --delay 1s", new_year)
    wait(3s)
    judged = run_command("report run").stdout
    expect row(judged, "Not yet judged") is none and count_in(judged, "Coincidences") == 2
    expect count_in(judged, "top") == 3 and count_in(judged, "bottom") == 2
  })
}

test "a hit at the moment that's waited for is counted once, even if it was sent twice" {
  with_machine(() => {
    _ = start_desk("top bottom --optional side --delay 5m", new_year)
    for answer in ["ok", "repeated"] { load("top @0 @10 @2.0001 @4", answer) }
    load("bottom @0 @10 @2.0003")
    load("side @0 @4")
    printed = run_command("report run").stdout
    expect row(printed, "Not yet judged") == "1 hit, waiting for side"
    expect ["Coincidences", "top", "bottom", "side (optional)"].map(
      label => count_in(printed, label)
    ) == [1, 1, 1, 0]
  })
}

type Tick = Int where 0 <= it <= 12
type Which = Size where it <= 2
type Event = tell(counter: Which, from: Tick, length: Tick, hits: List<Tick>) | give_up_before(Tick)

test "each hit that was taken is in one of Hits, Set aside and Not yet judged" (
  events: List<Event>,
) {
  setup = Setup { required: ["top", "bottom"], optional: ["side"], window: 1, start: 1 }
  var desk = Desk.new(setup), reported = Set<(Int, Int)>(), taken = List<(Int, Int)>()
  for event in events {
    match event {
      :give_up_before(deadline) => desk.judge(deadline)
      :tell(counter, from, length, offsets) => {
        span = Span { from, to: from + length + 1 }
        hits = offsets.map(offset => Instant(from + offset % (length + 1)))
        for at in span.from..span.to {
          is_new = not reported.has((counter, at))
          if is_new and at >= desk.judged_until and hits.has(at) { taken.push((counter, at)) }
          reported.add((counter, at))
        }

        _ = desk.receive(Report { counter, span, hits })
        desk.judge(0)
      }
    }

    printed = text(views.as_judged(desk), none, Zone.new_utc())
    var awaited = List<Text>()
    for number, label in ["top", "bottom", "side (optional)"] {
      cells = (row(printed, label) else panic("each counter has a row")).words()
        .map(word => word.to_int())
      [some(hits), _, some(set_aside), ..] = cells else panic("those are counts")
      expect hits + set_aside == taken.count(hit => hit.0 == number and hit.1 < desk.judged_until)
      if not reported.has((number, desk.judged_until)) { awaited.push(setup.names()[number]) }
    }

    expected: Text? = match taken.count(hit => hit.1 >= desk.judged_until) {
      0 => none
      1 => "1 hit, waiting for {awaited.join(", ")}"
      count => "{count} hits, waiting for {awaited.join(", ")}"
    }

    expect row(printed, "Not yet judged") == expected
  }
}

test "a link to a picture is a photograph, and a broken one is named" {
  with_machine(() => {
    _ = report_on(["top @0 @10 @2.0001", "bottom @0 @10 @2.0003"])
    add_file("photos/b.jpg", Moment.from_seconds(new_year + 9))
    add_file("camera/1.jpg", Moment.from_seconds(new_year + 3) + 100us)
    add_link("photos/a.jpg", "../camera/1.jpg")
    add_link("photos/c.jpg", "../camera/gone.jpg")

    CommandResult { exit_code, stdout, stderr } = run_command("report run --photos photos")
    expect row(stdout, "a.jpg") == "1 s after #1  top+bottom"
    expect stdout.ends_with("  a.jpg, 1 s after\n")
    expect stderr == "desk: left out the link \"photos/c.jpg\": no such file or folder\n"
      and exit_code == 0
  })
}

// What an entry in the folder of photographs is. A link's target is relative to that folder.
table Entry         | target: Str?         | is_file: Bool {
  plain             | none                 | true
  link_inside       | ".original"          | true
  link_outside      | "../camera/raw data" | true
  absolute_link     | "/tmp/original"      | true
  link_to_link      | "../camera/latest"   | true
  broken_link       | "../camera/gone.jpg" | false
  link_to_folder    | "../camera"          | false
  link_to_device    | "/dev/null"          | false
  link_through_file | ".original/a.jpg"    | false
  link_to_loop      | "../camera/loop"     | false
}

table FileName | text: Str | is_photo: Bool {
  lower        | "a.jpg"   | true
  upper        | "B.PNG"   | true
  spaced       | "c d.jpg" | true
  hidden       | ".e.jpg"  | false
  notes        | "f.txt"   | false
}

test "links give the report that copies would, and each one that's left out is named" (
  entries: Map<FileName, Entry>,
) {
  with_machine(() => {
    _ = report_on(["top @0 @10 @2", "bottom @0 @10 @2"])
    after = Moment.from_seconds(new_year + 2)
    for folder in ["photos", "copies"] { add_file("{folder}/.original", after + 100ms) }
    add_file("camera/raw data", after + 200ms)
    add_file("/tmp/original", after + 300ms)
    add_file("camera/last.jpg", after + 400ms)
    add_link("camera/latest", "last.jpg")
    add_link("camera/loop", "loop")

    var left_out = List<Text>()
    for name, entry in entries {
      taken = after + Int(entry) * 100ms
      if entry.target is some(target) {
        add_link("photos/{name.text}", target)
      } else {
        add_file("photos/{name.text}", taken)
      }

      if entry.is_file {
        add_file("copies/{name.text}", taken)
      } else if name.is_photo {
        left_out.push(name.text)
      }
    }

    linked = run_command("report run --photos photos")
    expect linked.stdout == run_command("report run --photos copies").stdout
    expect linked.exit_code == 0 and linked.stderr.count("\n") == left_out.size
    for name in left_out { expect linked.stderr.count(name) == 1 }
  })
}
