import file_details
import random
import system
import server/scenarios { CommandResult, main_host, run_command, write_file }
import ./instants { Instant }
import ./printouts { row }
import ./scenes {
  add_file, add_link, add_photo, load_run, new_year, nine, one_ray, output_of, record_a_minute,
  with_machine,
}

with scenarios

// Choosing among the photographs.

// Each is named after its time, in milliseconds.
fn album_of(times: [Int]) -> Album {
  Album.new(times.map(ms => Photo { name: "{ms}", taken: Moment.from_ms(ms) }))
}

fn coincidence(ms: Int, counters: Size) -> Coincidence {
  at: Instant? = Instant(ms * 1_000_000)
  Coincidence { hits: List.filled(counters, at) }
}

test "the nearest may be before or after, and a tie goes to the later" {
  album = album_of([3000, 1000])
  names = [0, 1999, 2000, 9000].map(ms => copy album.nearest(Moment.from_ms(ms))?.name)
  expect names == ["1000", "1000", "3000", "3000"]
  expect album_of([]).nearest(Moment.epoch()) is none
}

test "the best have the most counters, and then the youngest track" {
  found = [coincidence(1000, 2), coincidence(5000, 3), coincidence(6000, 2)]
  picks = album_of([999, 1000, 1500, 3000, 3001, 6100, 7500]).best(found, 2s)
  expect picks.map(pick => "{pick.photo.name} {pick.index} {pick.age.ms()}")
    == ["6100 1 1100", "1000 0 0", "1500 0 500", "7500 2 1500", "3000 0 2000"]
}

type Tenth = Int where 0 <= it <= 30
type Counters = Size where 2 <= it <= 4

test "the best are those that a look at every pair finds" (
  taken: List<Tenth>,
  rays: Map<Tenth, Counters>,
  life: Tenth,
) {
  times = rays.keys().sorted()
  found = times.map(at => coincidence(100 * at, rays[at]))

  // Each has its counters, negated, its age, and when it was taken, so the best sorts first.
  var expected = List<(Int, Int, Int)>()
  for at in taken {
    shown = times.filter(ray => ray <= at <= ray + life)
    if shown.map(ray => (-rays[ray], at - ray, Int(at))).min() is some(best) { expected.push(best) }
  }

  picks = album_of(taken.map(at => 100 * at)).best(found, life * 100ms)
  expect picks.map(pick => (-pick.counter_count, pick.age.ms() / 100, pick.photo.taken.ms() / 100))
    == expected.sorted()
  expect picks.all(pick => 100 * times[pick.index] == (pick.photo.taken - pick.age).ms())
}

test "the list of best photographs keeps to --best and --track-life" {
  with_machine(() => {
    record_a_minute()
    for (name, at) in [("a.jpg", -55s), ("b.jpg", -19s), ("c.jpg", -16s)] {
      add_photo(nine, name, at)
    }

    expect output_of("report run --photos photos --track-life 4s --best 2").contains("""

      Best photographs  Taken         Counters
      b.jpg             1 s after #2  top+bottom+side
      c.jpg             4 s after #2  top+bottom+side


      """)
  })
}

test "a camera's clock can be corrected" {
  with_machine(() => {
    record_a_minute()
    add_photo(nine, "a.jpg", -3620s)
    expect output_of("report run --photos photos").contains("No photograph was taken within 2 s")
    expect output_of("report run --photos photos --camera-ahead=-1h1s")
      .contains("a.jpg             1 s after #2")
  })
}

// Reading their folder.

expect is_picture("IMG_1.JPG") and is_picture("a.b.png")
expect not is_picture("notes.txt") and not is_picture("jpg") and is_hidden("._IMG_1.JPG")

fn not_a_picture(name: Str) -> Text { "desk: left out photos/{name}: it isn't a picture\n" }

test "a folder with only a hidden file has no photographs" {
  with_machine(() => {
    load_run(new_year, one_ray())
    write_file("photos/.DS_Store", "")
    printed = output_of("report run --photos photos")
    expect printed
      == output_of("report run").replace("\n#  ", "\nThat folder has no photographs.\n\n#  ")
    expect printed.ends_with("""

      That folder has no photographs.

      #  Coincidence at              Counters    Spread
      1  2027-01-01 00:00:02.000000  top+bottom  200 µs

      """)
  })
}

test ".heif and .pef are pictures, and whatever else is in the folder is named" {
  with_machine(() => {
    load_run(new_year, ["top @0 @100 @10.5", "bottom @0 @100 @10.5"])
    for (name, ms) in [
      ("100CANON/a.jpg", 10_550),
      ("b.heif", 10_600),
      ("c.PEF", 10_700),
      ("far.jpg", 65_000),
      ("notes.txt", 0),
      (".DS_Store", 0),
    ] {
      add_photo(new_year, name, ms * 1ms)
    }

    CommandResult { exit_code, stdout, stderr } = run_command("report run --photos photos")
    expect stdout.ends_with("  b.heif, 100 ms after\n") and stdout.contains("""
      b.heif            100 ms after #1  top+bottom
      c.PEF             200 ms after #1  top+bottom


      """)
    subfolder = "desk: left out photos/100CANON: subfolders aren't searched\n"
    expect stderr == subfolder + not_a_picture("notes.txt") and exit_code == 0

    for n in 10..22 { write_file("photos/0{n}.txt", "") }
    files = List.filled_by(9, n => not_a_picture("0{10 + n}.txt")).join("")
    expect run_command("report run --photos photos")
      == CommandResult { stdout, stderr: "{subfolder}{files}desk: left out 4 more\n" }
  })
}

test "a link to a picture is a photograph, and a broken one is named" {
  with_machine(() => {
    load_run(new_year, ["top @0 @10 @2.0001", "bottom @0 @10 @2.0003"])
    add_photo(new_year, "b.jpg", 9s)
    add_file("camera/1.jpg", Moment.from_seconds(new_year + 3) + 100us)
    add_link("photos/a.jpg", "../camera/1.jpg")
    add_link("photos/c.jpg", "../camera/gone.jpg")

    CommandResult { exit_code, stdout, stderr } = run_command("report run --photos photos")
    expect row(stdout, "a.jpg") == "1 s after #1  top+bottom"
    expect stdout.ends_with("  a.jpg, 1 s after\n")
    expect stderr == "desk: left out the link \"photos/c.jpg\": no such file or folder\n"
      and exit_code == 0
  })
}

// What an entry in the folder is. A link's target is relative to that folder. If it's a regular
// file, or leads to one, `age` is how long after the ray that file was modified.
table Entry         | target: Str?         | age: Duration? {
  file              | none                 | 0s
  folder            | none                 | none
  pipe              | none                 | none
  link_inside       | ".original"          | 100ms
  link_outside      | "../camera/raw data" | 200ms
  absolute_link     | "/tmp/original"      | 300ms
  link_to_link      | "../camera/latest"   | 400ms
  broken_link       | "../camera/gone.jpg" | none
  link_to_folder    | "../camera"          | none
  link_to_device    | "/dev/null"          | none
  link_through_file | ".original/a.jpg"    | none
  link_to_loop      | "../camera/loop"     | none
}

table FileName | text: Str | is_picture: Bool {
  lower        | "a.jpg"   | true
  upper        | "B.PNG"   | true
  spaced       | "c d.jpg" | true
  hidden       | ".e.jpg"  | true
  heif         | "f.HEIF"  | true
  raw          | "g.pef"   | true
  notes        | "h.txt"   | false
  backup       | "i.jpg~"  | false
  bare         | "README"  | false
}

const ray_time = Moment.from_seconds(new_year + 2)

// Loads a run with that one ray, and makes the files that links lead to.
fn prepare_for_entries() {
  load_run(new_year, ["top @0 @10 @2", "bottom @0 @10 @2"])
  add_file("photos/.original", ray_time + 100ms)
  add_file("camera/raw data", ray_time + 200ms)
  add_file("/tmp/original", ray_time + 300ms)
  add_file("camera/last.jpg", ray_time + 400ms)
  add_link("camera/latest", "last.jpg")
  add_link("camera/loop", "loop")
}

fn add_entry(name: Str, entry: Entry) {
  path = "photos/{name}"
  match entry {
    :file => add_file(path, ray_time)
    :folder => add_file("{path}/inside.jpg", ray_time)
    :pipe => expect main_host().run_function(() => {
      file_details.make_pipe(system.any_path(path), 0o600) catch _ { return false }
      true
    })
    else => add_link(path, entry.target else panic("the rest are links"))
  }
}

test "links give the report that copies would, and each one that's left out is named" (
  entries: Map<FileName, Entry>,
) {
  with_machine(() => {
    prepare_for_entries()
    add_file("copies/.original", ray_time + 100ms)

    var left_out = List<Text>()
    for name, entry in entries {
      add_entry(name.text, entry)
      if entry.age is some(age) { add_file("copies/{name.text}", ray_time + age) }
      is_used = name.is_picture and entry.age is not none
      if name is not :hidden and not is_used { left_out.push(name.text) }
    }

    linked = run_command("report run --photos photos")
    expect linked.stdout == run_command("report run --photos copies").stdout
    expect linked.exit_code == 0 and linked.stderr.count("\n") == left_out.size
    for name in left_out { expect linked.stderr.count(name) == 1 }
  })
}

test "everything in the folder is a photograph, named, counted or hidden" (seed: u64) {
  var rng = random.new(seed)
  with_machine(() => {
    prepare_for_entries()

    var used = List<Text>(), folders = List<Text>(), others = List<Text>(), links = List<Text>()
    for n in 0..rng.below(60) {
      (is_hidden, ending) = (rng.chance(0.2), FileName.all[rng.below(FileName.all.size)])
      name = "{if is_hidden { "." } else { "" }}{rng.below(100)}-{n}{ending.text}"
      entry = Entry.all[rng.below(Entry.all.size)]
      add_entry(name, entry)
      if is_hidden { continue }
      if entry is :folder {
        folders.push(name)
      } else if ending.is_picture and entry.age is not none {
        used.push(name)
      } else if ending.is_picture and entry.target is not none {
        links.push(name)
      } else {
        others.push(name)
      }
    }

    CommandResult { exit_code, stdout, stderr } =
      run_command("report run --photos photos --best 60")
    expect exit_code == 0 and stdout.count("after #1") == used.size
    for name in used { expect row(stdout, name) is not none }

    left_out = folders.sorted() + others.sorted()
    var expected = left_out.first_items(10).map(name => "desk: left out photos/{name}")
    expected.append(links.sorted().map(name => "desk: left out the link photos/{name}"))
    if left_out.size > 10 { expected.push("desk: left out {left_out.size - 10} more") }

    // The log only puts quotes around a name that needs them.
    expect stderr.replace("\"", "")
        .lines()
        .map(line => line.split_text(": ").list()[..2].join(": "))
      == expected
  })
}
