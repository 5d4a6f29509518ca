// Helpers for the tests that run the real main on a simulated machine.
//
// In their input, @5 is five seconds after an origin, which each call names. The decimal places are
// added on, so @-5.25 is a quarter of a second after @-5.
import file_details
import net
import streams
import system { FileTime }
import server/scenarios {
  CommandResult, HostProcess, becomes_true, main_host, run_command, start_command, wait, write_file,
}
import ./main

// The simulated clock starts just after this, on 2027-03-01 at 09:00 UTC.
pub const nine = 1_803_891_600

// The start of 2027, which is the origin for recordings that were made earlier.
pub const new_year = 1_798_761_600

pub fn with_machine(scene: fn()) { scenarios.run(main.main, autostart: false, scene) }

// Starts a daemon in the folder "run". By default its run began a minute before nine.
pub fn start_desk(arguments: Str = "top bottom", since: Int = nine - 60) -> HostProcess {
  desk = start_command("serve run {arguments} --since {Moment.from_seconds(since)}")
  expect becomes_true(5s, () => desk.stderr().contains("listening at"))
  desk
}

// Has a desk of top and bottom stop waiting for what its recordings lack, the way README.md says.
pub fn stop_waiting(desk: HostProcess) {
  desk.signal(:term)
  expect desk.wait_for_exit(5s) == 0
  _ = start_desk("top bottom --delay 1s", new_year)
  wait(3s)
}

// Returns what a command prints. It has to succeed, and log nothing.
pub fn output_of(command: Str) -> Text {
  result = run_command(command)
  expect result.exit_code == 0 and result.stderr == ""
  result.stdout
}

// Replaces each @ and the whole seconds after it with that time after `origin`.
pub fn with_times(origin: Int, text: Str) -> Text {
  parts = text.split('@').list()
  var whole = copy parts[0]
  for part in parts[1..] {
    end = part.bytes.find_where(b => not b.is_digit() and b != '-') else part.size
    whole.add("{origin + (part[..end].to_int() else panic("a number follows @"))}{part[end..]}")
  }

  whole
}

// Sends text to the socket, as a reader of one's own would, and returns all the answers.
pub fn talk(origin: Int, text: Str) -> List<Text> {
  main_host().run_function(() => exchange(with_times(origin, text)) catch e { ["failed: {e}"] })
}

fn exchange(text: Str) -> List<Text> {
  connection = net.connect_at("run/socket")
  connection.add(text)
  Net.shutdown(connection)
  var answers = List<Text>(), lines = streams.LineReader.new(1000)
  while connection.next_line(edit lines) { answers.push(lines.line().utf8_lossy()) }
  answers
}

// Sends one line, and checks its answer.
pub fn load(origin: Int, line: Str, answer: Str = "ok") {
  expect talk(origin, "{line}\n") == [answer]
}

// Begins a run at the origin, and loads the lines into it. Returns its daemon.
pub fn load_run(
  origin: Int,
  lines: [Text],
  arguments: Str = "top bottom",
) -> ignorable HostProcess {
  desk = start_desk("{arguments} --delay 5m", origin)
  for line in lines { load(origin, line) }
  desk
}

pub fn run_send(origin: Int, arguments: Str, input: Str) -> CommandResult {
  run_command("send run {arguments}", input: with_times(origin, input))
}

pub fn add_file(path: Str, modified: Moment) {
  write_file(path, "a picture")
  time = FileTime.of(modified)
  expect main_host().run_function(() => {
    file_details.set_times(system.any_path(path), time, time) catch _ { return false }
    true
  })
}

pub fn add_link(path: Str, target: Str) {
  expect main_host().run_function(() => {
    file_details.make_symlink(system.any_path(target), system.any_path(path)) catch _ {
      return false
    }

    true
  })
}

pub fn add_photo(origin: Int, name: Str, after: Duration) {
  add_file("photos/{name}", Moment.from_seconds(origin) + after)
}

// Returns the times of evenly spaced hits, for a line to load.
pub fn spaced_hits(count: Int, first: Duration, apart: Duration = 1s) -> Text {
  hits_at(List.filled_by(count, n => first + n * apart))
}

pub fn hits_at(times: [Duration]) -> Text {
  times.map(at => "@{at.seconds()}.{(at.micros() % 1_000_000).zero_pad(6)}").join(" ")
}

// Twelve rays, which bottom stamps 4.2 ms after top does.
pub fn late_cable() -> List<Text> {
  [
    "top @0 @20 {spaced_hits(12, first: 1.0001s)}",
    "bottom @0 @20 {spaced_hits(12, first: 1.0043s)}",
  ]
}

// Thirty rays in hundredths of a second, which bottom stamps 20 ms after top does.
pub fn coarse_times() -> List<Text> {
  ["top @0 @100 {spaced_hits(30, first: 1.01s)}", "bottom @0 @100 {spaced_hits(30, first: 1.03s)}"]
}

// About a minute in which bottom is silent for 10 s, and its report of that time comes too late.
pub fn record_a_minute() {
  _ = start_desk("top bottom --optional side --delay 2s")
  _ = talk(nine, """
    top @-60 @2 @-56.5 @-45 @-35 @-20 @-10
    bottom @-60 @-40 @-56.5004
    side @-60 @2 @-20.00002
    bottom @-30 @2 @-20.00001 @-15

    """)
  wait(2s + 500ms)
  expect talk(nine, "bottom @-40 @-30 @-35\n") == ["late"]
}

// Ten seconds with one ray, two seconds in.
pub fn one_ray() -> List<Text> { ["top @0 @10 @2", "bottom @0 @10 @2.0002"] }
