import net
import server/scenarios { CommandResult, main_host, run_command, start_command, wait }
import ./instants
import ./journal
import ./printouts { counts_for, row }
import ./scenes { new_year, nine, output_of, run_send, start_desk, with_machine, with_times }

with scenarios

const first_listed = "#1  2027-03-01 08:59:05.000000  top+bottom  spread 200 µs\n"

test "two readers' lines make a coincidence" {
  with_machine(() => {
    desk = start_desk()
    expect run_send(nine, "top", "alive @-60\n@-55\n@-53\nalive @-50\n") == CommandResult {}
    expect run_send(nine, "bottom", "alive @-60\n@-55.0002\nalive @-50\n") == CommandResult {}
    expect desk.stdout() == first_listed
  })
}

test "a reader waits for the desk to start, and to come back" {
  with_machine(() => {
    top = start_command("send run top")
    top.type_text(with_times(nine, "alive @-60\nalive @-58\n"))
    wait(3s)
    first = start_desk()
    wait(1s)

    // The desk is away for longer than the allowed delay, which isn't the reader's fault.
    first.signal(:kill)
    top.type_text(with_times(nine, "@-55\nalive @-50\n"))
    top.close_input()
    wait(40s)
    second = start_desk()
    expect top.wait_for_exit(5s) == 0
    expect run_send(nine, "bottom", "alive @-60\n@-55.0002\nalive @-50\n") == CommandResult {}
    expect second.stdout() == first_listed
  })
}

test "skipped lines and unused reports are logged, and the exit code says so" {
  with_machine(() => {
    _ = start_desk()
    expect run_send(nine, "top", "@-50\nnoise\n@-48\n@-49\n@500\n@-47\n@-46") == CommandResult {
      exit_code: 1,
      stderr: """
        top: skipped line 2: expected TIME or `alive TIME`, and the end of the line
        top: skipped line 4: the hit is earlier than the line before
        {gap_logged("top", 5, "9 min 8 s")}top: a report was refused: TO is further ahead of the desk's clock than the allowed delay
        top: reports are being used again
        top: skipped line 7: expected TIME or `alive TIME`, and the end of the line

        """,
    }

    expect run_send(nine, "top", "@-50\n").stderr.contains("reported before")
    expect run_send(nine, "top", "@-70\n").stderr.contains("before the run began")
    wait(12s)
    expect run_send(nine, "top", "@-30\n").stderr.contains("after their time was judged")
  })
}

test "a wrong name or a missing desk ends the reader" {
  with_machine(() => {
    missing = run_send(nine, "top --retry-for 5s", "@0\n")
    expect missing.exit_code == 1 and missing.stderr.contains("gave up on reaching the desk")

    _ = start_desk()
    expect run_send(nine, "tpo", "@0\n")
      == CommandResult { exit_code: 1, stderr: "desk: the desk has no counter of that name\n" }
  })
}

test "a recording that begins before the run isn't cut short without a word" {
  with_machine(() => {
    _ = start_desk()
    expect run_send(nine, "top", "alive @-70\n@-65\n@-55\nalive @-50\n") == CommandResult {
      exit_code: 1,
      stderr: "top: reports are from before the run began (see serve's --since)\n",
    }
  })
}

test "a reader that had to wait for the desk still learns that its time was reported before" {
  with_machine(() => {
    first = start_desk()
    expect run_send(nine, "top", "alive @-60\nalive @-50\n") == CommandResult {}
    first.signal(:term)
    expect first.wait_for_exit(1s) == 0

    top = start_command("send run top")
    top.type_text(with_times(nine, "alive @-60\n@-55\nalive @-50\n"))
    top.close_input()
    wait(1s)
    _ = start_desk()
    expect top.wait_for_exit(5s) == 1 and top.stderr().contains("reported before")
  })
}

// The run begins at -60.
type Second = Int where -63 <= it <= -54

data Recording { from: Second, hit: Second, to: Second } where from <= hit < to

fn Recording.lines(self) -> Text { "alive @{@from}\n@{@hit}\nalive @{@to}\n" }

type DeskState = running | stopped | restarted

test "wherever the desk was, a reader exits with 0 just when its recording was used" (
  earlier: Recording,
  recording: Recording,
) {
  state = each(DeskState.all)
  is_repeat = max(max(earlier.from, recording.from), -60) < min(earlier.to, recording.to)
  is_used = recording.hit >= -60 and not is_repeat

  with_machine(() => {
    desk = start_desk("top bottom --delay 1h")
    _ = run_send(nine, "top", earlier.lines())

    // The reader has been in touch with this desk before it gets to the recording.
    top = start_command("send run top")
    top.type_text(with_times(nine, "alive @-30\nalive @-29\n"))
    wait(200ms)

    if state is not :running { desk.signal(:kill) }
    if state is :restarted { _ = start_desk("top bottom --delay 1h") }
    top.type_text(with_times(nine, recording.lines()))
    top.close_input()
    wait(200ms)
    if state is :stopped { _ = start_desk("top bottom --delay 1h") }

    expect top.wait_for_exit(5s) == if is_used { 0 } else { 1 }
  })
}

// Stands in for a desk that saves a report and stops before it can answer, and then comes back.
fn lose_first_answer() {
  io.make_folders("run")
  listener = net.listen_at("run/socket")
  for answer in ["", "repeated\n"] {
    :ok(connection) = listener.next_client() else panic("the reader connects")
    var lines = LineReader.new(1000)
    expect connection.next_line(edit lines)
    connection.add(answer)
  }
}

test "a report whose answer was lost isn't taken for another reader's" {
  with_machine(() => {
    top = start_command("send run top")
    top.type_text(with_times(nine, "alive @-60\n@-55\n"))
    top.close_input()
    main_host().run_function(() => lose_first_answer() catch e { panic("{e}") })
    expect top.wait_for_exit(5s) == 0
  })
}

fn gap_logged(name: Str, line: Int, length: Str) -> Text {
  "{name}: line {line} is {length} later than the one before, so that time counts as silent. "
    + "A counter that was listening needs `alive` lines or a larger --max-gap\n"
}

const slow_hits = "@1\n@5\n@30\n@40\n@60\n"

test "each long gap is logged, and without any alive line the exit code says so too" {
  with_machine(() => {
    _ = start_desk("top bottom --delay 5s", new_year)
    expect run_send(new_year, "top", slow_hits) == CommandResult {
      exit_code: 1,
      stderr: gap_logged("top", 3, "25 s") + gap_logged("top", 5, "20 s"),
    }

    expect run_send(new_year, "bottom", "alive @0\n{slow_hits}")
      == CommandResult { stderr: gap_logged("bottom", 4, "25 s") + gap_logged("bottom", 6, "20 s") }

    wait(7s)
    printed = run_command("report run").stdout
    expect printed.contains("\nLive time           14 s\n")
      and printed.contains("\nCoincidences        5, ")
  })
}

test "a larger --max-gap leaves nothing to log" {
  with_machine(() => {
    _ = start_desk("top bottom --delay 5m", new_year)
    expect run_send(new_year, "top --max-gap 30s", slow_hits) == CommandResult {}
  })
}

test "a gap that's 1 ns too long after a hit is logged, and yet stays live" {
  with_machine(() => {
    _ = start_desk("top bottom --delay 5m", new_year)
    for name in ["top", "bottom"] {
      expect run_send(new_year, name, "@0\n@10.000000001\n")
        == CommandResult { exit_code: 1, stderr: gap_logged(name, 2, "10 s") }
    }

    printed = output_of("report run")
    expect row(printed, "Live time") == "10 s"
    expect row(printed, "Silent time") == "0, left out of the rates"
    for name in ["top", "bottom"] { expect counts_for(printed, name) == [2, 0, 0] }
  })
}

// How much later each line is than the one before, around a --max-gap of 3 s.
type Later = Int where 0 <= it <= 6

test "no time between two lines goes silent without a word" (steps: List<(Later, Bool)>) {
  var input = "", logged = "", at = 0, is_heard = List<Bool>()
  for index, (later, is_hit) in steps {
    if index > 0 {
      at += later
      is_heard.grow_to(at, later <= 3)
      if later > 3 { logged.add(gap_logged("top", index + 1, "{later} s")) }
    }

    input.add(if is_hit { "@{at}\n" } else { "alive @{at}\n" })
  }

  with_machine(() => {
    _ = start_desk("top bottom --delay 5m", new_year)
    is_misleading = is_heard.has(false) and not input.contains("alive")
    expect run_send(new_year, "top --max-gap 3s", input)
      == CommandResult { exit_code: Int(is_misleading), stderr: logged }

    desk = main_host().run_function(() => journal.read_run("run") catch e { panic("{e}") })
    for whole, expected in is_heard {
      middle = (new_year + whole) * instants.second + instants.second / 2
      expect desk.counters[0].heard.has(middle) == expected
    }
  })
}
