// The daemon and its readers together.
import tasks
import server/scenarios { power_loss, run_command, wait }
import ./scenes { nine, run_send, start_desk, talk, with_machine }

with scenarios

const setup = "top bottom --optional side --delay 1h"

// A gap splits each counter's time into two reports.
table Reader | lines: Str {
  top        | "alive @-60\n@-58\n@-56\n@-56.0005\nalive @-55\nalive @-30\n@-25\nalive @-20\n"
  bottom     | "alive @-60\n@-58.0001\n@-56.0004\nalive @-55\nalive @-30\n@-25\nalive @-20\n"
  side       | "alive @-60\n@-58.0002\n@-57\nalive @-55\nalive @-30\nalive @-20\n"
}

fn run_reader(reader: Reader) -> Int {
  run_send(nine, "{reader.name} --retry-for 2s", reader.lines).exit_code
}

// These two come before the gap, which is waited for.
const listed = """
  #1  2027-03-01 08:59:02.000000  top+bottom+side  spread 200 µs
  #2  2027-03-01 08:59:04.000000  top+bottom  spread 400 µs

  """

test "readers that send at once give the same coincidences in any order" {
  with_machine(() => {
    desk = start_desk(setup)
    exit_codes = simulate(only: [], () => tasks.map(Reader.all, reader => run_reader(reader)))
    wait(1s)
    expect exit_codes == [0, 0, 0] and desk.stdout() == listed
  })
}

test "whatever fails, no answered report is lost, and no hit is counted twice" {
  with_machine(() => {
    first = start_desk(setup)
    exit_codes = simulate(() => tasks.map(Reader.all, reader => run_reader(reader)))
    power_loss()

    second = start_desk(setup)
    for index, reader in Reader.all {
      if exit_codes[index] == 0 {
        expect talk(nine, "{reader.name} @-56 @-55\n{reader.name} @-21 @-20\n")
          == ["repeated", "repeated"]
      }

      _ = run_reader(reader)
    }

    expect listed.starts_with(first.stdout())
    expect first.stdout().size + second.stdout().size <= listed.size
    printed = run_command("report run").stdout
    expect printed.contains("\ntop                 3 ") and printed.ends_with("""
      1  2027-03-01 08:59:02.000000  top+bottom+side  200 µs
      2  2027-03-01 08:59:04.000000  top+bottom       400 µs

      """)
  })
}

test "--window and --max-gap are the ones that are applied" {
  with_machine(() => {
    desk = start_desk("top bottom --window 20ms")
    for (name, lines) in [
      ("top", "alive @-60\n@-58\n@-56\nalive @-55\n@-50\nalive @-49\n"),
      ("bottom", "alive @-60\n@-58.02\n@-56.020000001\nalive @-53\nalive @-52\nalive @-49\n"),
    ] {
      expect run_send(nine, "{name} --max-gap 3s", lines).exit_code == 0
    }

    wait(12s)
    expect desk.stdout() == "#1  2027-03-01 08:59:02.000000  top+bottom  spread 20 ms\n"
    expect run_command("report run").stdout.contains("2027-03-01 08:59:05  5 s ")
  })
}
