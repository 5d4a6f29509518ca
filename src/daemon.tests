import system
import unix
import server/scenarios {
  CommandResult, becomes_true, kill, main_host, power_loss, run_command, start_command, wait,
}
import ./scenes { load_run, new_year, nine, one_ray, output_of, start_desk, talk, with_machine }

with scenarios

test "each line gets its answer, in order" {
  with_machine(() => {
    _ = start_desk("top bottom --optional side")
    expect talk(nine, "top @-60 @0 @-5\nleft @0 @1\ntop @-1 @1\ntop @0 @60\nside @-70 @-60\r\n")
      == [
        "ok",
        "error: this run has no counter of that name",
        "repeated",
        "error: TO is further ahead of the desk's clock than the allowed delay",
        "early",
      ]
  })
}

test "a report is late once the delay has run out, and not before" {
  with_machine(() => {
    _ = start_desk("top bottom --delay 5s")
    wait(4s)
    expect talk(nine, "top @-60 @0\n") == ["ok"]
    wait(3s)
    expect talk(nine, "bottom @-60 @0\nbottom @3 @4\n") == ["late", "ok"]
  })
}

test "a line that was cut off isn't used" {
  with_machine(() => {
    _ = start_desk()
    expect talk(nine, "top @-60 @0 @-5") == ["error: the last line has no ending"]
    expect talk(nine, "top @-60 @0 @-5 @-4\n") == ["ok"]
  })
}

test "a line that's too long is refused, and the next is read" {
  with_machine(() => {
    _ = start_desk()
    expect talk(nine, "x".repeat(1 << 20) + "\ntop @-60 @0\n")
      == ["error: the line is longer than 1 MiB", "ok"]
  })
}

test "an answered report outlasts a kill or a power cut" {
  with_machine(() => {
    _ = start_desk()
    expect talk(nine, "top @-60 @0\n") == ["ok"]
    if each(true, false) { kill() } else { power_loss() }
    _ = start_desk()
    expect talk(nine, "top @-60 @0\n") == ["repeated"]
  })
}

test "a run has one daemon, and keeps its setup" {
  with_machine(() => {
    desk = start_desk("top bottom --optional side")
    expect run_command("serve run top bottom --optional side")
      == CommandResult { exit_code: 1, stderr: "desk: another desk is serving run\n" }

    desk.signal(:term)
    expect desk.wait_for_exit(1s) == 0
    expect run_command("serve run top bottom") == CommandResult {
      exit_code: 1,
      stderr: "desk: that run has another setup. Use a new folder, or: "
        + "top bottom --optional side --window 1ms --since 2027-03-01T08:59:00.000Z\n",
    }
  })
}

fn exists(path: Str) -> Bool {
  main_host().run_function(() => io.exists(system.any_path(path)) catch e { panic("{e}") })
}

test "a run is served again without --since, and any of three signals stops it cleanly" {
  with_machine(() => {
    first = load_run(new_year, one_ray())
    printed = output_of("report run")
    first.signal(:term)
    expect first.wait_for_exit(1s) == 0 and not exists("run/socket")

    for signal in [unix.SignalKind.int, :hup] {
      desk = start_command("serve run top bottom --delay 5m")
      expect becomes_true(5s, () => exists("run/socket"))
      desk.signal(signal)
      expect desk.wait_for_exit(1s) == 0 and not exists("run/socket")
      expect output_of("report run") == printed
    }
  })
}

test "a run keeps its start, and can't begin before 1970" {
  with_machine(() => {
    desk = load_run(new_year, one_ray())
    printed = output_of("report run")
    desk.signal(:term)
    expect desk.wait_for_exit(1s) == 0
    expect run_command("serve run top bottom --since 2027-01-01T00:00:01Z") == CommandResult {
      exit_code: 1,
      stderr: "desk: that run has another setup. Use a new folder, or: "
        + "top bottom --window 1ms --since 2027-01-01T00:00:00.000Z\n",
    }

    expect output_of("report run") == printed
    expect run_command("serve new top bottom --since 1969-12-31T23:59:59Z") == CommandResult {
      exit_code: 2,
      stderr: "desk: a run has to begin between 1970 and 2255 (see --help)\n",
    }

    expect exists("run") and not exists("new")
  })
}

test "a setup that makes no sense is refused" {
  arguments = each("a", "a a", "a b --optional a", "a b/c", "a b --window 0s", "a b --delay 0s")
  with_machine(() => { expect run_command("serve run {arguments}").exit_code == 2 })
}

test "a coincidence is listed when the slowest counter has reported past it" {
  with_machine(() => {
    desk = start_desk("top bottom --optional side")
    _ = talk(nine, "bottom @-60 @0 @-5.0003\ntop @-60 @0 @-5 @-3\nside @-60 @-5\n")
    wait(5s)
    expect desk.stdout() == ""
    _ = talk(nine, "side @-5 @0 @-5.001\n")
    expect desk.stdout() == "#1  2027-03-01 08:59:55.000000  top+bottom+side  spread 1 ms\n"
  })
}

test "a stalled counter holds up the rest only for the delay" {
  with_machine(() => {
    desk = start_desk("top bottom --optional side --delay 5s")
    _ = talk(nine, "top @-60 @4 @-5\nbottom @-60 @4 @-5\n")
    wait(7s)
    expect desk.stdout() == "#1  2027-03-01 08:59:55.000000  top+bottom  spread 0\n"
    expect desk.stderr().ends_with("run/socket\n\"side\" is silent\n")
    _ = talk(nine, "side @0 @4\n")
    expect desk.stderr().ends_with("\"side\" is silent\n\"side\" is reporting\n")
  })
}

test "it carries on when its output has been closed" {
  with_machine(() => {
    desk = start_desk()
    desk.close_output()
    _ = talk(nine, "top @-60 @-5 @-7\nbottom @-60 @-5 @-7\n")
    expect talk(nine, "top @-5 @0 @-3\nbottom @-5 @0 @-3\n") == ["ok", "ok"]
    expect desk.stderr().count("no more will be printed") == 1
    expect run_command("report run").stdout.contains("Coincidences        2,")
  })
}

test "a desk whose folder was replaced leaves the new desk's socket alone" {
  is_moved = each(true, false)
  with_machine(() => {
    first = start_desk("top bottom --delay 1h")
    main_host().run_function(() => {
      (if is_moved { io.rename("run", "earlier") } else { io.remove_tree("run") }) catch e {
        panic("{e}")
      }
    })

    _ = start_desk("top bottom --delay 1h")
    first.signal(:term)
    expect first.wait_for_exit(1s) == 0
    expect talk(nine, "top @-60 @0\n") == ["ok"]
  })
}
