// The command line. A run is a folder with a journal and a socket.
import cli
import error
import io
import sockets
import system
import time { NanoDuration }
import zone
import ./corrections
import ./daemon
import ./fake
import ./instants
import ./journal { Journal }
import ./photos
import ./printer
import ./recording { Recording }
import ./report { Gallery }
import ./sender
import ./setups { Name, Setup }
import ./stretches { Stretch }
import ./time_steps
import ./timing_report
import ./views { View }

// Finds the moments when several particle counters fired at once.
type Command =
  | serve(run: cli.File, counters: Required, Serve)  // collect reports, and judge them
  | send(run: cli.File, counter: Name, Send)  // send a counter's hits from standard input
  | report(run: cli.File, Judging, ReportOptions)  // list coincidences, rates and photographs
  | timing(run: cli.File, Judging)  // find how far each counter is ahead of the first
  | fake(counter: Name, Fake)  // print made-up hits, to pipe into send

Command is cli.Cli

type Required = List<Name> where it.size >= 2, "needs at least two required counters"

data Serve {
  optional: List<Name>,  // a counter that may join a coincidence, but isn't needed for one
  window: Window = NanoDuration { ns: 1_000_000 },  // how far apart a coincidence's hits may be
  delay: Wait = 10s,  // how long to wait for a counter's report
  since: Moment?,  // begin the run at this time, in place of now
}

Serve is cli.Cli {
  optional as "--optional COUNTER"
  window as "--window DURATION"
  delay as "--delay DURATION"
  since as "--since TIME"
}

data Send {
  max_gap: Wait = 10s,   // count the time between two lines as silent if it's longer than this
  retry_for: Wait = 5m,  // how long to keep trying if the desk isn't there
}

Send is cli.Cli {
  max_gap as "--max-gap DURATION"
  retry_for as "--retry-for DURATION"
}

data Judging {
  window: Window?,           // judge the run again with this window
  ahead: List<cli.AnyText>,  // take this much off all of that counter's times
}

Judging is cli.Cli {
  window as "--window DURATION"
  ahead as "--ahead NAME=DURATION"
}

data ReportOptions {
  stretch: WholeSeconds?,  // add a table of the rate in each stretch of this length
  photos: cli.File?,       // the folder that has the photographs
  // how far the photographs' times are ahead of the counters'
  camera_ahead: NanoDuration = NanoDuration { ns: 0 },
  track_life: Wait = 2s,  // how long a track can be seen in the chamber
  best: Size = 10,        // how many of the best photographs to list
}

ReportOptions is cli.Cli {
  stretch as "--every DURATION"
  photos as "--photos FOLDER"
  camera_ahead as "--camera-ahead DURATION"
  track_life as "--track-life DURATION"
}

data Fake {
  rays: fake.PerSecond = 0.5,    // cosmic rays each second, which fake counters share
  noise: fake.PerSecond = 10.0,  // other hits each second
  seed: Int = 1,                 // which sky the rays come from
  lag: Duration = 0s,            // print each hit this long after it happens
  stall: Stall = 0s,             // print nothing for this much of each minute
  length: Wait?,                 // stop after this long
}

Fake is cli.Cli {
  rays as "--rays RATE"
  noise as "--noise RATE"
  lag as "--lag DURATION"
  stall as "--stall DURATION"
  length as "--for DURATION"
}

type Stall = Duration where it <= 59s, "can be at most 59s"
type Window = NanoDuration where it.ns > 0, "has to be above zero"
type Wait = Duration where it > 0s, "has to be above zero"

type WholeSeconds = Duration
  where it >= 1s and it.round_down(1s) == it, "has to be a whole number of seconds, and at least 1s"

// The daemon keeps to the delay that the command line asked for.
claim before daemon.serve(_, _, delay, _, _) {
  any cli.read<Command>(_, _, _, _, _) returned command {
    command is :serve(_, _, options) and delay == options.delay
  }
}

// Nothing but its loop adds a round to a run.
claim never uses Journal.commit except [daemon.serve]

fn serve(folder: Path, required: Required, options: Serve) {
  // A write to standard output can wait for ever, so only the printer's own task makes one.
  claim never uses Stdout except [printer.print_all]

  start = instants.from_moment(options.since else Clock.now())
    else fail cli.invalid("desk", "a run has to begin between 1970 and 2255")
  wanted = Setup { required, optional: options.optional, window: options.window.ns, start }
  if Set.of(wanted.names()).size < wanted.names().size {
    fail cli.invalid("desk", "a counter is named twice")
  }

  local = zone.local(system.time_zone())
  var run = Journal.open(folder, wanted) catch error.Error { cause: :busy, .. } {
    fail error.other("another desk is serving {folder}")
  }

  saved = run.desk.setup
  if saved != Setup { ..wanted, start: if options.since is none { saved.start } else { start } } {
    arguments = system.unquoted_line(arguments_for(saved))
    fail error.other("that run has another setup. Use a new folder, or: {arguments}")
  }

  _ = sockets.until_signal([:int, :term, :hup], 10s, () => {
    printer.with_printer(print => daemon.serve(folder, edit run, options.delay, local, print))
  })
}

fn arguments_for(setup: Setup) -> Text {
  var text = setup.required.join(" ")
  for name in setup.optional { text.add(" --optional {name}") }
  "{text} --window {NanoDuration { ns: setup.window }} --since {instants.to_moment(setup.start)}"
}

fn read_from<T>(folder: Path, read: fn() -> T fails error.Error) -> T {
  read() catch error.Error { cause: :missing, .. } {
    fail error.other("there's no run in {folder}")
  }
}

fn judge_again(folder: Path, judging: Judging) -> (Recording, View) {
  // Neither command is given a view with a correction that's off the time step.
  claim if succeeds
      and time_steps.shown_with_window(result.0.desk, result.1.desk.setup.window) is some(step) {
    every number in 0..result.0.desk.setup.required.size {
      result.1.accounts[number].ahead % step == 0
    }
  }

  given = judging.ahead.map(each => corrections.parse(each.text()))
  recording = read_from(folder, () => journal.read_recording(folder))
  window = judging.window?.ns else recording.desk.setup.window
  ahead = corrections.for_counters(given, recording.desk.setup)
  view = views.judged_again(recording, window, ahead)
  corrections.check_step(recording, view.desk, ahead)
  (recording, view)
}

fn print_report(folder: Path, judging: Judging, options: ReportOptions) {
  // The plain report has no need to keep the hits, or to judge them twice.
  view = if judging.window is none and judging.ahead.is_empty() {
    views.as_judged(read_from(folder, () => journal.read_run(folder)))
  } else {
    judge_again(folder, judging).1
  }

  // This comes before the photographs, so that a refusal is all that's printed.
  var cuts = List<Stretch>()
  if options.stretch is some(length) { cuts = stretches.cut(view, i128(length.micros()) * 1000) }

  var gallery: Gallery? = none
  if options.photos is some(named) {
    album = photos.read_album(named.path(), options.camera_ahead.duration())
    gallery = Gallery { album, track_life: options.track_life, best_count: options.best }
  }

  text = report.text(view, gallery, zone.local(system.time_zone()), cuts)
  io.with_stdout(add => add(text))
}

fn print_timing(folder: Path, judging: Judging) {
  (recording, view) = judge_again(folder, judging)
  text = timing_report.text(recording, view)
  io.with_stdout(add => add(text))
}

fn dispatch() -> u8 {
  match cli.read<Command>("desk") {
    :serve(run, counters, options) => serve(run.path(), counters, options)
    :report(run, judging, options) => print_report(run.path(), judging, options)
    :timing(run, judging) => print_timing(run.path(), judging)
    :fake(name, Fake { rays, noise, seed, lag, stall, length }) => {
      fake.run(fake.Counter { name, seed, rays, noise }, lag, stall, length)
    }
    :send(run, counter, options) => {
      if not sender.send(run.path(), counter, options.max_gap, options.retry_for) { return 1 }
    }
  }

  0
}

fn main() -> u8 {
  dispatch() catch failure {
    match failure {
      cli.Error(e) => cli.report(e)
      corrections.Refusal(e) => io.report(2, "desk: {system.unquoted_line(e.reason())}")
      stretches.TooMany(_) => {
        io.report(2, "desk: the table would have more than 10,000 rows. Give --every a longer time")
      }
      error.Error(e) => io.report(1, "desk: {e.detail()}")
      zone.UnknownZone(e) => io.report(1, "desk: {system.unquoted_line(e.text())}")
      io.Error(e) => io.report(1, "desk: {e}")
    }
  }
}
