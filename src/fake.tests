import server/scenarios { main_host, start_command, wait }
import ./journal
import ./scenes { nine, start_desk, with_machine }
import ./spans { Span }
import ./stream

fn hits_of(name: Str, rays: PerSecond, noise: PerSecond) -> List<Instant> {
  Counter { name, seed: 1, rays, noise }.hits(0, 100 * second)
}

test "counters share their rays, but not their noise" {
  (top, bottom) = (hits_of("top", 2.0, 0.0), hits_of("bottom", 2.0, 0.0))
  expect 160 < top.size < 240 and top.size == bottom.size and top != bottom
  for index, at in top { expect (at - bottom[index]).abs() < jitter }

  noise = hits_of("top", 0.0, 20.0)
  expect not Set.of(noise).has_any(Set.of(hits_of("bottom", 0.0, 20.0)))
}

test "the noise comes at its rate" {
  hits = Counter { name: "top", seed: 1, rays: 0.0, noise: 20.0 }.hits(0, 10_000 * second)
  expect 198_000 < hits.size < 202_000
}

test "a counter that sees fewer rays sees some of the same ones" {
  (top, side) = (hits_of("top", 2.0, 0.0), hits_of("side", 0.5, 0.0))
  expect 30 < side.size < 70 and side.all(at => top.any(other => (at - other).abs() < jitter))
}

test "the hits don't depend on when they're printed" (cut: u32) {
  counter = Counter { name: "top", seed: 1, rays: 2.0, noise: 5.0 }
  expect counter.hits(0, cut) + counter.hits(cut, 5 * second) == counter.hits(0, 5 * second)
}

test "it lags, stalls, catches up and ends" with scenarios {
  with_machine(() => {
    process = start_command("fake top --lag 3s --stall 20s --for 90s")
    wait(2s)
    expect process.stdout().lines().size == 1

    wait(39s)
    before_stall = process.stdout()
    wait(18s)
    expect process.stdout() == before_stall

    expect process.wait_for_exit(40s) == 0
    output = process.stdout()
    times = output.lines().filter_map(line => instants.parse(line.trim_prefix("alive ")))
    expect times.is_sorted() and times[times.size - 1] - times[0] == 90 * second
  })
}

fn time_on(line: Str) -> Instant {
  instants.parse(line.trim_prefix("alive ")) else panic("each line has a time")
}

fn last_time(output: Str) -> Instant { time_on(output.lines().last() else "") }

// Returns the time from the first line to the last.
fn span_of(output: Str) -> Span {
  Span { from: time_on(output.lines()[0]), to: last_time(output) }
}

test "a quiet counter that stalls within the delay isn't silent, and loses no ray" with scenarios {
  rays = each("0", "0.1")
  with_machine(() => {
    _ = start_desk("top bottom --delay 45s", nine)
    options = "--noise 0 --rays {rays} --for 65s"
    fakes = [
      start_command("fake top {options}"),
      start_command("fake bottom {options} --stall 30s"),
    ]
    senders = [start_command("send run top"), start_command("send run bottom")]
    var piped = [0, 0]
    for _ in 0..70 {
      wait(1s)
      for number, process in fakes {
        output = process.stdout()
        senders[number].type_text(output[piped[number]..])
        piped[number] = output.size
      }
    }

    desk = main_host().run_function(() => journal.read_run("run") catch e { panic("{e}") })
    running = fakes.map(process => span_of(process.stdout()))
    for number, sender in senders {
      sender.close_input()
      expect sender.wait_for_exit(1s) == 0 and sender.stderr() == ""
      expect desk.counters[number].heard.parts == [running[number]]
    }

    hits = fakes[0].stdout().lines().filter_map(line => instants.parse(line))
    expect desk.coincidences().size == hits.count(at => running[1].has(at))
    expect hits.is_empty() == (rays == "0")
  })
}

test "whatever its lag, stall and rates, it vouches for all its time and hits, and on time" (
  seed: u64,
) with scenarios {
  var rng = random.new(seed)
  (rays, noise) = ([0.0, 0.1, 2.0][rng.below(3)], [0.0, 0.05, 10.0][rng.below(3)])
  lag = if rng.chance(0.3) { 0s } else { rng.below(70_000) * 1ms }
  stall = if rng.chance(0.3) { 0s } else { rng.below(59_001) * 1ms }
  length = rng.between(1, 130_000) * 1ms
  with_machine(() => {
    options = "--rays {rays} --noise {noise} --lag {lag} --stall {stall} --for {length}"
    process = start_command("fake top {options}")
    wait(1ms)
    began = last_time(process.stdout())
    for _ in 0..(length + lag + stall).seconds() + 2 {
      wait(1s)
      elapsed = Clock.now() - instants.to_moment(began)
      printed = (last_time(process.stdout()) - began) / 1000 * 1us
      expect min(elapsed - lag - stall - 210ms, length) <= printed <= max(elapsed - lag, 0s)
    }

    // So even a reader with a short --max-gap makes one report of it all.
    expect process.wait_for_exit(1s) == 0
    var input = stream.Stream.new(250ms)
    for line in process.stdout().lines() { expect input.read_line(line) is none }
    span = Span { from: began, to: began + length.micros() * 1000 }
    hits = Counter { name: "top", seed: 1, rays, noise }.hits(span.from, span.to)
    expect input.take_pieces() == [stream.Piece { span, hits }]
  })
}
