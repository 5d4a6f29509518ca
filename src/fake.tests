import server/scenarios { start_command, wait }
import ./scenes { with_machine }

fn hits_of(name: Str, rays: PerSecond, noise: PerSecond) -> List<Instant> {
  Counter { name, seed: 1, rays, noise }.hits(0, 100 * second)
}

test "counters share their rays, but not their noise" {
  (top, bottom) = (hits_of("top", 2.0, 0.0), hits_of("bottom", 2.0, 0.0))
  expect 160 < top.size < 240 and top.size == bottom.size and top != bottom
  for index, at in top { expect (at - bottom[index]).abs() < jitter }

  noise = hits_of("top", 0.0, 20.0)
  expect not Set.of(noise).has_any(Set.of(hits_of("bottom", 0.0, 20.0)))
}

test "the noise comes at its rate" {
  hits = Counter { name: "top", seed: 1, rays: 0.0, noise: 20.0 }.hits(0, 10_000 * second)
  expect 198_000 < hits.size < 202_000
}

test "a counter that sees fewer rays sees some of the same ones" {
  (top, side) = (hits_of("top", 2.0, 0.0), hits_of("side", 0.5, 0.0))
  expect 30 < side.size < 70 and side.all(at => top.any(other => (at - other).abs() < jitter))
}

test "the hits don't depend on when they're printed" (cut: u32) {
  counter = Counter { name: "top", seed: 1, rays: 2.0, noise: 5.0 }
  expect counter.hits(0, cut) + counter.hits(cut, 5 * second) == counter.hits(0, 5 * second)
}

test "it lags, stalls, catches up and ends" with scenarios {
  with_machine(() => {
    process = start_command("fake top --lag 3s --stall 20s --for 90s")
    wait(2s)
    expect process.stdout().lines().size == 1

    wait(39s)
    before_stall = process.stdout()
    wait(18s)
    expect process.stdout() == before_stall

    expect process.wait_for_exit(40s) == 0
    output = process.stdout()
    times = output.lines().filter_map(line => instants.parse(line.trim_prefix("alive ")))
    expect times.is_sorted() and times[times.size - 1] - times[0] == 90 * second
  })
}
