// A slow and plain version of the rule for coincidences, which sees all the hits at once. It calls
// none of the program's code.

// `hits` has pairs of a time and a counter, in any order. Each result has a time for each counter.
pub fn coincidences(
  hits: [(Int, Int)],
  required: Int,
  counters: Int,
  window: Int,
) -> List<List<Int?>> {
  var left = hits.sorted(), found = List<List<Int?>>()
  left.dedup()
  while not left.is_empty() {
    opening = left[0].0
    var group = List<Int?>()
    for counter in 0..counters {
      group.push(left.first_where(hit => hit.1 == counter and hit.0 <= opening + window)?.0)
    }

    if group[..required].has(none) {
      _ = left.remove(0)
    } else {
      left.retain(hit => group[hit.1] != hit.0)
      found.push(group)
    }
  }

  found
}

// Returns the average number of coincidences at each tick of a clock, if each counter fires at a
// tick with its own odds, and a window reaches `reach` ticks past its opening. It applies the rule
// to every way that the hits can fall, so it has no formula and draws nothing.
pub fn coincidences_per_tick(odds: [F64], reach: Int) -> F64 {
  // A window has a bit for each tick and counter, which is set for an unused hit.
  n = odds.size
  var windows = List.filled(1 << (n * reach), 0.0), found = 0.0
  windows[0] = 1.0

  // This is long enough for the empty start to be forgotten.
  for _ in 0..10 * (reach + 1) {
    var next = List.filled(windows.size, 0.0)
    found = 0.0
    for fired in 0..(1 << n) {
      var odds_of_fired = 1.0
      for counter, each in odds {
        odds_of_fired *= if has_bit(fired, counter) { each } else { 1.0 - each }
      }

      for earlier, odds_of_earlier in windows {
        var window = earlier | (fired << (n * reach))
        if window % (1 << n) != 0 and use_first_hits(window, n, reach) is some(left) {
          window = left
          found += odds_of_earlier * odds_of_fired
        }

        next[window >> n] += odds_of_earlier * odds_of_fired
      }
    }

    windows = next
  }

  found
}

// Returns the window without each counter's first hit, or none if some counter has no hit in it.
fn use_first_hits(window: Int, counters: Int, reach: Int) -> Int? {
  var left = window
  for counter in 0..counters {
    var tick = 0
    while not has_bit(window, tick * counters + counter) {
      if tick == reach { return none }
      tick += 1
    }

    left -= 1 << (tick * counters + counter)
  }

  left
}

fn has_bit(bits: Int, index: Int) -> Bool { (bits >> index) % 2 == 1 }
