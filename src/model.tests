// A slow and plain version of the rule for coincidences, which sees all the hits at once. It calls
// none of the program's code.

// `hits` has pairs of a time and a counter, in any order. Each result has a time for each counter.
pub fn coincidences(
  hits: [(Int, Int)],
  required: Int,
  counters: Int,
  window: Int,
) -> List<List<Int?>> {
  var left = hits.sorted(), found = List<List<Int?>>()
  left.dedup()
  while not left.is_empty() {
    opening = left[0].0
    var group = List<Int?>()
    for counter in 0..counters {
      group.push(left.first_where(hit => hit.1 == counter and hit.0 <= opening + window)?.0)
    }

    if group[..required].has(none) {
      _ = left.remove(0)
    } else {
      left.retain(hit => group[hit.1] != hit.0)
      found.push(group)
    }
  }

  found
}
