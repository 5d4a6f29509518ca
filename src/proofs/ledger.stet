// Lemmas for ledger.stet.
part of ledger

proof fn one_more_hit(hits: SpecSet<(Int, Int)>, counter: Int, at: Instant) {
  require not hits.has((counter, at))
  claim every number: Int, period: Period {
    hit_count(hits.with_key((counter, at)), number, period)
      == hit_count(hits, number, period) + Int(number == counter and period.has(at))
  } by {
    count_differs_at(
      all_time(),
      at,
      each => hits.has((number, each)) and period.has(each),
      each => hits.with_key((counter, at)).has((number, each)) and period.has(each),
    )
  }
}

pub proof fn largest_step_is_unique(a: Step, b: Step, hits: SpecSet<(Int, Int)>, required: Int) {
  claim if is_largest_step(a, hits, required) and is_largest_step(b, hits, required) { a == b }
}
