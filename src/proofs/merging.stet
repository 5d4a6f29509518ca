// Lemmas for merging.stet.
part of merging

proof fn one_more_report(reports: [Report], report: Report) {
  claim every number: Int, at: Int {
    is_reported(reports + [report], number, at)
      == (is_reported(reports, number, at) or (number == report.counter and report.span.has(at)))
  }

  claim every number: Int, at: Int {
    has_fired(reports + [report], number, at)
      == if is_reported(reports, number, at) {
        has_fired(reports, number, at)
      } else {
        number == report.counter and any hit in report.hits { hit == at }
      }
  }
}

proof fn one_more_hit(hits: SpecSet<(Int, Int)>, counter: Int, at: Instant) {
  require not hits.has((counter, at))
  claim every number: Int {
    hit_count(hits.with_key((counter, at)), number)
      == hit_count(hits, number) + Int(number == counter)
  } by {
    count_differs_at(
      range_list(0, Int.max_value()),
      at,
      each => hits.has((number, each)),
      each => hits.with_key((counter, at)).has((number, each)),
    )
  }
}

proof fn no_hits(hits: SpecSet<(Int, Int)>) {
  require every number: Int, at: Int { not hits.has((number, at)) }
  claim every number: Int { hit_count(hits, number) == 0 }
}
