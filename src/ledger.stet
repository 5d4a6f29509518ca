// The counts that are kept of the judged hits, since the hits themselves are forgotten. Each one
// was either in live time, or set aside because a required counter was silent.
part proofs/ledger

import ./backlog { Hit }
import ./instants { Instant, Step, all_time, minute, second }
import ./setups { Setup }

pub type Ledger {
  pub readonly setup: Setup,
  pub readonly live_hits: List<Size>,  // These two have a count for each counter.
  pub readonly set_aside_hits: List<Size>,
  // The largest step that divides the time of each required counter's hits in live time.
  pub readonly step: Step = second,
  // Each required counter's hits in live time, for each minute that has any. The run's first is 0.
  pub readonly hits_by_minute: Map<Int, List<Size>> = Map(),
  // The hits that have been counted, each as a counter's number and a time.
  pub readonly live: ProofOnly<SpecSet<(Int, Int)>> = proof_only(SpecSet<(Int, Int)>()),
  pub readonly set_aside: ProofOnly<SpecSet<(Int, Int)>> = proof_only(SpecSet<(Int, Int)>()),
}
  claim @live_hits.size == @set_aside_hits.size == @setup.required.size + @setup.optional.size
  claim every number in 0..@live_hits.size {
    @live_hits[number] == hit_count(@live, number, :whole_run)
      and @set_aside_hits[number] == hit_count(@set_aside, number, :whole_run)
  }
  claim is_largest_step(@step, @live, @setup.required.size)
  claim counts_minutes(@hits_by_minute, @live, @setup)

pub spec type Period = whole_run | minute(start: Int, index: Int)

pub spec fn Period.has(self, at: Int) -> Bool {
  match self {
    :whole_run => true
    :minute(start, index) => is_in_minute(at, start, index)
  }
}

// Returns how many of the hits are that counter's, and in that period.
pub spec fn hit_count(hits: SpecSet<(Int, Int)>, number: Int, period: Period) -> Int {
  opaque
  all_time().count(at => hits.has((number, at)) and period.has(at))
}

// Whether each required counter's hits are counted in their own minutes, and in no others.
pub spec fn counts_minutes(
  by_minute: Map<Int, List<Size>>,
  hits: SpecSet<(Int, Int)>,
  setup: Setup,
) -> Bool {
  (every index: Int {
    if by_minute.get(index) is some(counts) { counts.size == setup.required.size }
  })
    and every number in 0..setup.required.size, index: Int {
      hit_count(hits, number, :minute(setup.start, index))
        == if by_minute.get(index) is some(counts) { counts[number] } else { 0 }
    }
}

// Whether the moment is in that minute of a run, whose first is 0.
pub spec fn is_in_minute(at: Int, start: Int, index: Int) -> Bool {
  start + index * 60_000_000_000 <= at < start + (index + 1) * 60_000_000_000
}

// Whether it's the largest step that divides the time of each of the required counters' hits.
pub spec fn is_largest_step(step: Step, hits: SpecSet<(Int, Int)>, required: Int) -> Bool {
  (every number in 0..required, at: Int {
    if hits.has((number, at)) { at % step == 0 }
  })
    and (step == second
      or any number in 0..required, at: Int { hits.has((number, at)) and at % (10 * step) != 0 })
}

pub fn Ledger.new(setup: Setup) -> Ledger {
  claim result.setup == setup
  claim every number: Int, at: Int {
    not result.live.has((number, at)) and not result.set_aside.has((number, at))
  }

  zeros: List<Size> = List.filled(setup.names().size, 0)
  Ledger { setup, live_hits: zeros, set_aside_hits: zeros }
}

pub fn Ledger.count_live(edit self, hit: Hit) {
  proved require hit.counter < @live_hits.size and hit.at >= @setup.start
  proved require not @live.has((hit.counter, hit.at))
  claim identical(@live, (old @live).with_key((hit.counter, hit.at)))
  claim identical(@set_aside, old @set_aside) and @setup == old @setup

  proof one_more_hit(@live, hit.counter, hit.at)
  @live = proof_only(@live.with_key((hit.counter, hit.at)))
  @live_hits[hit.counter] += 1

  // The step and the minutes are for the figure for chance, which only has the required counters.
  required = @setup.required.size
  if hit.counter >= required { return }
  @step = instants.refine(@step, hit.at)
  index = (hit.at - @setup.start) / minute
  edit counts = @hits_by_minute.get_or_insert_by(index, () => List.filled(required, 0))
  counts[hit.counter] += 1
}

pub fn Ledger.count_set_aside(edit self, hit: Hit) {
  proved require hit.counter < @set_aside_hits.size and not @set_aside.has((hit.counter, hit.at))
  claim identical(@set_aside, (old @set_aside).with_key((hit.counter, hit.at)))
  claim identical(@live, old @live) and @setup == old @setup

  proof one_more_hit(@set_aside, hit.counter, hit.at)
  @set_aside = proof_only(@set_aside.with_key((hit.counter, hit.at)))
  @set_aside_hits[hit.counter] += 1
}
