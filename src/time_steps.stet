// Which time step applies, if the required counters round their times.
//
// There are two answers. `shown` is the step in the report, which chance and the rows of `timing`
// allow for. `for_corrections` is the one that `--ahead` has to keep to. They only differ if the
// run shows no step until it's corrected.
import ./instants { Step, second }
import ./ledger
import ./merging { Desk }
import ./recording { Recording }
import ./setups { Window }

// With fewer hits than this on a required counter, round times aren't taken as a sign of a step.
const fewest_hits_for_step = 20

// A step that goes into the window more often than this is too fine to matter.
const most_steps_in_window = 100

// Returns the step in the required counters' hits in live time, if it has to be allowed for.
pub fn shown(desk: Desk) -> Step? {
  claim result == shown_with_window(desk, desk.setup.window)

  shown_with_window(desk, desk.setup.window)
}

// Returns the step that would be shown if the run had this window.
pub fn shown_with_window(desk: Desk, window: Window) -> Step? {
  spec required = desk.setup.required.size
  claim if result is some(step) { ledger.is_largest_step(step, desk.live_hits(), required) }

  claim every step: Step {
    if ledger.is_largest_step(step, desk.live_hits(), required) {
      (result == step)
        == (100 * step >= window
          and every number in 0..required { desk.ledger.live_hits[number] >= 20 })
    }
  } by {
    ledger.largest_step_is_unique(step, desk.ledger.step, desk.live_hits(), required)
  }

  largest = desk.ledger.step
  if has_enough_hits(desk) and is_coarse(largest, window) { largest } else { none }
}

// Returns the step that the required counters' corrections have to keep to, with that window.
// `corrected` has judged the recording again.
pub fn for_corrections(recording: Recording, corrected: Desk, window: Window) -> Step? {
  if shown_with_window(recording.desk, window) is some(step) { return step }

  // Counters whose clocks are far apart may have too few hits in live time to show their step,
  // until they're corrected. A correction could hide it, so it's taken from their own times.
  own = dividing_all_times(recording)
  if has_enough_hits(corrected) and is_coarse(own, window) { own } else { none }
}

// Returns the largest step that divides all the required counters' hits, in live time or not.
fn dividing_all_times(recording: Recording) -> Step {
  var step: Step = second
  for hits in recording.hits[..recording.desk.setup.required.size] {
    for at in hits { step = instants.refine(step, at) }
  }

  step
}

fn has_enough_hits(desk: Desk) -> Bool {
  desk.ledger.live_hits[..desk.setup.required.size].all(hits => hits >= fewest_hits_for_step)
}

fn is_coarse(step: Step, window: Window) -> Bool { step * most_steps_in_window >= window }
