// Corrections for counters whose clocks or cables differ, and which of them a run can take.
import time { NanoDuration }
import ./instants { Step, second }
import ./merging { Desk }
import ./recording { Recording }
import ./setups { Name, Setup }
import ./time_steps
import ./wording

const day = 24 * 3600 * second

// How many nanoseconds a counter's times are ahead. That much is taken off each of them.
pub type Correction = Int where -day <= it <= day

pub data Named { name: Name, ahead: Correction }

pub type Refusal = malformed | too_large | unknown(Name) | named_twice(Name) | off_step(Name, Step)

pub fn Refusal.reason(self) -> Text {
  match self {
    :malformed => "--ahead takes a counter's name and a length of time, such as bottom=4ms"
    :too_large => "--ahead can be at most 24h either way"
    :unknown(name) => "this run has no counter named {name}"
    :named_twice(name) => "--ahead names {name} twice"
    :off_step(name, step) => {
      "the correction for {name} has to be a multiple of the time step, {wording.length(step)}"
    }
  }
}

// Reads NAME=DURATION.
pub fn parse(text: Str) -> Named {
  (before, some(after)) = text.cut('=') else fail Refusal.malformed
  name = Name.of(before) else fail Refusal.malformed
  length = NanoDuration.parse(after) catch e {
    fail if e is :too_large { Refusal.too_large } else { Refusal.malformed }
  }

  Named { name, ahead: Correction.of(length.ns) else fail Refusal.too_large }
}

// Returns each counter's correction, which is zero unless it's named.
pub fn for_counters(given: [Named], setup: Setup) -> List<Correction> {
  claim if succeeds {
    result.size == setup.names().size
      and (every each in given {
        setup.counter_named(each.name) is some(number) and result[number] == each.ahead
      })
      and every number in 0..result.size {
        result[number] == 0 or any each in given { setup.counter_named(each.name) == number }
      }
  }

  var named: List<Correction?> = List.filled(setup.names().size, none)
  for each in given {
    number = setup.counter_named(each.name) else fail Refusal.unknown(each.name)
    if named[number] is not none { fail Refusal.named_twice(each.name) }
    named[number] = each.ahead
  }

  named.map(ahead => ahead else 0)
}

// A correction that isn't a multiple of the time step would hide that step from the figure for
// chance, and so could make noise look like rays. `corrected` has judged the run again.
pub fn check_step(recording: Recording, corrected: Desk, ahead: [Correction]) {
  require corrected.setup.required.size <= ahead.size
  claim if succeeds
      and time_steps.shown_with_window(recording.desk, corrected.setup.window) is some(shown) {
    every number in 0..corrected.setup.required.size { ahead[number] % shown == 0 }
  }

  step = time_steps.for_corrections(recording, corrected, corrected.setup.window) else return
  for number, name in corrected.setup.required {
    if ahead[number] % step != 0 { fail Refusal.off_step(name, step) }
  }
}
