// The daemon's running commentary: coincidences to print, and silences in the log.
import zone { Zone }
import ./merging { Desk }
import ./wording

pub type Announcer { local: Zone, listed: Size, silent: Set<Int> = Set() }

// It leaves out the coincidences that the desk already has, from before a restart.
pub fn Announcer.new(desk: Desk, local: Zone) -> Announcer {
  Announcer { local, listed: desk.coincidences().size }
}

pub fn Announcer.announce(edit self, desk: Desk, print: fn(Str)) {
  for found in desk.coincidences()[@listed..] {
    @listed += 1
    at = wording.exact_time(found.at(), @local)
    counters = wording.counters_in(found, desk.setup)
    print("#{@listed}  {at}  {counters}  spread {wording.length(found.spread())}")
  }

  if desk.judged_until == desk.setup.start { return }
  for number, name in desk.setup.names() {
    is_heard = desk.counters[number].heard.has(desk.judged_until - 1)
    if is_heard and @silent.has(number) {
      _ = @silent.swap_remove(number)
      Log.line("{name} is reporting")
    } else if not is_heard and not @silent.has(number) {
      @silent.add(number)
      Log.line("{name} is silent")
    }
  }
}
