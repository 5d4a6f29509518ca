// The hits that have been heard and not yet judged. They go in in any order, and come out in order
// of time.
import ./instants { Instant, all_time }

pub data Hit { at: Instant, counter: Size }

fn is_earlier(a: Hit, b: Hit) -> Bool { a.at < b.at }

pub type Backlog { hits: Heap<Hit> = Heap() }
  claim is_heap(@hits.items(), is_earlier)
  claim every hit: Hit { @hits.items().count_of(hit) <= 1 }

pub spec fn Backlog.holds(self, counter: Int, at: Int) -> Bool {
  any hit in @hits.items() { hit.counter == counter and hit.at == at }
}

pub fn Backlog.new() -> Backlog {
  claim every counter: Int, at: Int { not result.holds(counter, at) }

  Backlog {}
}

// Returns how many of the hits are that counter's.
pub fn Backlog.count_for(self, counter: Size) -> Size {
  claim result == all_time().count(at => @holds(counter, at))

  proof each_counts_once(@hits.items(), counter)
  @hits.unordered().count(hit => hit.counter == counter)
}

proof fn each_counts_once(hits: [Hit], counter: Int) {
  require every hit: Hit { hits.count_of(hit) <= 1 }
  claim hits.count(hit => hit.counter == counter)
    == all_time().count(at => any hit in hits { hit.counter == counter and hit.at == at })

  if hits.last() is some(last) {
    earlier = hits[..hits.size - 1]

    each_counts_once(earlier, counter)
    count_differs_at(
      all_time(),
      last.at,
      at => any hit in earlier { hit.counter == counter and hit.at == at },
      at => any hit in hits { hit.counter == counter and hit.at == at },
    )
  }
}

pub fn Backlog.push(edit self, hit: Hit) {
  proved require not @holds(hit.counter, hit.at)
  claim every counter: Int, at: Int {
    @holds(counter, at)
      == ((old self).holds(counter, at) or (counter == hit.counter and at == hit.at))
  }

  @hits.push(hit, is_earlier)
}

// Removes and returns the earliest hit, if it's before `until`.
pub fn Backlog.pop_before(edit self, until: Instant) -> Hit? {
  claim if result is some(hit) { (old self).holds(hit.counter, hit.at) and hit.at < until }
  claim every counter: Int, at: Int {
    if (old self).holds(counter, at) { at >= (result?.at else until) }
  }

  claim every counter: Int, at: Int {
    @holds(counter, at)
      == ((old self).holds(counter, at)
        and not (result is some(hit) and counter == hit.counter and at == hit.at))
  }

  if (try @hits.peek()).at >= until { return none }
  @hits.pop(is_earlier)
}
