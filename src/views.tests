import random
import ./histories
import ./model

test "a run that's judged again is what the model makes of the corrected times" (seed: u64) {
  var rng = random.new(seed)
  history = histories.made_up(edit rng)
  run = history.recording.desk
  window = rng.between(1, 12)
  furthest = each(3, 30, 300)
  ahead = List.filled_by(3, _ => Correction(rng.between(-furthest, furthest)))
  view = judged_again(history.recording, window, ahead)

  start = run.setup.start
  until = max(run.judged_until - max(max(ahead[0], ahead[1]), max(ahead[2], 0)), start)
  expect view.desk.judged_until == until and view.desk.setup.start == start

  var live = Set<Int>()
  for at in start..until {
    is_heard = [0, 1, 2].map(number => history.heard.has((at + ahead[number], number)))
    expect view.desk.counters.map(counter => counter.heard.has(at)) == is_heard
    if is_heard[0] and is_heard[1] { live.add(at) }
  }

  // A coincidence is listed once the whole of its window has been judged.
  hits = history.taken.map(((at, number)) => (at - ahead[number], number))
  expected = model.coincidences(hits.filter(hit => live.has(hit.0)), 2, 3, window)
    .filter(times => times.any(time => time is some(at) and at + window < until))
  expect view.desk.coincidences().map(found => found.hits.map(hit => hit.map(at => Int(at))))
    == expected

  for number, account in view.accounts {
    own = hits.filter(hit => hit.1 == number).map(hit => hit.0)
    expect view.desk.counters[number].live_hits == own.count(at => live.has(at))
    expect account.set_aside == own.count(at => at < until and not live.has(at))
    expect account.unjudged == own.count(at => at >= until)
    expect account.late == run.counters[number].late_hits
    expect account.is_awaited == not history.heard.has((run.judged_until, number))
  }
}
