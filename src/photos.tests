import ./instants { Instant }

// Each is named after its time, in milliseconds.
fn album_of(times: [Int]) -> Album {
  Album.new(times.map(ms => Photo { name: "{ms}", taken: Moment.from_ms(ms) }))
}

fn coincidence(ms: Int, counters: Size) -> Coincidence {
  at: Instant? = Instant(ms * 1_000_000)
  Coincidence { hits: List.filled(counters, at) }
}

expect is_photo("IMG_1.JPG") and is_photo("a.b.png")
expect not is_photo("notes.txt") and not is_photo("jpg") and not is_photo("._IMG_1.JPG")

test "the nearest may be before or after, and a tie goes to the later" {
  album = album_of([3000, 1000])
  names = [0, 1999, 2000, 9000].map(ms => copy album.nearest(Moment.from_ms(ms))?.name)
  expect names == ["1000", "1000", "3000", "3000"]
  expect album_of([]).nearest(Moment.epoch()) is none
}

test "the best have the most counters, and then the youngest track" {
  found = [coincidence(1000, 2), coincidence(5000, 3), coincidence(6000, 2)]
  picks = album_of([999, 1000, 1500, 3000, 3001, 6100, 7500]).best(found, 2s)
  expect picks.map(pick => "{pick.photo.name} {pick.index} {pick.age.ms()}")
    == ["6100 1 1100", "1000 0 0", "1500 0 500", "7500 2 1500", "3000 0 2000"]
}

type Tenth = Int where 0 <= it <= 30
type Counters = Size where 2 <= it <= 4

test "the best are those that a look at every pair finds" (
  taken: List<Tenth>,
  rays: Map<Tenth, Counters>,
  life: Tenth,
) {
  times = rays.keys().sorted()
  found = times.map(at => coincidence(100 * at, rays[at]))

  // Each has its counters, negated, its age, and when it was taken, so the best sorts first.
  var expected = List<(Int, Int, Int)>()
  for at in taken {
    shown = times.filter(ray => ray <= at <= ray + life)
    if shown.map(ray => (-rays[ray], at - ray, Int(at))).min() is some(best) { expected.push(best) }
  }

  picks = album_of(taken.map(at => 100 * at)).best(found, life * 100ms)
  expect picks.map(pick => (-pick.counter_count, pick.age.ms() / 100, pick.photo.taken.ms() / 100))
    == expected.sorted()
  expect picks.all(pick => 100 * times[pick.index] == (pick.photo.taken - pick.age).ms())
}
