// The chamber's photographs, and how they line up with the coincidences.
import io
import ./instants
import ./matching { Coincidence }

const extensions =
  "jpg jpeg png gif bmp webp heic heif avif tif tiff pgm ppm dng cr2 cr3 nef arw raf orf pef rw2"

// Of the things that are left out, this many are named, as well as every bad link.
const most_named = 10

pub data Photo { name: Text, taken: Moment }

pub type Album { pub readonly photos: List<Photo> }
  claim every i in 0..@photos.size, j in 0..i { @photos[j].taken <= @photos[i].taken }

pub fn Album.new(photos: [Photo]) -> Album {
  claim is_permutation(result.photos, photos)

  Album { photos: photos.sorted_by(photo => photo.taken) }
}

// A photograph was taken when its file was last modified, less how far the camera's clock is ahead.
// A link has its own name, and the time of the file that it leads to. Whatever else is there is
// logged, unless it's hidden.
pub fn read_album(folder: Path, camera_ahead: Duration) -> Album {
  // A link may lead anywhere, so no file is opened.
  claim never uses files except [io.list, io.stat]

  var photos = List<Photo>(), left_out = LeftOut {}
  for entry in io.list(folder) {
    if is_hidden(entry.name) { continue }
    stat = if entry.stat.kind is :link and is_picture(entry.name) {
      linked_file(folder, entry.name) catch e {
        left_out.bad_links.push(e)
        continue
      }
    } else {
      entry.stat
    }

    match stat.kind {
      :file if is_picture(entry.name) => {
        photos.push(Photo { name: entry.name, taken: stat.modified.moment() - camera_ahead })
      }
      :folder => left_out.subfolders.push(entry.name)
      else => left_out.others.push(entry.name)
    }
  }

  left_out.log(folder)
  Album.new(photos)
}

// What isn't a photograph and isn't hidden. Each list is in order of name, as the folder's is.
type LeftOut {
  subfolders: List<Text> = [],
  others: List<Text> = [],
  bad_links: List<io.Error> = [],
}

fn LeftOut.log(self, folder: Path) {
  subfolders = @subfolders.first_items(most_named)
  others = @others.first_items(most_named - subfolders.size)
  for name in subfolders {
    log_left_out("{folder}/{name}", "subfolders aren't searched")
  }

  for name in others { log_left_out("{folder}/{name}", "it isn't a picture") }
  for link in @bad_links { Log.line("desk: left out the link {link}") }

  unnamed = @subfolders.size + @others.size - most_named
  if unnamed > 0 { Log.line("desk: left out {unnamed} more") }
}

fn log_left_out(path: Text, reason: LogLine) { Log.line("desk: left out {path}: {reason}") }

// Fails unless the link leads to a regular file.
fn linked_file(folder: Path, name: Str) -> io.Stat {
  link: Path = "{folder}/{name}"
  stat = io.stat(link.any_links()) else fail io.error(link, :missing)
  match stat.kind {
    :file => stat
    :folder => fail io.error(link, :is_folder)
    else => fail io.error(link, :not_file)
  }
}

fn is_hidden(name: Str) -> Bool { name.starts_with(".") }

fn is_picture(name: Str) -> Bool {
  (_, some(extension)) = name.cut_last('.') else return false
  extensions.words().has(extension.lower_ascii())
}

// Of two that are equally near, it picks the later, since a track can only be seen after its ray.
pub fn Album.nearest(self, at: Moment) -> Photo? {
  claim (result is none) == @photos.is_empty()
  claim if result is some(chosen) {
    @photos.has(chosen)
      and every photo in @photos { (chosen.taken - at).abs() <= (photo.taken - at).abs() }
  }

  next = @photos.partition_point(photo => photo.taken < at)
  if next == 0 { return @photos.first() }
  before = @photos[next - 1]
  if @photos.get(next) is some(after) and after.taken - at <= at - before.taken {
    after
  } else {
    before
  }
}

// A photograph that may show the track of the coincidence at `index`, which was `age` old by then.
pub data Pick { photo: Photo, index: Size, counter_count: Int, age: Duration }

// More counters make a real ray likelier, and a younger track is sharper.
fn Pick.rank(self) -> (Int, Duration) { (-@counter_count, @age) }

spec fn is_as_good(pick: Pick, counter_count: Int, age: Duration) -> Bool {
  pick.counter_count > counter_count or (pick.counter_count == counter_count and pick.age <= age)
}

spec fn age_in(photo: Photo, found: Coincidence) -> Duration {
  photo.taken - instants.to_moment(found.opening())
}

// Whether the pick is of a coincidence that its photograph may show, and of the best of those.
spec fn is_best_for_photo(pick: Pick, found: [Coincidence], track_life: Duration) -> Bool {
  pick.index < found.size
    and pick.counter_count == found[pick.index].hits.count(hit => hit is not none)
    and pick.age == age_in(pick.photo, found[pick.index])
    and 0s <= pick.age <= track_life
    and every other in found {
      if 0s <= age_in(pick.photo, other) <= track_life {
        is_as_good(pick, other.hits.count(hit => hit is not none), age_in(pick.photo, other))
      }
    }
}

spec fn may_show_track(photo: Photo, found: [Coincidence], track_life: Duration) -> Bool {
  any each in found { 0s <= age_in(photo, each) <= track_life }
}

// Returns the photographs that were taken at most `track_life` after a coincidence, best first.
pub fn Album.best(self, found: [Coincidence], track_life: Duration) -> List<Pick> {
  proved require matching.is_in_order(found)

  // Each such photograph is there once, and no other is.
  claim is_permutation(
    result.map(pick => pick.photo),
    @photos.filter(photo => may_show_track(photo, found, track_life)),
  )
  claim every pick in result { is_best_for_photo(pick, found, track_life) }
  claim every i in 0..result.size, j in 0..i {
    is_as_good(result[j], result[i].counter_count, result[i].age)
  }

  times = found.map(each => instants.to_moment(each.at()))
  var picks = List<Pick>()
  for done, photo in @photos {
    invariant picks.map(pick => pick.photo)
      == @photos[..done].filter(each => may_show_track(each, found, track_life))

    if best_pick(photo, found, times, track_life) is some(pick) { picks.push(pick) }
  }

  picks.sorted_by(pick => pick.rank())
}

fn best_pick(photo: Photo, found: [Coincidence], times: [Moment], track_life: Duration) -> Pick? {
  proved require matching.is_in_order(found)
  proved require times.size == found.size
    and every i in 0..found.size { times[i] == instants.to_moment(found[i].opening()) }
  claim (result is not none) == may_show_track(photo, found, track_life)
  claim if result is some(pick) {
    pick.photo == photo and is_best_for_photo(pick, found, track_life)
  }

  first = times.partition_point(at => photo.taken - at > track_life)
  end = times.partition_point(at => at <= photo.taken)
  prove every i in 0..found.size {
    (first <= i < end) == (0s <= age_in(photo, found[i]) <= track_life)
  }

  var best: Pick? = none
  for index in first..end {
    invariant (best is none) == (index == first)
    invariant if best is some(pick) {
      pick.photo == photo and is_best_for_photo(pick, found[..index], track_life)
    }

    age = photo.taken - times[index]
    pick = Pick { photo, index, counter_count: found[index].counter_count(), age }
    if best is some(other) and other.rank() <= pick.rank() { continue }
    best = pick
  }

  best
}
