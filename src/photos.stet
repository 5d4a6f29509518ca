// The chamber's photographs, and how they line up with the coincidences.
import io
import ./instants
import ./matching { Coincidence }

const extensions =
  "jpg jpeg png gif bmp webp heic avif tif tiff pgm ppm dng cr2 cr3 nef arw raf orf rw2"

pub data Photo { name: Text, taken: Moment }

pub type Album { pub readonly photos: List<Photo> }
  claim every i in 0..@photos.size, j in 0..i { @photos[j].taken <= @photos[i].taken }

pub fn Album.new(photos: [Photo]) -> Album {
  claim is_permutation(result.photos, photos)

  Album { photos: photos.sorted_by(photo => photo.taken) }
}

// A photograph was taken when its file was last modified, less how far the camera's clock is ahead.
pub fn read_album(folder: Path, camera_ahead: Duration) -> Album {
  entries = io.list(folder).filter(entry => entry.stat.kind is :file and is_photo(entry.name))
  Album.new(entries.map(entry => Photo {
    name: entry.name,
    taken: entry.stat.modified.moment() - camera_ahead,
  }))
}

fn is_photo(name: Str) -> Bool {
  (_, some(extension)) = name.cut_last('.') else return false
  not name.starts_with(".") and extensions.words().has(extension.lower_ascii())
}

// Of two that are equally near, it picks the later, since a track can only be seen after its ray.
pub fn Album.nearest(self, at: Moment) -> Photo? {
  claim (result is none) == @photos.is_empty()
  claim if result is some(chosen) {
    @photos.has(chosen)
      and every photo in @photos { (chosen.taken - at).abs() <= (photo.taken - at).abs() }
  }

  next = @photos.partition_point(photo => photo.taken < at)
  if next == 0 { return @photos.first() }
  before = @photos[next - 1]
  if @photos.get(next) is some(after) and after.taken - at <= at - before.taken {
    after
  } else {
    before
  }
}

// A photograph that may show the track of the coincidence at `index`, which was `age` old by then.
pub data Pick { photo: Photo, index: Size, counter_count: Int, age: Duration }

// More counters make a real ray likelier, and a younger track is sharper.
fn Pick.rank(self) -> (Int, Duration) { (-@counter_count, @age) }

// Returns the photographs that were taken at most `track_life` after a coincidence, best first.
// `found` is in order of time.
pub fn Album.best(self, found: [Coincidence], track_life: Duration) -> List<Pick> {
  times = found.map(each => instants.to_moment(each.at()))
  var picks = List<Pick>()
  for photo in @photos {
    var candidates = List<Pick>()
    for index in times.partition_point(at => photo.taken - at > track_life)..times.size {
      age = photo.taken - times[index]
      if age < 0s { break }
      candidates.push(Pick { photo, index, counter_count: found[index].counter_count(), age })
    }

    if candidates.min_by(pick => pick.rank()) is some(pick) { picks.push(pick) }
  }

  picks.sorted_by(pick => pick.rank())
}
