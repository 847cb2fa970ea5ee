// Finds where two lines really part. Left to itself, the search keeps a hike on a known trail for
// as long as it's in reach, which would end every shared stretch with a sideways jump.
import ./draft { Draft }
import ./geo { Point }
import ./matching { Stop }
import ./tracks { Track }

// Lines are parting if their offset grows faster than this, which is an angle of about 9 degrees.
pub const parting_rate = 0.15

// A meter of height counts as this much offset, so that the arms of a switchback are parting even
// where they're parallel on the map.
const height_weight = 3.0

// How far a sample is from the trail that it follows.
data Offset { sample: Int, meters: F64 }

// Returns the samples at which the hike is only approaching or leaving the trail that it follows.
pub fn passing_samples(draft: Draft, track: Track, stops: [Stop]) -> Set<Int> {
  var passing = Set<Int>(), start = 0
  for run in stops.chunks_by(stop => stop.spot is none) {
    is_joining = start > 0
    start += run.size
    is_leaving = start < stops.size
    if run[0].spot is none or not (is_joining or is_leaving) { continue }

    offsets = run.map(stop => offset(draft, track, stop))
    shared = shared_samples(track, offsets, is_joining, is_leaving)
    for stop in run {
      is_shared = shared is some((first, last)) and first <= stop.sample <= last
      if not is_shared { passing.add(stop.sample) }
    }
  }

  passing
}

fn offset(draft: Draft, track: Track, stop: Stop) -> Offset {
  point = track.samples[stop.sample].point
  foot = draft.nearest_along(stop.spot else panic("the run is on a known trail"), point)
  Offset { sample: stop.sample, meters: separation(foot, point) }
}

// Returns how far apart two points are, with their heights counted in.
pub fn separation(a: Point, b: Point) -> F64 { a.distance(b).hypot(height_weight * a.rise(b)) }

// Returns the first and last samples at which the lines run together, or none if they approach and
// then part at once.
fn shared_samples(
  track: Track,
  offsets: [Offset],
  is_joining: Bool,
  is_leaving: Bool,
) -> (Int, Int)? {
  start = offsets[0].sample
  end = offsets[offsets.size - 1].sample
  first = if is_joining { parting_sample(track, offsets, start, 0.0) } else { start }
  last = if is_leaving { parting_sample(track, offsets, end, 0.0) } else { end }
  if first >= last { return none }

  // Lines haven't parted while they're as close as they usually are along the way.
  usual =
    offsets.filter(offset => first <= offset.sample <= last).sorted_by(offset => offset.meters)
  wobble = usual[usual.size * 9 / 10].meters
  (
    if is_joining { parting_sample(track, offsets, start, wobble) } else { start },
    if is_leaving { parting_sample(track, offsets, end, wobble) } else { end },
  )
}

// Returns the sample from which the hike parts from the trail on its way to the sample `edge`.
// Offsets up to `wobble` count as equal.
fn parting_sample(track: Track, offsets: [Offset], edge: Int, wobble: F64) -> Int {
  parting = offsets.min_by(offset => {
    max(offset.meters, wobble) + parting_rate * track.walked(offset.sample, edge)
  })

  parting?.sample else panic("a run has a stop")
}
