// Finds where two lines really part. Left to itself, the search keeps a hike on a known trail for
// as long as it's in reach, which would end every shared stretch with a sideways jump.
import ./draft { Draft }
import ./matching { Stop }
import ./tracks { Track }

// Lines are parting if their offset grows faster than this, which is an angle of about 9 degrees.
pub const parting_rate = 0.15

// A meter of height counts as this much offset, so that the arms of a switchback are parting even
// where they're parallel on the map.
const height_weight = 3.0

// Returns the samples at which the hike is only approaching or leaving the trail that it follows.
pub fn passing_samples(draft: Draft, track: Track, stops: [Stop]) -> Set<Int> {
  var passing = Set<Int>(), start = 0
  for run in stops.chunks_by(stop => stop.spot is none) {
    is_joining = start > 0
    start += run.size
    is_leaving = start < stops.size
    if run[0].spot is none or not (is_joining or is_leaving) { continue }

    first = run[0].sample
    last = run[run.size - 1].sample
    joins_at = if is_joining { parting_sample(draft, track, run, first) } else { first }
    leaves_at = if is_leaving { parting_sample(draft, track, run, last) } else { last }
    for sample in first..=last {
      // Lines that approach and then part at once have nothing to share.
      if joins_at == leaves_at or not (joins_at <= sample <= leaves_at) { passing.add(sample) }
    }
  }

  passing
}

// Returns the sample from which the hike parts from the trail on its way to the sample `edge`. This
// goes by the whole way there, so a wobble doesn't mislead it.
fn parting_sample(draft: Draft, track: Track, run: [Stop], edge: Int) -> Int {
  parting = run.min_by(stop => {
    point = track.samples[stop.sample].point
    foot = draft.nearest_along(stop.spot else panic("the run is on a known trail"), point)
    offset = foot.distance(point).hypot(height_weight * foot.rise(point))
    offset + parting_rate * track.walked(stop.sample, edge)
  })

  parting?.sample else panic("a run has a stop")
}
