// Keeps the arms of a switchback off each other's trail. The search looks at one sample at a time,
// so where an earlier hike drew just one arm, it would fit the next arm to that trail too.
import ./draft { Draft }
import ./forks
import ./matching { Stop }
import ./returns
import ./tracks { Track }

// Says which arm each spot belongs to, in a piece of a track that ends at the sample `last`.
// `owners` has a sample of that arm for each spot that has been given to one.
pub type Arms { draft: read Draft, track: read Track, last: Int, owners: Map<Int, Int> = Map() }

pub fn Arms.new(draft: Draft, track: Track, last: Int) -> Arms { Arms { draft, track, last } }

// Gives each of the plan's spots that has no owner yet to the arm that fits it best.
pub fn Arms.assign(edit self, stops: [Stop]) {
  var offsets = Map<Int, F64>()
  for stop in stops {
    if stop.sample > @last { break }
    spot = stop.spot else continue
    offset = forks.separation(@draft.spots[spot].point, @track.samples[stop.sample].point)
    is_best = if offsets.get(spot) is some(best) { offset < best } else { not @owners.has(spot) }
    if is_best {
      offsets[spot] = offset
      @owners[spot] = stop.sample
    }
  }
}

// After its piece the hike may really turn back, so those samples can go anywhere.
pub fn Arms.allows(self, sample: Int, spot: Int) -> Bool {
  owner = @owners.get(spot) else return true
  (earlier, later) = (min(sample, owner), max(sample, owner))
  sample > @last or not returns.are_on_different_arms(@track, earlier, later, @draft.limits)
}
