// Records where each sample was laid. When the hikes are woven again, they keep to that wherever
// they still can. That's much quicker than searching, and changes nothing far from the cause.
// building.stet says when that happens.
import ./draft { Draft }
import ./tracks { Track }

// Samples are planned afresh for this many tolerances each way from one that has lost its spot.
const slack = 3.0

// A sample of a track, and a spot that it was laid at.
pub data Visit { sample: Int, spot: Int }

// The spots that some samples have to go to, in order, with none for new trail.
pub type Pins = Map<Int, List<Int?>>

// Spots are numbered anew each time, so they're known by the sample that they were made for.
data Founder { hike: Int, sample: Int }

// `visits` has those of each hike, in order.
pub type Journal {
  pub readonly visits: List<List<Visit>> = [],
  founders: List<Founder?> = [],
  spots: Map<Founder, Int> = Map(),
}

pub fn Journal.new() -> Journal { Journal {} }

pub fn Journal.begin_hike(edit self) { @visits.push([]) }

pub fn Journal.clear_hike(edit self) { @visits[@visits.size - 1].clear() }

// Its samples are numbered differently now, so neither its visits nor its spots can be found again.
pub fn Journal.forget(edit self, hike: Int) {
  @visits[hike].clear()
  for edit founder in @founders {
    if founder?.hike == hike { founder = none }
  }
}

pub fn Journal.add(edit self, sample: Int, spot: Int) {
  hike = @visits.size - 1
  @visits[hike].push(Visit { sample, spot })
  if spot == @founders.size {
    @founders.push(Founder { hike, sample })
    @spots[Founder { hike, sample }] = spot
  }
}

// Returns where the samples `first..=last` of the hike at hand can go as they did before.
pub fn Journal.pins(
  self,
  before: Journal,
  draft: Draft,
  track: Track,
  first: Int,
  last: Int,
) -> Pins {
  hike = @visits.size - 1
  var pins = Pins(), lost = List<Int>()
  visits = before.visits.get(hike) else return pins
  for Visit { sample, spot } in visits[visits.partition_point(visit => visit.sample < first)..] {
    if sample > last { break }
    edit pinned = pins.get_or_insert(sample, [])
    founder = before.founders[spot]
    if founder == Founder { hike, sample } {
      pinned.push(none)
    } else if founder is some(known)
        and @spots.get(known) is some(same)
        and draft.accepts(same, track.bundle(sample)) {
      pinned.push(same)
    } else {
      lost.push(sample)
    }
  }

  pins.retain((sample, _) => {
    next = lost.partition_point(other => other < sample)
    nearest = lost[max(next - 1, 0)..min(next + 1, lost.size)]
    nearest.all(other => track.walked(sample, other) > slack * draft.limits.tolerance)
  })

  pins
}
