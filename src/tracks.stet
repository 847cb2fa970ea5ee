// A hike as closely spaced samples, which are what's laid into the network.
import ./geo { Leg, Point }
import ./layer { Layer, Mark }
import ./order
import ./rests { GatheredRest }
import ./room { Room }
import ./spot { Limits, Sample, Spot }

// `along` has each sample's distance from the start of the hike. A sample where the hiker rested
// stands for others too, which are in `rests` and have to move to the same spot. `sides` has
// the further marks of samples that would otherwise link a bridge to the path below.
pub data Track {
  samples: List<Sample>,
  along: List<F64>,
  rests: Map<Int, GatheredRest> = Map(),
  sides: Map<Int, Layer> = Map(),
}

pub spec fn points_of(samples: [Sample]) -> [Point] { samples.map(sample => sample.point) }

pub fn Track.new(take samples: List<Sample>) -> Track {
  claim identical(result.samples, old samples) and result.rests.is_empty()
  claim identical(result.all_samples(), old samples) by {
    rests.walking_on(result.samples, 0, result.samples.size, result.rests)
  }

  var along: List<F64> = [0.0]
  for i in 1..samples.size {
    along.push(along[i - 1] + samples[i - 1].point.distance(samples[i].point))
  }

  Track { samples, along }
}

pub fn Track.take_side(edit self, sample: Int, mark: Mark) {
  claim identical(@samples, old @samples) and identical(@rests, old @rests)

  @sides.get_or_insert(sample, Layer.at(@samples[sample].point.height)).mark(mark)
}

pub spec fn Track.all_samples(self) -> [Sample] { rests.with_rests(@samples, @rests) }

// Whether the walk carries the first `count` samples and their companions.
pub spec fn Track.is_laid(self, spots: [Spot], walk: [Int], count: Int) -> Bool {
  0 <= count <= @samples.size
    and order.carries(spots, walk, rests.with_rests(@samples[..count], @rests))
}

// At this spacing, parallel lines find each other's samples up to 99% of the tolerance apart.
pub fn sample_spacing(limits: Limits) -> F64 { limits.tolerance / 4.0 }

pub fn sample_rise(limits: Limits) -> F64 { limits.height_gap / 4.0 }

// Returns the distance walked between two samples, in either order.
pub fn Track.walked(self, from: Int, to: Int) -> F64 { (@along[to] - @along[from]).abs() }

pub fn Track.leg(self, start: Int) -> Leg {
  Leg { start: @samples[start].point, end: @samples[start + 1].point }
}

pub spec fn Track.has_shape_of(self, other: Track) -> Bool {
  identical(points_of(@samples), points_of(other.samples)) and identical(@rests, other.rests)
}

// All that goes to a spot with one sample: its companions if it's a rest, and any side that it
// took.
pub data Bundle { sample: read Sample, companions: [Sample], side: read Layer? }

pub fn Track.bundle(self, index: Int) -> Bundle {
  companions = if @rests.get(index) is some(rest) { rest.companions[..] } else { [] }
  Bundle { sample: @samples[index], companions, side: @sides.get(index) }
}

pub fn Bundle.fits(self, spot: Spot, room: Room) -> Bool {
  spot.accepts(@sample, room)
    and @companions.all(other => spot.accepts(other, room))
    and not (@side is some(taken) and spot.layer.is_across(taken))
}

// Returns the sample's height, with all the marks for one place that its spot gets from it.
pub fn Bundle.layer_for(self, place: Int) -> Layer {
  var found = Layer.at(@sample.point.height)
  found.add_marks(@sample.layer, place)
  for other in @companions { found.add_marks(other.layer, place) }
  if @side is some(taken) { found.add_marks(taken, place) }
  found
}
