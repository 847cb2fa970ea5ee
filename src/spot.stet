// A spot is one point of the network, with all the points of drawn hikes that have moved to it.
// Its claims hold however those points were chosen, so the code that chooses needs no proof.
import ./geo { Point }
import ./layer { Layer, Mark, Millimeters }
import ./room { Room }

// The user's limits. `tolerance` is how far a point may move on the map. Points whose heights
// differ by more than `height_gap` are on different ground.
pub data Limits { tolerance: F64, height_gap: F64 }

// How far a point may move to a spot. This always leaves a centimeter for rounding the output.
pub fn Limits.reach(self) -> F64 { @tolerance - 0.01 }

// Whether a point may move this far to that place.
pub fn Limits.reaches(self, distance: F64, to: Point, room: Room) -> Bool {
  distance <= @reach() and not (distance > @reach() - room.meters and room.covers(to))
}

// How far a point may move up or down. This allows for comparing heights in whole millimeters.
pub fn Limits.height_reach(self) -> F64 { @height_gap + 0.002 }

fn Limits.allow_move(self, from: Point, to: Point, room: Room) -> Bool {
  @reaches(from.distance(to), to, room) and from.rise(to) <= @height_reach()
}

// A point of a drawn hike.
pub type Sample { pub readonly point: Point, pub readonly layer: Layer }
  claim @layer.low == @layer.high == layer.millimeters(@point.height)

pub fn Sample.new(point: Point) -> Sample { Sample { point, layer: Layer.at(point.height) } }

pub fn Sample.mark(edit self, mark: Mark) {
  claim identical(@point, old @point) and @layer.has(mark) and @layer.covers(old @layer)

  @layer.mark(mark)
}

pub type Spot {
  pub readonly point: Point,
  pub readonly samples: List<Sample>,
  pub readonly limits: Limits,
  pub readonly layer: Layer,
  gap: Millimeters,
}
  // No point has moved out of reach, on the map or in height.
  claim every sample in @samples {
    identical(sample.point, @point)
      or (sample.point.distance(@point) <= @limits.reach()
        and sample.point.rise(@point) <= @limits.height_reach())
  }
  // Points on different ground never meet.
  claim every i in 0..@samples.size {
    every j in 0..i { not @samples[j].layer.is_apart(@samples[i].layer, @gap) }
  }
  claim @gap == layer.millimeters(@limits.height_gap)
  // `layer` stands for all the samples, so that a newcomer needs only one test.
  claim every sample in @samples { @layer.covers(sample.layer) }

pub spec fn Spot.holds(self, sample: Sample) -> Bool {
  any held in @samples { identical(held, sample) }
}

pub spec fn Spot.holds_all(self, samples: [Sample]) -> Bool {
  every sample in samples { @holds(sample) }
}

// The map offers no turn between clearly different heights, or from a bridge to the path below.
pub proof fn one_ground(spot: Spot, a: Sample, b: Sample, mark: Mark) {
  require spot.holds(a), spot.holds(b), not identical(a, b)
  claim layer.millimeters(a.point.height) - layer.millimeters(b.point.height)
    <= layer.millimeters(spot.limits.height_gap)
  claim not (a.layer.has(mark) and b.layer.has(Mark { ..mark, is_upper: not mark.is_upper }))
}

pub fn Spot.new(sample: Sample, limits: Limits) -> Spot {
  claim identical(result.limits, limits) and result.gap == layer.millimeters(limits.height_gap)
  claim identical(result.samples, [sample])

  Spot {
    point: sample.point,
    samples: [sample],
    limits,
    gap: layer.millimeters(limits.height_gap),
    layer: sample.layer,
  }
}

pub fn Spot.accepts(self, sample: Sample, room: Room) -> Bool {
  @limits.allow_move(sample.point, @point, room) and not @layer.is_apart(sample.layer, @gap)
}

// Returns false, and changes nothing, if the sample is too far away or on different ground.
pub fn Spot.add(edit self, sample: Sample, room: Room) -> Bool {
  claim result == (old self).accepts(sample, room)
  claim identical(@samples, if result { old @samples + [sample] } else { old @samples })
  claim identical(@limits, old @limits) and @gap == old @gap

  if not @accepts(sample, room) { return false }
  @samples.push(sample)
  @layer.join(sample.layer)
  true
}

pub fn Spot.is_on_other_ground(self, other: Spot) -> Bool { @layer.is_apart(other.layer, @gap) }

// Keeps the other side of a crossing away, as a sample with this mark would.
pub fn Spot.mark(edit self, mark: Mark) {
  claim identical(@samples, old @samples) and identical(@limits, old @limits)

  @layer.mark(mark)
}

// Returns one spot at `place` with the samples of both, or none if they can't all go there. It's
// above or below `place` if that's too low or too high for some of them.
pub fn Spot.merge(take self, other: Spot, place: Point, room: Room) -> Spot? {
  claim if result is some(merged) { identical(merged.samples, old @samples + other.samples) }
  claim if result is some(merged) {
    identical(merged.limits, old @limits) and merged.gap == old @gap
  }

  if @is_on_other_ground(other) or @gap != other.gap { return none }
  var joined = take @layer
  joined.join(other.layer)
  point = Point { ..place, height: joined.nearest_height(place.height, @gap) }
  var samples = take @samples
  samples.extend(other.samples)
  if not samples.all(sample => @limits.allow_move(sample.point, point, room)) { return none }
  Spot { point, samples, limits: @limits, gap: @gap, layer: joined }
}
