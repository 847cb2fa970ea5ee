// Turns drawn lines into closely spaced samples, and marks where one line passes over another.
import vectors { Vec3 }
import ./geo { Leg, Point }
import ./grid { Grid }
import ./level { Level, Mark, Millimeters }
import ./order
import ./rests { GatheredRest }
import ./spot { Limits, Sample, Spot }

// `along` has each sample's distance from the start of the hike. A sample where the hiker rested
// stands for others too, which are in `rests` and have to move to the same spot. `sides` has
// the further marks of samples that would otherwise link a bridge to the path below.
pub data Track {
  samples: List<Sample>,
  along: List<F64>,
  rests: Map<Int, GatheredRest> = Map(),
  sides: Map<Int, Level> = Map(),
}

// A box around the crossings whose marks have one place.
pub type Overpass { low: Vec3<F64>, high: Vec3<F64> }

pub fn Overpass.corner(self) -> Point { Point { ground: @low, height: 0.0 } }

pub fn Overpass.width(self) -> F64 { (@high - @low).length() }

pub fn Overpass.distance(self, point: Point) -> F64 {
  (point.ground.max(@low).min(@high) - point.ground).length()
}

// `overpasses` has one for each place in the tracks' marks.
pub data Sampled { tracks: List<Track>, overpasses: List<Overpass> }

pub spec fn points_of(samples: [Sample]) -> [Point] { samples.map(sample => sample.point) }

pub fn Track.new(take samples: List<Sample>) -> Track {
  claim identical(result.samples, old samples) and result.rests.is_empty()
  claim identical(result.all_samples(), old samples) by {
    rests.walking_on(result.samples, 0, result.samples.size, result.rests)
  }

  var along: List<F64> = [0.0]
  for i in 1..samples.size {
    along.push(along[i - 1] + samples[i - 1].point.distance(samples[i].point))
  }

  Track { samples, along }
}

pub fn Track.companions(self, sample: Int) -> [Sample] {
  rest = @rests.get(sample) else return []
  rest.companions
}

pub fn Track.take_side(edit self, sample: Int, mark: Mark) {
  claim identical(@samples, old @samples) and identical(@rests, old @rests)

  @sides.get_or_insert(sample, Level.at(@samples[sample].point.height)).mark(mark)
}

// Returns a sample's height, with all the marks for one place that its spot gets from it.
pub fn Track.level_for(self, sample: Int, place: Int) -> Level {
  var found = Level.at(@samples[sample].point.height)
  found.add_marks(@samples[sample].level, place)
  for other in @companions(sample) { found.add_marks(other.level, place) }
  if @sides.get(sample) is some(side) { found.add_marks(side, place) }
  found
}

pub spec fn Track.all_samples(self) -> [Sample] { rests.with_rests(@samples, @rests) }

// Whether the walk carries the first `count` samples and their companions.
pub spec fn Track.is_laid(self, spots: [Spot], walk: [Int], count: Int) -> Bool {
  0 <= count <= @samples.size
    and order.carries(spots, walk, rests.with_rests(@samples[..count], @rests))
}

// At this spacing, parallel lines find each other's samples up to 99% of the tolerance apart.
pub fn sample_spacing(limits: Limits) -> F64 { limits.tolerance / 4.0 }

pub fn sample_rise(limits: Limits) -> F64 { limits.height_gap / 4.0 }

pub fn sample_all(lines: [List<Point>], limits: Limits) -> Sampled {
  // Each track has all the points of its evened line, in order, and the same ends.
  claim result.tracks.size == lines.size
  claim every i, track in result.tracks {
    geo.refines(points_of(track.all_samples()), rests.evened(lines[i], limits))
  }

  claim every i, track in result.tracks { track.samples.size >= min(lines[i].size, 2) }

  var tracks = lines.map(line => rests.sample(line, limits))
  spec unmarked = tracks
  overpasses = mark_overpasses(edit tracks, limits)
  prove every i, track in tracks {
    identical(points_of(track.all_samples()), points_of(unmarked[i].all_samples()))
  } by {
    rests.same_points(track.samples, unmarked[i].samples, track.rests)
  }

  Sampled { tracks, overpasses }
}

// Returns the distance walked between two samples, in either order.
pub fn Track.walked(self, from: Int, to: Int) -> F64 { (@along[to] - @along[from]).abs() }

fn Track.leg(self, start: Int) -> Leg {
  Leg { start: @samples[start].point, end: @samples[start + 1].point }
}

// `start` is the number of the leg's first sample.
data LegEntry { track: Int, start: Int, middle: Point }

// The legs to and from a rest can be longer than the others, so they get an entry for each part.
fn leg_entries(track: Track, number: Int, limits: Limits) -> List<LegEntry> {
  var entries = List<LegEntry>()
  for start in 0..track.samples.size - 1 {
    leg = track.leg(start)
    parts = leg.parts(sample_spacing(limits), sample_rise(limits))
    for part in 0..parts {
      middle = leg.at((F64(part) + 0.5) / F64(parts))
      entries.push(LegEntry { track: number, start, middle })
    }
  }

  entries
}

spec fn Track.has_shape_of(self, other: Track) -> Bool {
  identical(points_of(@samples), points_of(other.samples)) and identical(@rests, other.rests)
}

fn mark_overpasses(edit tracks: List<Track>, limits: Limits) -> List<Overpass> {
  claim tracks.size == (old tracks).size
  claim every i, track in tracks { track.has_shape_of((old tracks)[i]) }

  spacing = sample_spacing(limits)
  var earlier = Grid.new<LegEntry>(1.01 * spacing), places = Map<(Int, Int, Int), Int>()
  var overpasses = List<Overpass>()
  for track in 0..tracks.size {
    for entry in leg_entries(tracks[track], track, limits) {
      start = entry.start
      leg = tracks[track].leg(start)
      earlier.each_near(entry.middle, other => {
        // No part climbs more than a quarter of the gap, so this quick test misses no overpass.
        if other.middle.rise(entry.middle) < limits.height_gap / 2.0 { return }
        other_leg = tracks[other.track].leg(other.start)
        (here, there) = leg.crossing(other_leg) else return
        if here.rise(there) <= limits.height_gap + 0.0005 { return }

        divide = level.millimeters((here.height + there.height) / 2.0)

        // If both lines climb from one level to the other at one place, they're on the same ladder,
        // unless it's the ladders themselves that cross.
        if not (is_sheer(leg, limits) and is_sheer(other_leg, limits)) {
          for ours in tracks[track].ladders(start, here, divide, limits) {
            theirs = tracks[other.track].ladders(other.start, there, divide, limits)
            if theirs.any(ladder => ladder.distance(ours) <= limits.tolerance) { return }
          }
        }

        place = places.get_or_insert(earlier.cell_of(here), places.size)
        if place == overpasses.size {
          overpasses.push(Overpass { low: here.ground, high: here.ground })
        }

        edit box = overpasses[place]
        box = Overpass { low: box.low.min(here.ground), high: box.high.max(here.ground) }

        mark = Mark { place, divide, is_upper: here.height > there.height }
        tracks[track].mark_crossing(start, here, mark, limits)
        opposite = Mark { ..mark, is_upper: not mark.is_upper }
        tracks[other.track].mark_crossing(other.start, there, opposite, limits)
      })

      earlier.add(entry.middle, entry)
    }
  }

  overpasses
}

// Returns where the track climbs past the divide on a ladder or in a lift. That's a climb of more
// than the gap, almost on the spot, that comes within the tolerance of the crossing.
fn Track.ladders(
  self,
  start: Int,
  crossing: Point,
  divide: Millimeters,
  limits: Limits,
) -> List<Point> {
  reach = 2.0 * limits.tolerance
  var foot = @along.partition_point(along => along < @along[start] - reach)
  var found = List<Point>(), passes = List<Point>(), is_ladder = false
  for top in foot + 1..@along.partition_point(along => along <= @along[start + 1] + reach) {
    leg = @leg(top - 1)
    if not is_sheer(leg, limits) {
      foot = top
      is_ladder = false
      passes.clear()
      continue
    }

    if @straddles(top - 1, top, divide) {
      climb = leg.end.height - leg.start.height
      passes.push(leg.at((F64(divide) / 1000.0 - leg.start.height) / climb))
    }

    is_ladder = is_ladder
      or (@straddles(foot, top, divide)
        and @samples[foot].point.rise(leg.end) > limits.height_gap
        and leg.end.distance(crossing) <= limits.tolerance)
    if is_ladder { found.append(replace(edit passes, [])) }
  }

  found
}

// Whether the two samples are on opposite sides of the divide.
fn Track.straddles(self, a: Int, b: Int, divide: Millimeters) -> Bool {
  (@samples[a].level.low > divide) != (@samples[b].level.low > divide)
}

// Whether the leg is steep enough to climb the height gap in a quarter of the tolerance.
fn is_sheer(leg: Leg, limits: Limits) -> Bool {
  leg.start.rise(leg.end) / limits.height_gap >= 4.0 * leg.length() / limits.tolerance
}

// Marks the samples before and after a crossing. The marks go on for twice the tolerance, to cover
// every sample that could move to within the tolerance of it.
fn Track.mark_crossing(edit self, start: Int, crossing: Point, mark: Mark, limits: Limits) {
  claim @has_shape_of(old self)

  for (first, direction) in [(start, -1), (start + 1, 1)] {
    // At a switchback or a spiral, the line itself becomes the other side of the crossing. Marks
    // that met there would keep a second hike from sharing the bend.
    way_round = @way_round(first, direction, crossing, mark, limits)
    reach = min(2.0 * limits.tolerance, (way_round else F64.infinity()) / 3.0)

    var i = first
    while 0 <= i < @samples.size and @walked(first, i) <= reach {
      @samples[i].mark(mark)
      i += direction
    }
  }
}

// If the track soon bends back past the crossing on the other side of the divide, returns how far
// it goes to get there.
fn Track.way_round(
  self,
  first: Int,
  direction: Int,
  crossing: Point,
  mark: Mark,
  limits: Limits,
) -> F64? {
  var i = first
  while 0 <= i < @samples.size and @walked(first, i) <= 6.0 * limits.tolerance {
    distance = @samples[i].point.distance(crossing)
    has_bent_back = distance <= limits.tolerance and @walked(first, i) > 2.0 * distance
    if has_bent_back and (@samples[i].level.low > mark.divide) != mark.is_upper {
      return @walked(first, i)
    }

    i += direction
  }

  none
}
