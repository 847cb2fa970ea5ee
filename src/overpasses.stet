// The map never offers a turn from a bridge to the path below. That rule takes four steps.
// 1. This module finds each overpass, and marks the samples of both lines with their side of it.
// 2. A spot never takes samples from both sides (spot.stet), so the two lines can't meet. But a
//    line at a height in between is within the gap of both, and could link them.
// 3. Before a junction is made, `turns.would_link_sides` looks a tolerance along both trails, and
//    refuses it if one has just met the opposite side. So the side that's tried first wins. This is
//    cheap, and is all that holds for a line that keeps more than a tolerance from the crossing.
// 4. That can't see a longer chain of lines, or one that shares a stretch with each side, since
//    sharing is settled before any junction is made. So `turns.find_sides` searches the finished
//    mesh around each overpass, and gives each line of such a chain one side. The hikes then have
//    to be woven again, which is slow (building.stet).
import vectors { Vec3 }
import ./geo { Leg, Point }
import ./grid { Grid }
import ./layer { Mark, Millimeters }
import ./spot { Limits }
import ./tracks { Track, sample_rise, sample_spacing }

// A box around the crossings whose marks have one place.
pub type Overpass { low: Vec3<F64>, high: Vec3<F64> }

pub fn Overpass.corner(self) -> Point { Point { ground: @low, height: 0.0 } }

pub fn Overpass.width(self) -> F64 { (@high - @low).length() }

pub fn Overpass.distance(self, point: Point) -> F64 {
  (point.ground.max(@low).min(@high) - point.ground).length()
}

// `start` is the number of the leg's first sample.
data LegEntry { track: Int, start: Int, middle: Point }

// The legs to and from a rest can be longer than the others, so they get an entry for each part.
fn leg_entries(track: Track, number: Int, limits: Limits) -> List<LegEntry> {
  var entries = List<LegEntry>()
  for start in 0..track.samples.size - 1 {
    leg = track.leg(start)
    parts = leg.parts(sample_spacing(limits), sample_rise(limits))
    for part in 0..parts {
      middle = leg.at((F64(part) + 0.5) / F64(parts))
      entries.push(LegEntry { track: number, start, middle })
    }
  }

  entries
}

// One line of a crossing, which is at `point` on the leg from the sample `start`.
data Crosser { track: Int, start: Int, point: Point }

// Two lines that cross at clearly different heights. `divide` is the height halfway between them.
data Crossing { later: Crosser, earlier: Crosser, divide: Millimeters }

// Crossings in one cell of the grid have one place, which is the number of their overpass.
type Places { numbers: Map<(Int, Int, Int), Int> = Map(), overpasses: List<Overpass> = [] }

// Returns the place of a crossing at this point.
fn Places.add(edit self, cell: (Int, Int, Int), point: Point) -> Int {
  place = @numbers.get_or_insert(cell, @numbers.size)
  if place == @overpasses.size {
    @overpasses.push(Overpass { low: point.ground, high: point.ground })
  }

  edit box = @overpasses[place]
  box = Overpass { low: box.low.min(point.ground), high: box.high.max(point.ground) }
  place
}

// Returns an overpass for each place in the marks.
pub fn mark_all(edit all: List<Track>, limits: Limits) -> List<Overpass> {
  claim all.size == (old all).size
  claim every i, track in all { track.has_shape_of((old all)[i]) }

  var passed = Grid.new<LegEntry>(1.01 * sample_spacing(limits)), places = Places {}
  for number in 0..all.size {
    for entry in leg_entries(all[number], number, limits) {
      passed.each_near(entry.middle, other => {
        // No part climbs more than a quarter of the gap, so this quick test misses no overpass.
        if other.middle.rise(entry.middle) < limits.height_gap / 2.0 { return }
        crossing = find_crossing(all, entry, other, limits) else return
        if is_one_ladder(all, crossing, limits) { return }
        place = places.add(passed.cell_of(crossing.later.point), crossing.later.point)
        mark_both(edit all, crossing, place, limits)
      })

      passed.add(entry.middle, entry)
    }
  }

  take places.overpasses
}

fn find_crossing(all: [Track], later: LegEntry, earlier: LegEntry, limits: Limits) -> Crossing? {
  leg = all[later.track].leg(later.start)
  (here, there) = try leg.crossing(all[earlier.track].leg(earlier.start))
  if here.rise(there) <= limits.height_gap + 0.0005 { return none }
  Crossing {
    later: Crosser { track: later.track, start: later.start, point: here },
    earlier: Crosser { track: earlier.track, start: earlier.start, point: there },
    divide: layer.millimeters((here.height + there.height) / 2.0),
  }
}

// If both lines climb from one height to the other at one place, they're on the same ladder, unless
// it's the ladders themselves that cross.
fn is_one_ladder(all: [Track], crossing: Crossing, limits: Limits) -> Bool {
  Crossing { later, earlier, divide } = crossing
  if [later, earlier].all(line => is_sheer(all[line.track].leg(line.start), limits)) {
    return false
  }

  ladders(all[later.track], later.start, later.point, divide, limits).any(ours => {
    theirs = ladders(all[earlier.track], earlier.start, earlier.point, divide, limits)
    theirs.any(ladder => ladder.distance(ours) <= limits.tolerance)
  })
}

// Returns where the track climbs past the divide on a ladder or in a lift. That's a climb of more
// than the gap, almost on the spot, that comes within the tolerance of the crossing.
fn ladders(
  track: Track,
  start: Int,
  crossing: Point,
  divide: Millimeters,
  limits: Limits,
) -> List<Point> {
  reach = 2.0 * limits.tolerance
  var foot = track.along.partition_point(along => along < track.along[start] - reach)
  var found = List<Point>(), passes = List<Point>(), is_ladder = false
  for top in foot + 1
      ..track.along.partition_point(along => along <= track.along[start + 1] + reach) {
    leg = track.leg(top - 1)
    if not is_sheer(leg, limits) {
      foot = top
      is_ladder = false
      passes.clear()
      continue
    }

    if straddles(track, top - 1, top, divide) {
      climb = leg.end.height - leg.start.height
      passes.push(leg.at((F64(divide) / 1000.0 - leg.start.height) / climb))
    }

    is_ladder = is_ladder
      or (straddles(track, foot, top, divide)
        and track.samples[foot].point.rise(leg.end) > limits.height_gap
        and leg.end.distance(crossing) <= limits.tolerance)
    if is_ladder { found.append(replace(edit passes, [])) }
  }

  found
}

// Whether the two samples are on opposite sides of the divide.
fn straddles(track: Track, a: Int, b: Int, divide: Millimeters) -> Bool {
  (track.samples[a].layer.low > divide) != (track.samples[b].layer.low > divide)
}

// Whether the leg is steep enough to climb the height gap in a quarter of the tolerance.
fn is_sheer(leg: Leg, limits: Limits) -> Bool {
  leg.start.rise(leg.end) / limits.height_gap >= 4.0 * leg.length() / limits.tolerance
}

fn mark_both(edit all: List<Track>, crossing: Crossing, place: Int, limits: Limits) {
  claim all.size == (old all).size
  claim every i, track in all { track.has_shape_of((old all)[i]) }

  Crossing { later, earlier, divide } = crossing
  mark = Mark { place, divide, is_upper: later.point.height > earlier.point.height }
  mark_line(edit all[later.track], later.start, later.point, mark, limits)
  opposite = Mark { ..mark, is_upper: not mark.is_upper }
  mark_line(edit all[earlier.track], earlier.start, earlier.point, opposite, limits)
}

// Marks the samples before and after a crossing. The marks go on for twice the tolerance, to cover
// every sample that could move to within the tolerance of it.
fn mark_line(edit track: Track, start: Int, crossing: Point, mark: Mark, limits: Limits) {
  claim track.has_shape_of(old track)

  for (first, direction) in [(start, -1), (start + 1, 1)] {
    // At a switchback or a spiral, the line itself becomes the other side of the crossing. Marks
    // that met there would keep a second hike from sharing the bend.
    round = way_round(track, first, direction, crossing, mark, limits)
    reach = min(2.0 * limits.tolerance, (round else F64.infinity()) / 3.0)

    var i = first
    while 0 <= i < track.samples.size and track.walked(first, i) <= reach {
      track.samples[i].mark(mark)
      i += direction
    }
  }
}

// If the track soon bends back past the crossing on the other side of the divide, returns how far
// it goes to get there.
fn way_round(
  track: Track,
  first: Int,
  direction: Int,
  crossing: Point,
  mark: Mark,
  limits: Limits,
) -> F64? {
  var i = first
  while 0 <= i < track.samples.size and track.walked(first, i) <= 6.0 * limits.tolerance {
    distance = track.samples[i].point.distance(crossing)
    has_bent_back = distance <= limits.tolerance and track.walked(first, i) > 2.0 * distance
    if has_bent_back and (track.samples[i].layer.low > mark.divide) != mark.is_upper {
      return track.walked(first, i)
    }

    i += direction
  }

  none
}
