// The network while hikes are being added to it: closely spaced spots, and the links between them.
import ./geo { Leg, Point }
import ./grid { Grid }
import ./order
import ./rests
import ./room { Room }
import ./spot { Limits, Sample, Spot }
import ./tracks { Bundle, Track }

pub type Draft {
  pub readonly limits: Limits,
  room: Room,
  pub readonly spots: List<Spot> = [],
  pub readonly links: List<List<Int>> = [],
  grid: Grid<Int>,
}
  claim every spot in @spots { identical(spot.limits, @limits) }

pub fn Draft.new(limits: Limits, room: Room) -> Draft {
  Draft { limits, room, grid: Grid.new<Int>(limits.tolerance) }
}

// Visits the number of each spot that the bundle could move to.
pub fn Draft.each_accepting(self, bundle: Bundle, visit: fn(Int)) {
  @grid.each_near(bundle.sample.point, spot => if @accepts(spot, bundle) { visit(spot) })
}

pub fn Draft.accepts(self, spot: Int, bundle: Bundle) -> Bool { bundle.fits(@spots[spot], @room) }

// Follows the trail from a spot for as long as that leads closer to `target`, and returns the
// closest point that it finds.
pub fn Draft.nearest_along(self, from: Int, target: Point) -> Point {
  var spot = from
  while @links[spot].first_where(next => @distance(next, target) < @distance(spot, target))
      is some(closer) {
    spot = closer
  }

  start = @spots[spot].point
  feet = @links[spot].map(next => Leg { start, end: @spots[next].point }.nearest(target))
  feet.min_by(foot => foot.distance(target)) else start
}

pub fn Draft.distance(self, spot: Int, target: Point) -> F64 { @spots[spot].point.distance(target) }

// Moves a sample of the track to the wanted spot, and makes that the walk's next. The sample gets a
// new spot if none is wanted, or if the wanted one no longer accepts it.
pub fn Draft.extend(edit self, edit walk: List<Int>, track: Track, index: Int, wanted: Int?) {
  // It's the next sample or the last one again.
  proved require 0 <= index < track.samples.size
  proved require track.is_laid(@spots, walk, index) or track.is_laid(@spots, walk, index + 1)
  claim track.is_laid(@spots, walk, index + 1)
  claim order.grows(old @spots, @spots) and identical(@limits, old @limits)
  claim if wanted is none { walk.size == (old walk).size + 1 }
  claim walk.size > 0 and walk == order.stepped(old walk, walk[walk.size - 1])

  spot = @settle(track.bundle(index), wanted)

  spec laid = rests.with_rests(track.samples[..index], track.rests)
  spec added = rests.with_rest(track.samples[index], track.rests.get(index))
  proof order.growing(old @spots, @spots, walk, laid)
  prove order.carries(@spots, order.stepped(walk, spot), laid + added) by {
    if order.carries(@spots, walk, laid) { order.advancing(@spots, walk, laid, spot, added) }
  }

  if walk.last() is some(previous) {
    if previous == spot { return }
    @links[previous].push_unique(spot)
    @links[spot].push_unique(previous)
  }

  walk.push(spot)
}

// Returns the spot that the bundle has moved to.
fn Draft.settle(edit self, bundle: Bundle, wanted: Int?) -> Int {
  claim 0 <= result < @spots.size and (wanted is not none or result == (old @spots).size)
  claim @spots[result].holds(bundle.sample) and @spots[result].holds_all(bundle.companions)
  claim order.grows(old @spots, @spots) and identical(@limits, old @limits)

  spot = if wanted is some(known)
      and @accepts(known, bundle)
      and @spots[known].add(bundle.sample, @room) {
    known
  } else {
    @add_spot(bundle.sample)
  }

  for other in bundle.companions {
    if not @spots[spot].add(other, @room) { panic("the samples of a rest fit in one spot") }
  }

  if bundle.side is some(taken) {
    for mark in taken.marks { @spots[spot].mark(mark) }
  }

  spot
}

fn Draft.add_spot(edit self, sample: Sample) -> Int {
  number = @spots.size
  @spots.push(Spot.new(sample, @limits))
  @links.push([])
  @grid.add(sample.point, number)
  number
}
