// The network while hikes are being added to it: closely spaced spots, and the links between them.
import ./geo { Leg, Point }
import ./grid { Grid }
import ./spot { Limits, Sample, Spot }

pub type Draft {
  pub readonly limits: Limits,
  pub readonly spots: List<Spot> = [],
  pub readonly links: List<List<Int>> = [],
  grid: Grid<Int>,
}

pub fn Draft.new(limits: Limits) -> Draft {
  Draft { limits, grid: Grid.new<Int>(limits.tolerance) }
}

// Visits the number of each spot that the sample and its companions could move to.
pub fn Draft.each_accepting(self, sample: Sample, companions: [Sample], visit: fn(Int)) {
  @grid.each_near(sample.point, spot => if @accepts(spot, sample, companions) { visit(spot) })
}

fn Draft.accepts(self, spot: Int, sample: Sample, companions: [Sample]) -> Bool {
  @spots[spot].accepts(sample) and companions.all(other => @spots[spot].accepts(other))
}

// Follows the trail from a spot for as long as that leads closer to `target`, and returns the
// closest point that it finds.
pub fn Draft.nearest_along(self, from: Int, target: Point) -> Point {
  var spot = from
  while @links[spot].first_where(next => @distance(next, target) < @distance(spot, target))
      is some(closer) {
    spot = closer
  }

  start = @spots[spot].point
  feet = @links[spot].map(next => Leg { start, end: @spots[next].point }.nearest(target))
  feet.min_by(foot => foot.distance(target)) else start
}

pub fn Draft.distance(self, spot: Int, target: Point) -> F64 { @spots[spot].point.distance(target) }

// Moves the sample to the wanted spot, and makes that the walk's next. The sample gets a new spot
// if none is wanted, or if the wanted one no longer accepts it.
pub fn Draft.extend(
  edit self,
  edit walk: List<Int>,
  sample: Sample,
  companions: [Sample],
  wanted: Int?,
) {
  spot = if wanted is some(known)
      and @accepts(known, sample, companions)
      and @spots[known].add(sample) {
    known
  } else {
    @add_spot(sample)
  }

  for other in companions {
    if not @spots[spot].add(other) { panic("the samples of a rest fit in one spot") }
  }

  if walk.last() is some(previous) {
    if previous == spot { return }
    @links[previous].push_unique(spot)
    @links[spot].push_unique(previous)
  }

  walk.push(spot)
}

fn Draft.add_spot(edit self, sample: Sample) -> Int {
  number = @spots.size
  @spots.push(Spot.new(sample, @limits))
  @links.push([])
  @grid.add(sample.point, number)
  number
}
