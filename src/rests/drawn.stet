// Finds where a drawn line jitters in one place on the map, however far apart its heights are.
part of rests

// Jitter that's too fine to add up to a bend still has this many positions, and goes this many
// times as far as it gets.
const fine_positions = 10
const fine_detour = 6.0

// The positions `first..=last` of a line.
data Run { first: Size, last: Size }

fn Run.of(self, line: [Point]) -> [Point] { line[@first..@last + 1] }

// Returns the rests in the order of the walk.
pub fn find_drawn(line: [Point], limits: Limits, room: Room) -> List<DrawnRest> {
  var runs = List<Run>(), start = 0
  while start < line.size {
    if lingering(line, start, limits) is some(part) {
      var run = whole_run(line, part, limits)

      // An earlier try may have missed the middle, and found only a part of this run.
      while runs.last() is some(earlier) and earlier.first >= run.first { _ = runs.pop() }
      if runs.last() is some(earlier) { run.first = max(run.first, earlier.last) }
      runs.push(run)
      start = run.last
    }

    start += 1
  }

  runs.filter_map(run => rest_in(line, run, limits, room))
}

// If the line goes to and fro from `start` on, returns as much of it as shows that.
fn lingering(line: [Point], start: Int, limits: Limits) -> Run? {
  var walked = 0.0, farthest = 0.0
  for i in start + 1..line.size {
    walked += line[i - 1].distance(line[i])
    farthest = max(farthest, line[start].distance(line[i]))
    if farthest > limits.tolerance { return none }
    is_fine_jitter = i + 1 - start >= fine_positions and walked >= fine_detour * farthest
    if is_fine_jitter or walked > returns.longest_bend(limits) {
      return Run { first: start, last: i }
    }
  }

  none
}

// Takes in all that keeps near the middle of `part`. That gives a better middle, so it's repeated
// for as long as the run grows.
fn whole_run(line: [Point], part: Run, limits: Limits) -> Run {
  stray = max_stray * limits.tolerance
  seed = part.first + geo.most_central(part.of(line))
  var run = Run { first: seed, last: seed }, middle = geo.middle(part.of(line))
  loop {
    var first = seed, last = seed
    while first > 0 and line[first - 1].distance(middle) <= stray { first -= 1 }
    while last < line.size - 1 and line[last + 1].distance(middle) <= stray { last += 1 }
    if last - first <= run.last - run.first { return run }
    run = Run { first, last }
    middle = geo.middle(run.of(line))
  }
}

// A run may take in the way there and the way on, or a tower beside it. So the rest ends at the
// first position on each side that's well beyond the jitter.
fn rest_in(line: [Point], run: Run, limits: Limits, room: Room) -> DrawnRest? {
  middle = geo.middle(run.of(line))
  feet = geo.legs(run.of(line)).map(leg => leg.nearest(middle))
  nearest = try feet.find_min_by(foot => foot.distance(middle))
  (center, central_leg) = (feet[nearest], run.first + nearest)

  extent = extent_of(run.of(line), center, limits)
  var arrival = central_leg, leaving = central_leg + 1
  while arrival > run.first and extent.has(line[arrival]) { arrival -= 1 }
  while leaving < run.last and extent.has(line[leaving]) { leaving += 1 }

  positions = line[arrival..leaving + 1]
  if not positions.all(point => limits.reaches(point.distance(center), center, room)) {
    return none
  }

  turns = turning_heights(positions)
  span = if turns.min() is some(low) and turns.max() is some(high) { high - low } else { 0.0 }
  DrawnRest { arrival, central_leg, leaving, center, turns: turns.size, span }
}

// Returns the heights at which the line turns from rising to falling, or back.
fn turning_heights(line: [Point]) -> List<F64> {
  var heights = line.map(point => point.height), turns = List<F64>()
  heights.dedup()
  for i in 1..heights.size - 1 {
    if (heights[i - 1] < heights[i]) != (heights[i] < heights[i + 1]) { turns.push(heights[i]) }
  }

  turns
}

// How far jitter goes from its center, on the map and in height.
data Extent { center: Point, radius: F64, rise: F64 }

fn Extent.has(self, point: Point) -> Bool {
  point.distance(@center) <= @radius and point.rise(@center) <= @rise
}

// Measures the positions between the first pass by the center and the last, and adds a margin for
// the jitter before and after them.
fn extent_of(positions: [Point], center: Point, limits: Limits) -> Extent {
  passes = geo.legs(positions).map(leg => {
    leg.nearest(center).distance(center) <= tracks.sample_spacing(limits)
  })

  first = passes.find(true) else panic("the center is on a leg")
  last = passes.find_last_where(is_pass => is_pass) else panic("the center is on a leg")
  var radius = 0.0, rise = 0.0
  for point in positions[first + 1..last + 1] {
    radius = max(radius, point.distance(center))
    rise = max(rise, point.rise(center))
  }

  Extent { center, radius: radius + limits.tolerance / 10.0, rise: rise + limits.height_gap }
}
