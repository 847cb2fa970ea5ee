// Finds the stretches along which one hike runs with another on the map, and the other's passes by
// each place on them.
import ./geo { Leg, Point }
import ./grid { Grid }
import ./rests
import ./spot { Limits }
import ./tracks

// A stretch has two points that are this many tolerances apart.
const min_width = 20.0

// A grade is measured over this many tolerances each way, so that noisy heights hardly change it.
const grade_reach = 2.0

// A hike without its rests, in short legs. `along` has each point's distance from the start, and
// `grid` has the points' numbers.
pub type Course {
  points: List<Point>,
  along: List<F64>,
  grades: List<F64>,
  grid: Grid<Int>,
  pub readonly limits: Limits,
}

// A place on a course, with its distance from the start, and how much the course climbs per meter.
pub data Station { point: Point, along: F64, grade: F64 }

// `nearest` is where a course comes nearest to some place, and `nearby` is the part around that
// which keeps within about the tolerance of the place. At a tight bend, that has both arms.
pub data Pass { nearest: Station, nearby: Stretch }

// A part of a course, by the distances of its ends from the start.
pub data Stretch { from: F64, to: F64 }

pub fn total_length(stretches: [Stretch]) -> F64 {
  var total = 0.0
  for stretch in stretches { total += stretch.to - stretch.from }
  total
}

// Between two of its points, a stretch may be half a leg beyond the tolerance, and the other
// course's nearest point may be half a leg farther off.
fn search_radius(limits: Limits) -> F64 { limits.tolerance + 1.1 * tracks.sample_spacing(limits) }

pub fn Course.new(line: [Point], limits: Limits) -> Course {
  spacing = tracks.sample_spacing(limits)
  points = geo.subdivide(rests.skip_all(line, limits), spacing)
  var along: List<F64> = [0.0], grid = Grid.new<Int>(search_radius(limits))
  for i, leg in geo.legs(points) { along.push(along[i] + leg.length()) }
  for i, point in points { grid.add(point, i) }

  reach = grade_reach * limits.tolerance
  grades = along.map(middle => {
    first = along.partition_point(distance => distance < middle - reach)
    last = along.partition_point(distance => distance <= middle + reach) - 1
    (points[last].height - points[first].height) / (2.0 * reach)
  })

  Course { points, along, grades, grid, limits }
}

fn Course.leg(self, start: Int) -> Leg { Leg { start: @points[start], end: @points[start + 1] } }

// Returns the place at this distance from the start, which has to be before the end.
pub fn Course.station(self, along: F64) -> Station {
  start = @along.partition_point(distance => distance <= along) - 1
  point = @leg(start).at((along - @along[start]) / (@along[start + 1] - @along[start]))
  Station { point, along, grade: @grades[start] }
}

// Returns each pass by the target, which has to be on a stretch that runs with this course.
pub fn Course.passes(self, target: Point) -> List<Pass> {
  var found = List<Pass>()
  reach = search_radius(@limits).powi(2)
  @grid.each_near(target, i => {
    distance = @points[i].squared_distance(target)
    if distance > reach { return }
    if i > 0 and @points[i - 1].squared_distance(target) <= distance { return }
    if i + 1 < @points.size and @points[i + 1].squared_distance(target) < distance { return }

    var first = i, last = i
    while first > 0 and @points[first - 1].squared_distance(target) <= reach { first -= 1 }
    while last + 1 < @points.size and @points[last + 1].squared_distance(target) <= reach {
      last += 1
    }

    nearby = Stretch { from: @along[first], to: @along[last] }
    found.push(Pass { nearest: @foot_beside(i, target), nearby })
  })

  found
}

// Returns the nearest place to the target on the leg that leads toward it from this point.
fn Course.foot_beside(self, i: Int, target: Point) -> Station {
  here = @points[i].ground
  is_ahead =
    @points.get(i + 1) is some(next) and (next.ground - here).dot(target.ground - here) > 0.0
  start = if is_ahead or i == 0 { i } else { i - 1 }
  point = @leg(start).nearest(target)
  Station { point, along: @along[start] + @points[start].distance(point), grade: @grades[i] }
}

// Returns the stretches of this course that run with the other, in the order of the walk.
pub fn Course.stretches_with(self, other: Course) -> List<Stretch> {
  // The centimeter allows for rounding in the input.
  width = min_width * @limits.tolerance - 0.01
  var found = List<Stretch>(), follower = Follower { course: other }, probe = 0
  while probe < @points.size {
    // Most hikes are far from most others, and no stretch fits between two probes.
    if not follower.is_near(@points[probe]) {
      probe = @along.partition_point(along => along < @along[probe] + width / 2.0)
      continue
    }

    var first = probe, last = probe
    while first > 0 and follower.is_near(@points[first - 1]) { first -= 1 }
    (start, from) = @edge(first, first - 1, edit follower)
    while last + 1 < @points.size and follower.is_near(@points[last + 1]) { last += 1 }
    (end, to) = @edge(last, last + 1, edit follower)
    if start.distance(end) >= width
        or is_as_wide([start] + @points[first..last + 1] + [end], width) {
      found.push(Stretch { from, to })
    }

    probe = last + 1
  }

  found
}

// Returns where a stretch ends between two points, and how far along the course that is.
fn Course.edge(self, inside: Int, outside: Int, edit follower: Follower) -> (Point, F64) {
  end = @points.get(outside) else return (@points[inside], @along[inside])
  leg = Leg { start: @points[inside], end }
  var near = 0.0, far = 1.0
  while (far - near) * leg.length() > 0.001 {
    middle = (near + far) / 2.0
    if follower.is_near(leg.at(middle)) { near = middle } else { far = middle }
  }

  (leg.at(near), @along[inside] + near * (@along[outside] - @along[inside]))
}

// Whether two of the points are at least `width` apart. Only those far from the middle can be, and
// the farthest are tried first.
fn is_as_wide(points: [Point], width: F64) -> Bool {
  middle = geo.middle(points)
  radius = geo.radius(points)
  outer = points
    .filter(point => point.distance(middle) + radius >= width)
    .sorted_by(point => { -point.distance(middle) })

  outer.any(point => outer.any(other => point.distance(other) >= width))
}

// Keeps up with a walk beside a course. `nearest` is the point that was last found near the walk.
type Follower { course: read Course, nearest: Int = 0 }

// Whether the target is within the tolerance of the course.
fn Follower.is_near(edit self, target: Point) -> Bool {
  tolerance = @course.limits.tolerance
  var distance = @course.points[@nearest].distance(target)
  for direction in [1, -1] {
    while distance > tolerance and @course.points.get(@nearest + direction) is some(next) {
      if next.distance(target) >= distance { break }
      distance = next.distance(target)
      @nearest += direction
    }
  }

  if distance <= tolerance { return true }

  var found: Int? = none
  @course.grid.each_near(target, i => {
    if found is not none or i + 1 == @course.points.size { return }
    if @course.leg(i).nearest(target).distance(target) <= tolerance { found = i }
  })

  @nearest = found else return false
  true
}
