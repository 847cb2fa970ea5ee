// Points on the earth, and the straight legs between them. Lengths are in meters.
import vectors { Vec3, vec3 }

// These describe WGS 84, the ellipsoid that GeoJSON uses.
const equator_radius = 6_378_137.0
const eccentricity_squared = 0.00669437999014

// `ground` is the place at sea level, measured from the earth's center. Unlike a map projection,
// that gives true distances everywhere, even at the poles and across the 180th meridian.
pub data Point { ground: Vec3<F64>, height: F64 }

pub fn Point.from_degrees(longitude: F64, latitude: F64, height: F64) -> Point {
  east = longitude.to_radians()
  north = latitude.to_radians()
  radius = equator_radius / (1.0 - eccentricity_squared * north.sin().powi(2)).sqrt()
  ground = vec3(
    radius * north.cos() * east.cos(),
    radius * north.cos() * east.sin(),
    radius * (1.0 - eccentricity_squared) * north.sin(),
  )
  Point { ground, height }
}

// How many decimals of a degree the user asks for.
pub type Decimals = Int where 5 <= it <= 7, "must be a whole number from 5 to 7"

// Without a request, degrees are written to about a millimeter.
const full_decimals = 8

// Returns the longitude, the latitude and the height as they're written. The height is always to a
// millimeter.
pub fn Point.coordinates(self, decimals: Decimals? = none) -> [F64; 3] {
  places: Int = decimals else full_decimals
  from_axis = @ground.x.hypot(@ground.y)
  longitude = @ground.y.atan2(@ground.x).to_degrees()
  latitude = @ground.z.atan2((1.0 - eccentricity_squared) * from_axis).to_degrees()

  // Adding 0 turns -0 into 0.
  [longitude.round_to(places) + 0.0, latitude.round_to(places) + 0.0, @height.round_to(3) + 0.0]
}

// Returns the point that a reader of `coordinates` will get.
pub fn Point.rounded(self, decimals: Decimals?) -> Point {
  [longitude, latitude, height] = @coordinates(decimals)
  Point.from_degrees(longitude, latitude, height)
}

// The farthest that rounding can move a point. That's half a step each way, at the equator.
pub table max_rounding_shift(decimals: Decimals) -> F64 {
  5 => 0.79
  6 => 0.079
  7 => 0.0079
}

// Returns the line as it's written. If `decimals` is given, it has no position twice in a row.
pub fn rounded_line(line: [Point], decimals: Decimals?) -> List<Point> {
  var points = line.map(point => point.rounded(decimals))
  if decimals is none { return points }

  points.dedup()
  [only] = points else return points

  // A line needs two positions. The least step that can be written is a millimeter up, and coming
  // back leaves both ends at their junctions.
  [only, Point { ..only, height: (only.height + 0.001).round_to(3) }, only]
}

// Returns the distance on the map, which ignores heights.
pub fn Point.distance(self, other: Point) -> F64 { (@ground - other.ground).length() }

// This is quicker, where distances are only compared.
pub fn Point.squared_distance(self, other: Point) -> F64 {
  (@ground - other.ground).length_squared()
}

// Returns how much higher or lower the other point is, without a sign.
pub fn Point.rise(self, other: Point) -> F64 { (@height - other.height).abs() }

pub data Leg { start: Point, end: Point }

pub fn Leg.length(self) -> F64 { @start.distance(@end) }

// Returns the point that's this fraction of the way along, following the curve of the earth.
pub fn Leg.at(self, fraction: F64) -> Point {
  below = @start.ground.mix(@end.ground, fraction)
  radius_squared = below.xy().length_squared() + below.z * below.z / (1.0 - eccentricity_squared)
  Point {
    ground: below.scale(equator_radius / radius_squared.sqrt()),
    height: @height_at(fraction),
  }
}

pub fn Leg.height_at(self, fraction: F64) -> F64 {
  @start.height + (@end.height - @start.height) * fraction
}

// Returns the leg's nearest point to `target`. A meter of height counts as `height_weight` meters
// on the map, so by default heights are ignored.
pub fn Leg.nearest(self, target: Point, height_weight: F64 = 0.0) -> Point {
  run = @end.ground - @start.ground
  climb = (@end.height - @start.height) * height_weight
  length_squared = run.length_squared() + climb * climb
  if length_squared == 0.0 { return @start }

  // The second round corrects for the curve of the earth, which matters on a long leg.
  var fraction = 0.0, point = @start
  for _ in 0..2 {
    ahead = (target.ground - point.ground).dot(run)
      + (target.height - point.height) * height_weight * climb
    fraction = (fraction + ahead / length_squared).clamp(0.0, 1.0)
    point = @at(fraction)
  }

  point
}

// Returns the point of each leg where they cross or touch on the map. Parallel legs have none, and
// nor does a vertical one, whose direction on the map is only rounding.
pub fn Leg.crossing(self, other: Leg) -> (Point, Point)? {
  up = try @start.ground.normalize()
  run = @end.ground - @start.ground
  other_run = other.end.ground - other.start.ground
  if min(run.length(), other_run.length()) < 1e-6 { return none }

  turn = run.cross(other_run).dot(up)
  if turn.abs() <= 1e-6 * run.length() * other_run.length() { return none }

  between = other.start.ground - @start.ground
  fraction = between.cross(other_run).dot(up) / turn
  other_fraction = between.cross(run).dot(up) / turn

  // The slack keeps rounding from hiding a crossing that's exactly at the end of a leg.
  if not [fraction, other_fraction].all(part => -1e-6 <= part <= 1.0 + 1e-6) { return none }
  (@at(fraction), other.at(other_fraction))
}

pub fn legs(line: [Point]) -> List<Leg> {
  claim result.size == max(line.size - 1, 0)
  claim every i, leg in result { identical(leg, Leg { start: line[i], end: line[i + 1] }) }

  var found = List<Leg>()
  for i in 1..line.size { found.push(Leg { start: line[i - 1], end: line[i] }) }
  found
}

pub fn length(line: [Point]) -> F64 {
  var total = 0.0
  for leg in legs(line) { total += leg.length() }
  total
}

// Returns the mean of the points on the map, at sea level.
pub fn middle(points: [Point]) -> Point {
  var total = points[0].ground
  for point in points[1..] { total = total + point.ground }
  Point { ground: total.scale(1.0 / F64(points.size)), height: 0.0 }
}

// Returns how far the points go from their middle.
pub fn radius(points: [Point]) -> F64 {
  mean = middle(points)
  points.map(point => point.distance(mean)).max() else panic("there's a point")
}

// Returns the number of the point that's nearest to the middle of them all.
pub fn most_central(points: [Point]) -> Int {
  claim 0 <= result < points.size

  mean = middle(points)
  points.find_min_by(point => point.distance(mean)) else panic("there's a point")
}

// Whether `points` is the line with other points put between its own.
pub spec fn refines(points: [Point], line: [Point]) -> Bool {
  decreases points.size

  if line.size <= 1 { return identical(points, line) }
  points.size >= line.size
    and identical(points[points.size - 1], line[line.size - 1])
    and any end in 1..points.size { refines(points[..end], line[..line.size - 1]) }
}

// Returns how many legs `subdivide` makes of this one.
pub fn Leg.parts(self, max_length: F64, max_rise: F64) -> Int {
  needed = max(@length() / max_length, @start.rise(@end) / max_rise)
  max(needed.ceil().to_int() else panic("a leg's length is finite"), 1)
}

// Returns the same line with points added, so that no leg is longer than `max_length` or climbs
// more than `max_rise`.
pub fn subdivide(line: [Point], max_length: F64, max_rise: F64 = F64.infinity()) -> List<Point> {
  claim refines(result, line)

  var points = copy line.first_items(1)
  for done, leg in legs(line) {
    invariant refines(points, line.first_items(done + 1))

    parts = leg.parts(max_length, max_rise)
    for part in 1..parts { points.push(leg.at(F64(part) / F64(parts))) }

    points.push(leg.end)
  }

  points
}

// Drops the points that lie within a millimeter of a straight leg, such as those that `subdivide`
// added. This is the Douglas-Peucker algorithm, with the plain corners found first for speed.
pub fn simplify(line: [Point]) -> List<Point> {
  if line.size <= 2 { return copy line }

  var kept: List<Point> = [line[0]], start = 0, ends: List<Int> = [line.size - 1]
  for i in reverse 1..line.size - 1 {
    if worst_corner(line[i - 1..i + 2]) is not none { ends.push(i) }
  }

  while ends.last() is some(end) {
    if worst_corner(line[start..end + 1]) is some(corner) {
      ends.push(start + corner)
    } else {
      kept.push(line[end])
      start = end
      _ = ends.pop()
    }
  }

  kept
}

// Returns the point that's farthest from the straight way between the line's ends, unless they're
// all within a millimeter. Each is compared with the way that's left, so turning back is a corner.
fn worst_corner(line: [Point]) -> Int? {
  var worst: Int? = none, worst_error = 0.001, foot = line[0]
  for i in 1..line.size - 1 {
    foot = Leg { start: foot, end: line[line.size - 1] }.nearest(line[i], height_weight: 1.0)
    error = foot.distance(line[i]).hypot(foot.rise(line[i]))
    if error > worst_error {
      worst = i
      worst_error = error
    }
  }

  worst
}
