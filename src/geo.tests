import random
import ./sketch { at, drawing, line }

fn leg(text: Str) -> Leg { legs(line(text))[0] }

test "distances match the published lengths of a degree" {
  origin = Point.from_degrees(0.0, 0.0, 0.0)
  expect origin.distance(Point.from_degrees(0.001, 0.0, 50.0)).is_near(111.319, 0.001)
  expect origin.distance(Point.from_degrees(0.0, 0.001, 0.0)).is_near(110.574, 0.001)

  north = Point.from_degrees(179.9995, 60.0, 0.0)
  expect north.distance(Point.from_degrees(-179.9995, 60.0, 0.0)).is_near(55.800, 0.001)
}

type Longitude = Int where -179_999_999 <= it <= 179_999_999
type Latitude = Int where -89_999_999 <= it <= 89_999_999

test "coordinates come back as they were given" (east: Longitude, north: Latitude) {
  longitude = F64(east) / 1e6
  latitude = F64(north) / 1e6
  expect Point.from_degrees(longitude, latitude, 12.5).coordinates() == [longitude, latitude, 12.5]
}

// Whether the degrees are the nearest to these billionths that have only so many decimals.
fn is_nearest(degrees: F64, billionths: Int, decimals: Decimals) -> Bool {
  step = Int(10).pow(9 - decimals)
  below = billionths.floor_div(step) * step
  [below, below + step].any(near => {
    2 * (near - billionths).abs() <= step and degrees == F64(near) / 1e9
  })
}

test "a rounded point is written at the nearest degrees, anywhere on the earth" (
  seed: u32,
  decimals: Decimals,
) {
  var rng = random.new(seed)
  for _ in 0..100 {
    east = rng.between(-180_000_000_000, 180_000_000_000)
    north = rng.between(-90_000_000_000, 90_000_000_000)
    point = Point.from_degrees(F64(east) / 1e9, F64(north) / 1e9, 12.345)
    [longitude, latitude, height] = point.rounded(decimals).coordinates()
    expect is_nearest(longitude, east, decimals) and is_nearest(latitude, north, decimals)
    expect height == 12.345
    expect point.distance(point.rounded(decimals)) <= max_rounding_shift(decimals)
  }
}

test "the room for rounding covers the middle of a cell at the equator" (decimals: Decimals) {
  half = 0.5 / F64(10).powi(decimals)
  point = Point.from_degrees(half, half, 0.0)
  expect 0.99 <= point.distance(point.rounded(decimals)) / max_rounding_shift(decimals) <= 1.0
}

fn written(positions: [[F64; 3]], decimals: Decimals?) -> Text {
  points = positions.map(given => Point.from_degrees(given[0], given[1], given[2]))
  "{rounded_line(points, decimals).map(point => point.coordinates())}"
}

test "degrees are rounded only once, and never to -0" {
  expect written([[8.000004996, -0.000004, 1.0], [-0.000004, 47.0, 1.0]], 5)
    == "[[8, 0, 1], [0, 47, 1]]"
}

test "the poles and the 180th meridian can be rounded to" {
  expect written([[179.999996, 89.999996, 1.0], [-179.999996, -89.999996, 1.0]], 5)
    == "[[180, 90, 1], [-180, -90, 1]]"
}

test "a rounded line drops repeats, but not a climb on the spot or a return" {
  given = [[8.0, 47.0, 1.0], [8.000001, 47.0, 1.0], [8.000002, 47.0, 9.0], [8.0, 47.0, 1.0]]
  expect written(given, 5) == "[[8, 47, 1], [8, 47, 9], [8, 47, 1]]"
}

test "a line that rounds to one position is still a line" {
  expect written([[8.0, 47.0, 1.0], [8.000003, 47.0, 1.0]], 5)
    == "[[8, 47, 1], [8, 47, 1.001], [8, 47, 1]]"
}

test "repeats are kept unless decimals are asked for" {
  expect written([[8.0, 47.0, 1.0], [8.0, 47.0, 1.0001]], none) == "[[8, 47, 1], [8, 47, 1]]"
}

test "the nearest point stays on the leg" {
  expect drawing([leg("0,0 100,0,10").nearest(at(30.0, 40.0))]) == "30,0,3"
  expect drawing([leg("0,0 100,0").nearest(at(130.0, 40.0))]) == "100,0"
  expect drawing([leg("5,5 5,5").nearest(at(30.0, 40.0))]) == "5,5"
  expect drawing([leg("0,0 0,0,20").nearest(at(3.0, 0.0, 7.0), height_weight: 1.0)]) == "0,0,7"
}

// A note may be kilometers from a leg that's long enough for the earth's curve to matter.
test "no point of a leg is nearer than the nearest" (seed: u32, has_height: Bool) {
  var rng = random.new(seed), points = List<Point>()
  size = F64(10).pow(5.0 * rng.float())
  for _ in 0..3 {
    points.push(
      at(0.7 * size * rng.float(), 0.7 * size * rng.float(), min(size, 9000.0) * rng.float())
    )
  }

  (long, target) = (Leg { start: points[0], end: points[1] }, points[2])
  weight = if has_height { 1.0 } else { 0.0 }
  found = long.nearest(target, weight)
  expect (long.start.distance(found) + found.distance(long.end)).is_near(long.length(), 1e-5 * size)
  for i in 0..=500 {
    other = long.at(F64(i) / 500.0)
    expect long.nearest(other, weight).distance(other) <= 0.001
    expect found.distance(target).hypot(weight * found.rise(target))
      <= other.distance(target).hypot(weight * other.rise(target)) + 0.001
  }
}

test "a crossing has each leg's own height" {
  (low, high) = leg("0,0 10,0").crossing(leg("4,-5,6 4,5,10")) else panic("they cross")
  expect drawing([low, high]) == "4,0 4,0,8"
  expect leg("0,0 10,0").crossing(leg("10,0 10,5")) is not none
  expect leg("0,0 10,0").crossing(leg("4,1 4,5")) is none
  expect leg("0,0 10,0").crossing(leg("0,1 10,1")) is none
}

test "subdividing limits both length and climb" {
  expect drawing(subdivide(line("0,0 9,0 9,0,4"), 4.0, 2.0)) == "0,0 3,0 6,0 9,0 9,0,2 9,0,4"
}

test "simplifying undoes subdividing" {
  drawn =
    line(each("0,0 90,0 90,70,5 90,90", "0,0 50,0 20,0", "0,0 9,0 0,9 0,0", "0,0 60000,70000"))
  expect simplify(subdivide(drawn, 7.0)) == drawn
}

test "simplifying keeps a stretch that doubles back along a straight line" {
  expect drawing(simplify(line("0,0 10,0 18,0 12,0 4,0 20,0"))) == "0,0 18,0 4,0 20,0"
}
