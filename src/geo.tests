import random
import ./sketch { at, drawing, line }

fn leg(text: Str) -> Leg { legs(line(text))[0] }

test "distances match the published lengths of a degree" {
  origin = Point.from_degrees(0.0, 0.0, 0.0)
  expect origin.distance(Point.from_degrees(0.001, 0.0, 50.0)).is_near(111.319, 0.001)
  expect origin.distance(Point.from_degrees(0.0, 0.001, 0.0)).is_near(110.574, 0.001)

  north = Point.from_degrees(179.9995, 60.0, 0.0)
  expect north.distance(Point.from_degrees(-179.9995, 60.0, 0.0)).is_near(55.800, 0.001)
}

type Longitude = Int where -179_999_999 <= it <= 179_999_999
type Latitude = Int where -89_999_999 <= it <= 89_999_999

test "coordinates come back as they were given" (east: Longitude, north: Latitude) {
  longitude = F64(east) / 1e6
  latitude = F64(north) / 1e6
  expect Point.from_degrees(longitude, latitude, 12.5).coordinates() == [longitude, latitude, 12.5]
}

test "the nearest point stays on the leg" {
  expect drawing([leg("0,0 100,0,10").nearest(at(30.0, 40.0))]) == "30,0,3"
  expect drawing([leg("0,0 100,0").nearest(at(130.0, 40.0))]) == "100,0"
  expect drawing([leg("5,5 5,5").nearest(at(30.0, 40.0))]) == "5,5"
  expect drawing([leg("0,0 0,0,20").nearest(at(3.0, 0.0, 7.0), height_weight: 1.0)]) == "0,0,7"
}

// A note may be kilometers from a leg that's long enough for the earth's curve to matter.
test "no point of a leg is nearer than the nearest" (seed: u32, has_height: Bool) {
  var rng = random.new(seed), points = List<Point>()
  size = F64(10).pow(5.0 * rng.float())
  for _ in 0..3 {
    points.push(
      at(0.7 * size * rng.float(), 0.7 * size * rng.float(), min(size, 9000.0) * rng.float())
    )
  }

  (long, target) = (Leg { start: points[0], end: points[1] }, points[2])
  weight = if has_height { 1.0 } else { 0.0 }
  found = long.nearest(target, weight)
  expect (long.start.distance(found) + found.distance(long.end)).is_near(long.length(), 1e-5 * size)
  for i in 0..=500 {
    other = long.at(F64(i) / 500.0)
    expect long.nearest(other, weight).distance(other) <= 0.001
    expect found.distance(target).hypot(weight * found.rise(target))
      <= other.distance(target).hypot(weight * other.rise(target)) + 0.001
  }
}

test "a crossing has each leg's own height" {
  (low, high) = leg("0,0 10,0").crossing(leg("4,-5,6 4,5,10")) else panic("they cross")
  expect drawing([low, high]) == "4,0 4,0,8"
  expect leg("0,0 10,0").crossing(leg("10,0 10,5")) is not none
  expect leg("0,0 10,0").crossing(leg("4,1 4,5")) is none
  expect leg("0,0 10,0").crossing(leg("0,1 10,1")) is none
}

test "subdividing limits both length and climb" {
  expect drawing(subdivide(line("0,0 9,0 9,0,4"), 4.0, 2.0)) == "0,0 3,0 6,0 9,0 9,0,2 9,0,4"
}

test "simplifying undoes subdividing" {
  drawn =
    line(each("0,0 90,0 90,70,5 90,90", "0,0 50,0 20,0", "0,0 9,0 0,9 0,0", "0,0 60000,70000"))
  expect simplify(subdivide(drawn, 7.0)) == drawn
}

test "simplifying keeps a stretch that doubles back along a straight line" {
  expect drawing(simplify(line("0,0 10,0 18,0 12,0 4,0 20,0"))) == "0,0 18,0 4,0 20,0"
}
