import ./sketch { at }

test "nothing within the radius is missed" (places: List<(i8, i8)>, east: i8, north: i8) {
  points = places.map(((x, y)) => at(F64(x), F64(y)))
  var grid = Grid.new<Int>(30.0)
  for i, point in points { grid.add(point, i) }

  center = at(F64(east), F64(north))
  var found = Set<Int>()
  grid.each_near(center, i => found.add(i))
  for i, point in points { expect found.has(i) or point.distance(center) > 30.0 }
}
