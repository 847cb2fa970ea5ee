import ./canvas { Canvas, Place }
import ./guarantees { build_checked }
import ./sketch { at, default_limits, hike, line }

test "a leveled height is the number that the sum would be read as" (millimeters: i16, offset: i8) {
  height = F64(millimeters) / 1000.0
  sum = (F64(Int(millimeters) + 100 * Int(offset)) / 1000.0).to_fixed(3).to_float()
  expect raised(Point { ..at(0.0, 0.0), height }, offset).height == sum
}

test "a hike's notes move with it, unless they have no elevation" {
  var given = hike(line("0,0 100,0,5"))
  for has_height in [true, false] {
    given.notes.push(Note { point: at(9.0, 9.0), has_height, properties: given.properties })
  }

  moved = apply([given], [Offset { decimeters: -25, reason: :against(0, 200) }])[0]
  expect moved.line == line("0,0,-2.5 100,0,2.5")
  expect moved.notes.map(note => note.point) == [at(9.0, 9.0, -2.5), at(9.0, 9.0)]
}

test "hikes that run together equally long are taken in input order, wherever they're drawn" {
  north = each(-3, 3)
  var given =
    ["0,{north} 600,{north}", "600,0,9 0,0,9", "0,1,5 600,1,5"].map(text => hike(line(text)))
  given[0].is_fixed = true
  given[1].is_fixed = true
  expect find_offsets(given, 20.0, default_limits)[2]
    == Offset { decimeters: -50, reason: :against(0, 600) }
}

// Each member walks one trail with a device of their own. It's the first hike that's the base.
test "leveling undoes the devices' offsets, so that a trail is on the map once" (seed: u32) {
  var canvas = Canvas.new(seed), trail = List<Place>()
  for i in 0..6 {
    trail.push(Place { x: 5.0 * F64(i), y: canvas.between(0.0, 3.0), z: canvas.between(0.0, 1.0) })
  }

  errors = List.filled_by(3, _ => canvas.between(-5.0, 5.0))
  given = errors.map(error => {
    hike(canvas.member_line(trail.map(place => Place { ..place, z: place.z + error }), 0.05))
  })

  gap = canvas.limits.height_gap
  chosen = find_offsets(given, 11.0 * gap, canvas.limits)
  for i, offset in chosen {
    expect offsets.meters(offset.decimeters).is_near((errors[0] - errors[i]) * gap, 0.2 * gap + 0.1)
  }

  leveled = apply(given, chosen).map(moved => copy moved.line)
  expect build_checked(leveled, canvas.limits).segments.size == 1
}

// These have rests, lifts and turns back, and keep wandering in and out of each other's tolerance.
test "any hikes can be leveled, at any limits" (seed: u32) {
  var canvas = Canvas.with_any_limits(seed), given = List<Hike>()
  for _ in 0..3 {
    var place = Place { x: 0.0, y: 0.0, z: 0.0 }, places = List<Place>()
    stray = canvas.between(0.0, 1.2)
    for _ in 0..canvas.count(2, 12) {
      (stride, jitter) = (canvas.between(-3.0, 12.0), max(canvas.between(-0.3, 0.7), 0.0))
      place = Place { x: place.x + stride, y: canvas.between(0.0, stray), z: 0.0 }
      for _ in 0..canvas.count(1, 3).pow(3) {
        (x, y) = (place.x + canvas.between(-jitter, jitter), place.y + canvas.between(0.0, jitter))
        places.push(Place { x, y, z: canvas.between(0.0, 2.0) })
      }
    }

    given.push(Hike { ..hike(canvas.line(places)), is_fixed: canvas.count(0, 3) == 0 })
  }

  limit = canvas.between(1.0, max(canvas.limits.height_gap, 1.5))
  for i, moved in apply(given, find_offsets(given, limit, canvas.limits)) {
    lift = moved.line[0].height - given[i].line[0].height
    expect lift.abs() <= if given[i].is_fixed { 0.0 } else { limit + 1e-8 }
    for j, point in given[i].line {
      expect moved.line[j].ground == point.ground
      expect moved.line[j].height.is_near(point.height + lift, 1e-8)
    }
  }
}
