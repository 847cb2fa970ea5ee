// A recording's heights can jitter by more than the gap during a rest, which would make it a knot
// of bridges. This evens out those heights, before anything else reads them.
part of rests

// Heights that turn less often than this may be a real climb, such as a tower.
const min_turns = 10

// Returns the rests whose heights are to be evened out, in the order of the walk.
pub fn find_noisy(line: [Point], limits: Limits, room: Room) -> List<DrawnRest> {
  find_drawn(line, limits, room).filter(rest => {
    rest.turns >= min_turns and millimeters(rest.span) > millimeters(limits.height_gap)
  })
}

// Returns the line with the heights of its noisy rests evened out.
pub fn evened(drawn: [Point], limits: Limits, room: Room) -> List<Point> {
  even_out(drawn, find_noisy(drawn, limits, room), limits)
}

// Makes each rest flat, or else flat on each side of a climb, and adds its center.
pub fn even_out(drawn: [Point], noisy: [DrawnRest], limits: Limits) -> List<Point> {
  claim geo.refines(result, flattened(drawn, noisy, limits))

  positions = flattened(drawn, noisy, limits)
  var line = copy positions.first_items(1), next = 0
  for done, leg in geo.legs(positions) {
    invariant geo.refines(line, positions.first_items(done + 1))

    spec before = line
    if noisy.get(next) is some(rest) and rest.central_leg == done {
      line.append(centers(drawn, rest, limits))
      next += 1
    }

    line.push(leg.end)
    prove geo.refines(line[..before.size], positions[..done + 2][..done + 1])
  }

  line
}

// Returns the rest's center, or the start and the end of its climb there.
fn centers(drawn: [Point], rest: DrawnRest, limits: Limits) -> List<Point> {
  (from, to) = heights_around(drawn, rest, limits)
  start = Point { ..rest.center, height: from }
  if from == to { [start] } else { [start, Point { ..start, height: to }] }
}

fn flattened(drawn: [Point], noisy: [DrawnRest], limits: Limits) -> List<Point> {
  // No position moves on the map, and only those inside the rests move up or down.
  claim result.size == drawn.size
  claim every i, point in result { identical(point.ground, drawn[i].ground) }
  claim every i, point in result {
    identical(point, drawn[i]) or any rest in noisy { rest.arrival < i < rest.leaving }
  }

  var line = copy drawn
  for rest in noisy {
    (from, to) = heights_around(drawn, rest, limits)
    for i in rest.arrival + 1..rest.leaving {
      line[i].height = if i <= rest.central_leg { from } else { to }
    }
  }

  line
}

// Returns the heights that a rest gets before and after its center. They're the same if the hike
// arrives and leaves on the same ground.
fn heights_around(drawn: [Point], rest: DrawnRest, limits: Limits) -> (F64, F64) {
  (from, to) = (drawn[rest.arrival].height, drawn[rest.leaving].height)
  halfway = (from + to) / 2.0
  if (from - to).abs() <= limits.height_gap { (halfway, halfway) } else { (from, to) }
}

// Finds the noisy rests again among the samples of `line`, which is the drawn line once they're
// evened out. One with a climb is gathered at each end of that.
fn noisy_samples(
  drawn: [Point],
  noisy: [DrawnRest],
  line: [Point],
  limits: Limits,
) -> List<SampledRest> {
  // This has the number of each position's sample.
  var numbers: List<Int> = [0]
  for i, leg in geo.legs(line) {
    numbers.push(numbers[i] + leg.parts(tracks.sample_spacing(limits), tracks.sample_rise(limits)))
  }

  // The positions of `line` are ahead of the drawn ones by the centers that have been added.
  var found = List<SampledRest>(), added = 0
  for rest in noisy {
    (first, foot) = (numbers[rest.arrival + added] + 1, numbers[rest.central_leg + added + 1])
    added += centers(drawn, rest, limits).size
    (top, last) = (numbers[rest.central_leg + added], numbers[rest.leaving + added] - 1)
    if foot == top {
      found.push(SampledRest { first, center: foot, last })
    } else {
      found.push(SampledRest { first, center: foot, last: foot })
      found.push(SampledRest { first: top, center: top, last })
    }
  }

  found
}
