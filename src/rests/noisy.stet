// A recording's heights can jitter by more than the gap during a rest, which would make it a knot
// of bridges. This evens out those heights, before anything else reads them.
part of rests

// Heights that turn less often than this may be a real climb, such as a tower.
const min_turns = 10

// A rest in an evened line, by the numbers of its positions. The hike climbs on the spot from
// `foot` to `top`, which are the same if it has no climb.
pub data Halt { arrival: Int, foot: Int, top: Int, leaving: Int }

pub data Evened { line: List<Point>, halts: List<Halt> }

// Returns the rests whose heights are to be evened out, in the order of the walk.
pub fn find_noisy(line: [Point], limits: Limits) -> List<DrawnRest> {
  find_drawn(line, limits).filter(rest => {
    rest.turns >= min_turns and millimeters(rest.span) > millimeters(limits.height_gap)
  })
}

// Makes each rest level, or else two levels with a climb between them, and adds its center.
pub fn even_out(drawn: [Point], noisy: [DrawnRest], limits: Limits) -> Evened {
  claim geo.refines(result.line, flattened(drawn, noisy, limits))

  positions = flattened(drawn, noisy, limits)
  var line = copy positions.first_items(1), halts = List<Halt>()
  for done, leg in geo.legs(positions) {
    invariant geo.refines(line, positions.first_items(done + 1))

    spec before = line
    if noisy.get(halts.size) is some(rest) and rest.central_leg == done {
      foot = line.size
      (from, to) = heights_around(drawn, rest, limits)
      line.push(Point { ..rest.center, height: from })
      if from != to { line.push(Point { ..rest.center, height: to }) }
      top = line.size - 1
      arrival = foot - 1 - (done - rest.arrival)
      halts.push(Halt { arrival, foot, top, leaving: top + (rest.leaving - done) })
    }

    line.push(leg.end)
    prove geo.refines(line[..before.size], positions[..done + 2][..done + 1])
  }

  Evened { line, halts }
}

fn flattened(drawn: [Point], noisy: [DrawnRest], limits: Limits) -> List<Point> {
  // No position moves on the map, and only those inside the rests move up or down.
  claim result.size == drawn.size
  claim every i, point in result { identical(point.ground, drawn[i].ground) }
  claim every i, point in result {
    identical(point, drawn[i]) or any rest in noisy { rest.arrival < i < rest.leaving }
  }

  var line = copy drawn
  for rest in noisy {
    (from, to) = heights_around(drawn, rest, limits)
    for i in rest.arrival + 1..rest.leaving {
      line[i].height = if i <= rest.central_leg { from } else { to }
    }
  }

  line
}

// Returns the heights that a rest gets before and after its center. They're the same if the hike
// arrives and leaves on the same ground.
fn heights_around(drawn: [Point], rest: DrawnRest, limits: Limits) -> (F64, F64) {
  (from, to) = (drawn[rest.arrival].height, drawn[rest.leaving].height)
  halfway = (from + to) / 2.0
  if (from - to).abs() <= limits.height_gap { (halfway, halfway) } else { (from, to) }
}
