// A recording's heights can jitter by more than the gap during a rest, which would make it a knot
// of bridges. This evens out those heights, before anything else reads them.
import ./geo { Point }
import ./level
import ./spot { Limits }
import ./stays { Stay }

// Heights that turn less often than this may be a real climb, such as a tower.
const min_turns = 10

// `span` is from the lowest turn of its heights to the highest.
pub data NoisyRest { stay: Stay, span: F64 }

// A rest in an evened line, by the numbers of its positions. The hike climbs on the spot from
// `foot` to `top`, which are the same if it has no climb.
pub data Halt { arrival: Int, foot: Int, top: Int, leaving: Int }

pub data Evened { line: List<Point>, halts: List<Halt> }

// Returns the rests whose heights are to be evened out, in the order of the walk.
pub fn noisy_rests(line: [Point], limits: Limits) -> List<NoisyRest> {
  stays.find(line, limits).filter_map(stay => {
    turns = turning_heights(line[stay.arrival..stay.leaving + 1])
    span = (try turns.max()) - (try turns.min())
    is_noisy =
      turns.size >= min_turns and level.millimeters(span) > level.millimeters(limits.height_gap)
    if is_noisy { NoisyRest { stay, span } } else { none }
  })
}

// Returns the heights at which the line turns from rising to falling, or back.
fn turning_heights(line: [Point]) -> List<F64> {
  var heights = line.map(point => point.height), turns = List<F64>()
  heights.dedup()
  for i in 1..heights.size - 1 {
    if (heights[i - 1] < heights[i]) != (heights[i] < heights[i + 1]) { turns.push(heights[i]) }
  }

  turns
}

// Makes each rest level, or else two levels with a climb between them, and adds its center.
pub fn even_out(drawn: [Point], noisy: [NoisyRest], limits: Limits) -> Evened {
  claim geo.refines(result.line, leveled(drawn, noisy, limits))

  positions = leveled(drawn, noisy, limits)
  var line = copy positions.first_items(1), halts = List<Halt>()
  for done, leg in geo.legs(positions) {
    invariant geo.refines(line, positions.first_items(done + 1))

    spec before = line
    if noisy.get(halts.size)?.stay is some(stay) and stay.central_leg == done {
      foot = line.size
      (from, to) = levels(drawn, stay, limits)
      line.push(Point { ..stay.center, height: from })
      if from != to { line.push(Point { ..stay.center, height: to }) }
      top = line.size - 1
      arrival = foot - 1 - (done - stay.arrival)
      halts.push(Halt { arrival, foot, top, leaving: top + (stay.leaving - done) })
    }

    line.push(leg.end)
    prove geo.refines(line[..before.size], positions[..done + 2][..done + 1])
  }

  Evened { line, halts }
}

fn leveled(drawn: [Point], noisy: [NoisyRest], limits: Limits) -> List<Point> {
  // No position moves on the map, and only those inside the rests move up or down.
  claim result.size == drawn.size
  claim every i, point in result { identical(point.ground, drawn[i].ground) }
  claim every i, point in result {
    identical(point, drawn[i]) or any rest in noisy { rest.stay.arrival < i < rest.stay.leaving }
  }

  var line = copy drawn
  for rest in noisy {
    (from, to) = levels(drawn, rest.stay, limits)
    for i in rest.stay.arrival + 1..rest.stay.leaving {
      line[i].height = if i <= rest.stay.central_leg { from } else { to }
    }
  }

  line
}

// Returns the heights that a rest gets before and after its center. They're the same if the hike
// arrives and leaves on the same ground.
fn levels(drawn: [Point], stay: Stay, limits: Limits) -> (F64, F64) {
  (from, to) = (drawn[stay.arrival].height, drawn[stay.leaving].height)
  halfway = (from + to) / 2.0
  if (from - to).abs() <= limits.height_gap { (halfway, halfway) } else { (from, to) }
}
