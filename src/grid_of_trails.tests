// Members walk a known grid of trails, and the network should be that grid. It has 4 by 4
// crossroads, 150 m apart on a hillside.
import random
import ./building
import ./geo { Leg, Point }
import ./network { Network }
import ./sketch { at, default_limits, hike }

// `trails` has the middle of each trail that somebody walked, in units of 75 m.
data Survey { network: Network, trails: Set<(Int, Int)> }

fn survey(seed: Int) -> Survey {
  var rng = random.new(seed), lines = List<List<Point>>(), trails = Set<(Int, Int)>()
  for _ in 0..6 {
    var x = rng.below(4), y = rng.below(4), line: List<Point> = [draw(edit rng, F64(x), F64(y))]
    for _ in 0..8 {
      (east, north) = rng.choice([(1, 0), (-1, 0), (0, 1), (0, -1)].filter(((east, north)) => {
        0 <= x + east < 4 and 0 <= y + north < 4
      })) else panic("every crossroads has a trail")

      trails.add((2 * x + east, 2 * y + north))

      parts = rng.between(4, 12)
      for part in 1..=parts {
        fraction = F64(part) / F64(parts)
        line.push(draw(edit rng, F64(x) + F64(east) * fraction, F64(y) + F64(north) * fraction))
      }

      x += east
      y += north
    }

    lines.push(line)
  }

  Survey { network: building.build(lines.map(line => hike(line)), default_limits), trails }
}

// Members are up to 3 m off in each direction, and up to 1 m in height.
fn draw(edit rng: random.Rng, x: F64, y: F64) -> Point {
  east = 150.0 * x + 6.0 * rng.float() - 3.0
  north = 150.0 * y + 6.0 * rng.float() - 3.0
  at(east, north, 0.08 * east + rng.float())
}

test "each trail is on the map once" (seed: u32) {
  found = survey(seed)
  for (x, y) in found.trails {
    (east, north) = (75.0 * F64(x), 75.0 * F64(y))
    gate = Leg { start: at(east - 20.0, north - 20.0), end: at(east + 20.0, north + 20.0) }
    passing = found.network.segments.filter(segment => {
      geo.legs(segment.line).any(leg => leg.crossing(gate) is not none)
    })

    expect passing.size == 1
  }
}

// Lines that are drawn this loosely can really part a little before their crossroads, and then a
// second junction can't be merged with the first without moving some point too far.
test "99% of junctions are alone at their crossroads, and within 15 m of it" {
  var junction_count = 0, misplaced = 0
  for seed in 0..60 {
    var taken = Set<Int>()
    for junction in survey(seed).network.junctions {
      junction_count += 1
      crossroads = List
        .filled_by(16, i => at(150.0 * F64(i / 4), 150.0 * F64(i % 4)))
        .find_where(point => point.distance(junction) <= 15.0)
      if crossroads is some(number) and not taken.has(number) {
        taken.add(number)
      } else {
        misplaced += 1
      }
    }
  }

  expect misplaced * 100 <= junction_count
}
