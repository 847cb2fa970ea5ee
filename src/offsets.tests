import random

data Run { length: Int, difference: Difference }

// The keys are a hike and the other that it runs with.
type Runs = Map<(Int, Int), Run>

fn chosen(is_fixed: [Bool], limit: F64, runs: Runs) -> List<Offset> {
  choose(
    is_fixed,
    limit,
    (hike, other) => runs.get((hike, other))?.length,
    (hike, other) => runs.get((hike, other))?.difference else panic("they don't run together"),
  )
}

fn steady(length: Int, millimeters: Int) -> Run {
  Run { length, difference: Difference { millimeters, is_steady: true } }
}

test "an offset is rounded before it's compared with the limit" {
  (millimeters, limit, expected) = each(
    (20_049, 20.0, Offset { decimeters: -200, reason: :against(0, 300) }),
    (-20_050, 20.0, Offset { reason: :needs(0, 201) }),
    (4_960, 4.97, Offset { reason: :needs(0, -50) }),
    (-1_100, 1.1, Offset { decimeters: 11, reason: :against(0, 300) }),
  )
  runs = Map.of_pairs([((1, 0), steady(300, millimeters))])
  expect chosen([false, false], limit, runs)[1] == expected
}

test "small differences can't add up to more than the limit" {
  runs = Map.of_pairs([((1, 0), steady(300, 6_000)), ((2, 1), steady(300, 6_000))])
  expect chosen([false, false, false], 10.0, runs)[2] == Offset { reason: :needs(1, -120) }
}

// Follows the three steps of the rule as they're worded, and looks at every pair in each round.
fn plain_offsets(is_fixed: [Bool], limit: F64, runs: Runs) -> List<Offset> {
  hikes = List.filled_by(is_fixed.size, i => i)
  var settled = Map<Int, Offset>()
  for hike in hikes.filter(i => is_fixed[i]) { settled[hike] = Offset { reason: :fixed } }
  while hikes.first_where(i => not settled.has(i)) is some(first) {
    var best = (first, Offset { reason: :base }), best_length = 0, first_length = 0
    for hike in hikes.filter(i => not settled.has(i)) {
      for other in hikes {
        Run { length, difference } = runs.get((hike, other)) else continue
        from = settled.get(other) else continue
        exact = F64(100 * from.decimeters - difference.millimeters) / 100.0
        decimeters = exact.round().to_int() else panic("it's finite")
        if difference.is_steady and F64(decimeters.abs()) <= 10.0 * limit {
          if length <= best_length { continue }
          best = (hike, Offset { decimeters, reason: :against(other, length) })
          best_length = length
        } else if hike == first and best_length == 0 and length > first_length {
          best.1.reason = if difference.is_steady {
            :needs(other, decimeters)
          } else {
            :unsteady(other)
          }

          first_length = length
        }
      }
    }

    settled[best.0] = best.1
  }

  hikes.map(hike => settled.get(hike) else panic("they're all settled"))
}

// There are few lengths, so that ties are common.
test "the offsets are those that the three steps give" (seed: u32) {
  var rng = random.new(seed), runs = Runs()
  is_fixed = List.filled_by(rng.between(1, 8), _ => rng.chance(0.2))
  density = rng.float()
  for hike in 0..is_fixed.size {
    for other in 0..is_fixed.size {
      if hike == other or not rng.chance(density) { continue }
      difference = Difference {
        millimeters: 10 * rng.between(-900, 900),
        is_steady: rng.chance(0.7),
      }

      runs[(hike, other)] = Run { length: 200 * rng.between(1, 4), difference }
    }
  }

  limit = F64(rng.between(1, 12))
  expect chosen(is_fixed, limit, runs) == plain_offsets(is_fixed, limit, runs)
}
