// What it means for a walk to keep a hike whole and in order, and the changes that preserve that.
import ./spot { Sample, Spot }

// Whether the walk and the samples can be gone through side by side, from start to end and never
// backward, so that the spot at hand always holds the sample at hand. So no sample is left out or
// moved ahead of another, and the walk goes nowhere that the hike didn't.
pub spec fn carries(spots: [Spot], walk: [Int], samples: [Sample]) -> Bool {
  decreases walk.size + samples.size

  if walk.size == 0 or samples.size == 0 { return walk.size == 0 and samples.size == 0 }

  spot = walk[walk.size - 1]
  shorter = walk[..walk.size - 1]
  fewer = samples[..samples.size - 1]
  0 <= spot < spots.size
    and spots[spot].holds(samples[samples.size - 1])
    and (carries(spots, shorter, samples)
      or carries(spots, walk, fewer)
      or carries(spots, shorter, fewer))
}

// Whether every spot still holds all that it did.
pub spec fn grows(before: [Spot], after: [Spot]) -> Bool {
  before.size <= after.size and every i, spot in before { after[i].holds_all(spot.samples) }
}

// Returns the walk once it has gone to the spot, unless it's there already.
pub spec fn stepped(walk: [Int], spot: Int) -> [Int] {
  if walk.last() == spot { walk } else { walk + [spot] }
}

// Each spot of a walk may be replaced by one that holds all its samples.
pub proof fn replacing(
  spots: [Spot],
  walk: [Int],
  new_spots: [Spot],
  new_walk: [Int],
  samples: [Sample],
) {
  require carries(spots, walk, samples), new_walk.size == walk.size
  require every i, spot in walk {
    if 0 <= spot < spots.size {
      0 <= new_walk[i] < new_spots.size and new_spots[new_walk[i]].holds_all(spots[spot].samples)
    }
  }

  decreases walk.size + samples.size
  claim carries(new_spots, new_walk, samples)

  if walk.size == 0 { return }
  shorter = walk[..walk.size - 1]
  new_shorter = new_walk[..walk.size - 1]
  fewer = samples[..samples.size - 1]
  if carries(spots, shorter, samples) {
    replacing(spots, shorter, new_spots, new_shorter, samples)
  } else if carries(spots, walk, fewer) {
    replacing(spots, walk, new_spots, new_walk, fewer)
  } else {
    replacing(spots, shorter, new_spots, new_shorter, fewer)
  }
}

pub proof fn growing(before: [Spot], after: [Spot], walk: [Int], samples: [Sample]) {
  require grows(before, after)
  claim if carries(before, walk, samples) { carries(after, walk, samples) }
}

// A walk may go to a spot that holds the next few samples.
pub proof fn advancing(spots: [Spot], walk: [Int], samples: [Sample], spot: Int, more: [Sample]) {
  require carries(spots, walk, samples), more.size > 0
  require 0 <= spot < spots.size, spots[spot].holds_all(more)
  claim carries(spots, stepped(walk, spot), samples + more)

  if more.size > 1 { advancing(spots, walk, samples, spot, more[..more.size - 1]) }
}

// A spot that a walk names twice in a row is needed only once.
pub proof fn deduping(spots: [Spot], walk: [Int], samples: [Sample]) {
  require carries(spots, walk, samples)
  decreases walk.size + samples.size
  claim carries(spots, walk.deduped(), samples)

  if walk.size == 0 { return }
  shorter = walk[..walk.size - 1]
  fewer = samples[..samples.size - 1]
  if carries(spots, shorter, samples) {
    deduping(spots, shorter, samples)
  } else if carries(spots, walk, fewer) {
    deduping(spots, walk, fewer)
  } else {
    deduping(spots, shorter, fewer)
  }
}
