// Lays the hikes into one network, each along the trails of those before it where it can.
import ./draft { Draft }
import ./forks
import ./geo { Point }
import ./matching { Stop }
import ./spot { Limits, Spot }
import ./tracks { Track }

// Each walk has the numbers of the spots that one hike passes.
pub data Weave { spots: List<Spot>, walks: List<List<Int>> }

pub fn weave(lines: [List<Point>], limits: Limits) -> Weave {
  var draft = Draft.new(limits), walks = List<List<Int>>()
  for track in tracks.sample_all(lines, limits) { walks.push(lay(edit draft, track)) }
  Weave { spots: draft.spots, walks }
}

fn lay(edit draft: Draft, track: Track) -> List<Int> {
  var walk = List<Int>()
  for stop in plan(draft, track, walk, 0, track.samples.size) {
    draft.extend(edit walk, track.samples[stop.sample], stop.spot)
  }

  // A tiny hike can fit in one spot, but a route needs a segment.
  if walk.size == 1 {
    walk.clear()
    for sample in track.samples { draft.extend(edit walk, sample, none) }
  }

  walk
}

// The first search finds which trails the hike follows, and the second fits it to them between the
// places where it really joins and leaves them.
fn plan(draft: Draft, track: Track, walk: [Int], first: Int, end: Int) -> List<Stop> {
  rough = matching.plan(draft, track, walk, first, end, Set())
  passing = forks.passing_samples(draft, track, rough)
  if passing.is_empty() { rough } else { matching.plan(draft, track, walk, first, end, passing) }
}
