// Lays the hikes into one network, each along the trails of those before it where it can.
import ./draft { Draft }
import ./geo { Point }
import ./matching
import ./spot { Limits, Spot }
import ./tracks { Track }

// Each walk has the numbers of the spots that one hike passes.
pub data Weave { spots: List<Spot>, walks: List<List<Int>> }

pub fn weave(lines: [List<Point>], limits: Limits) -> Weave {
  var draft = Draft.new(limits), walks = List<List<Int>>()
  for track in tracks.sample_all(lines, limits) { walks.push(lay(edit draft, track)) }
  Weave { spots: draft.spots, walks }
}

fn lay(edit draft: Draft, track: Track) -> List<Int> {
  var walk = List<Int>()
  for stop in matching.plan(draft, track, walk, 0, track.samples.size) {
    draft.extend(edit walk, track.samples[stop.sample], stop.spot)
  }

  // A tiny hike can fit in one spot, but a route needs a segment.
  if walk.size == 1 {
    walk.clear()
    for sample in track.samples { draft.extend(edit walk, sample, none) }
  }

  walk
}
