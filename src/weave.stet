// Lays the hikes into one network, each along the trails of those before it where it can.
import ./arms { Arms }
import ./draft { Draft }
import ./forks
import ./journal { Journal, Pins }
import ./junctions
import ./matching { Stop }
import ./mesh { Mesh }
import ./order
import ./returns
import ./room { Room }
import ./spot { Limits }
import ./tracks { Track }

// A piece is planned with this many tolerances of what follows, so that its end suits the next.
const look_ahead = 12.0

// Keeps to the journal where it can, and then replaces it.
pub fn weave(gathered: [Track], limits: Limits, room: Room, edit journal: Journal) -> Mesh {
  proved require every track in gathered { track.samples.size >= 2 }
  claim result.walks.size == gathered.size
  claim every i, track in gathered {
    order.carries(result.spots, result.walks[i], track.all_samples())
  }

  claim every spot in result.spots { identical(spot.limits, limits) }

  earlier = replace(edit journal, Journal.new())
  var draft = Draft.new(limits, room), walks = List<List<Int>>()
  for done, track in gathered {
    invariant walks.size == done and identical(draft.limits, limits)

    // Laying a hike takes no sample from those before it.
    invariant every i, walk in walks { order.carries(draft.spots, walk, gathered[i].all_samples()) }

    spec before = draft.spots
    laid = lay(edit draft, track, earlier, edit journal)
    prove every i, walk in walks {
      order.carries(draft.spots, walk, gathered[i].all_samples())
    } by {
      order.growing(before, draft.spots, walk, gathered[i].all_samples())
    }

    walks.push(laid)
  }

  var woven = Mesh.new(
    limits,
    room,
    draft.spots,
    walks,
    proof_only(gathered.map(track => track.all_samples())),
  )
  junctions.join_contacts(edit woven, limits)
  junctions.collapse_short_segments(edit woven, limits)
  woven
}

fn lay(edit draft: Draft, track: Track, earlier: Journal, edit journal: Journal) -> List<Int> {
  // The walk keeps every sample in order, and no earlier hike loses any.
  claim track.is_laid(draft.spots, result, track.samples.size)
  claim order.grows(old draft.spots, draft.spots) and identical(draft.limits, old draft.limits)
  claim if track.samples.size >= 2 { result.size >= 2 and result[0] != result[1] }

  journal.begin_hike()
  var walk = List<Int>(), first = 0
  while first < track.samples.size {
    // Each piece carries on from the sample after the last one's.
    invariant track.is_laid(draft.spots, walk, first)
    invariant order.grows(old draft.spots, draft.spots) and (walk.size < 2 or walk[0] != walk[1])

    last = returns.piece_end(track, first, draft.limits)
    ahead = track.along[last] + look_ahead * draft.limits.tolerance
    end = last + 1 + track.along[last + 1..].partition_point(along => along <= ahead)
    pins = journal.pins(earlier, draft, track, first, last)
    stops = plan(draft, track, walk, first, last, end, pins)
    for done, stop in stops {
      invariant done == 0 or stops[done - 1].sample <= last
      invariant track.is_laid(
        draft.spots,
        walk,
        if done == 0 { first } else { stops[done - 1].sample + 1 },
      )
      invariant order.grows(old draft.spots, draft.spots) and (walk.size < 2 or walk[0] != walk[1])

      if stop.sample > last { break }
      draft.extend(edit walk, track, stop.sample, stop.spot)
      journal.add(stop.sample, walk[walk.size - 1])
    }

    first = last + 1
  }

  // A tiny hike can fit in one spot, but a route needs a segment.
  if walk.size == 1 {
    walk.clear()
    journal.clear_hike()
    for i in 0..track.samples.size {
      invariant track.is_laid(draft.spots, walk, i) and walk.size == i

      draft.extend(edit walk, track, i, none)
      journal.add(i, walk[i])
    }
  }

  walk
}

// Plans the piece `first..=last`, and what follows it up to `end`. The first search finds which
// trails the hike follows, and the second fits it to them between the places where it really joins
// and leaves them.
fn plan(
  draft: Draft,
  track: Track,
  walk: [Int],
  first: Int,
  last: Int,
  end: Int,
  pins: Pins,
) -> List<Stop> {
  claim matching.covers(result, first, end)

  var arms = Arms.new(draft, track, last)
  rough = search(draft, track, walk, first, end, pins, edit arms, Set())
  passing = forks.passing_samples(draft, track, rough)
  if passing.all(sample => pins.has(sample)) { return rough }
  search(draft, track, walk, first, end, pins, edit arms, passing)
}

// Searches until no spot has two arms of a switchback. That ends, since it only goes round again
// if another spot has got its owner. The samples in `kept_off` get new trail, unless
// they're pinned.
fn search(
  draft: Draft,
  track: Track,
  walk: [Int],
  first: Int,
  end: Int,
  pins: Pins,
  edit arms: Arms,
  kept_off: Set<Int>,
) -> List<Stop> {
  claim matching.covers(result, first, end)

  loop {
    stops = matching.plan(draft, track, walk, first, end, pins, (sample, spot) => {
      not kept_off.has(sample) and arms.allows(sample, spot)
    })

    arms.assign(stops)
    planned = stops.filter(stop => not pins.has(stop.sample))
    if planned.all(stop => arms.allows(stop.sample, stop.spot else return true)) { return stops }
  }
}
