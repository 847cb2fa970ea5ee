// Turns the drawn lines into tracks that are ready to be woven.
import ./geo { Point }
import ./overpasses { Overpass }
import ./rests
import ./room { Room }
import ./spot { Limits }
import ./tracks { Track, points_of }

// `overpasses` has one for each place in the tracks' marks.
pub data Sampled { tracks: List<Track>, overpasses: List<Overpass> }

pub fn sample_all(lines: [List<Point>], limits: Limits, room: Room) -> Sampled {
  // Each track has all the points of its evened line, in order, and the same ends.
  claim result.tracks.size == lines.size
  claim every i, track in result.tracks {
    geo.refines(points_of(track.all_samples()), rests.evened(lines[i], limits, room))
  }

  claim every i, track in result.tracks { track.samples.size >= min(lines[i].size, 2) }

  var all = lines.map(line => rests.sample(line, limits, room))
  spec unmarked = all
  found = overpasses.mark_all(edit all, limits)
  prove every i, track in all {
    identical(points_of(track.all_samples()), points_of(unmarked[i].all_samples()))
  } by {
    rests.same_points(track.samples, unmarked[i].samples, track.rests)
  }

  for edit track in all { track = rests.gather_quiet(track, limits, room) }

  Sampled { tracks: all, overpasses: found }
}
