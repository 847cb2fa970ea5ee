// A recorded track jitters while the hiker rests, which can add up to kilometers in one place. This
// gathers each rest around one sample, so that it isn't taken for walking to and fro.
import ./geo
import ./returns
import ./spot { Limits, Spot }
import ./tracks { Rest, Track }

// A hiker who goes more than this part of the tolerance from where they rested has walked on.
pub const max_stray = 0.6

// The first and last samples are never part of a rest, so a track keeps at least two.
pub fn gather(track: Track, limits: Limits) -> Track {
  // No sample is lost, added or put out of order.
  claim identical(result.all_samples(), track.all_samples())
  claim result.samples.size >= min(track.samples.size, 2)

  track.gathered(find(track, limits))
}

// Samples that already stand for a rest are left as they are.
fn find(track: Track, limits: Limits) -> List<Rest> {
  var found = List<Rest>(), earliest = 1, arrival = 1, now = 1
  while now < track.samples.size - 1 {
    if track.rests.has(now) {
      arrival = now + 1
    } else if track.samples[now].point.distance(track.samples[arrival].point) > limits.tolerance {
      arrival = now
    } else if returns.is_retracing(track, arrival, now, limits) {
      points = track.samples[arrival..now + 1].map(sample => sample.point)
      rest = rest_around(track, arrival + geo.most_central(points), earliest, limits)
      found.push(rest)
      earliest = rest.last + 1
      now = max(now, rest.last)
      arrival = now + 1
    }

    now += 1
  }

  found
}

// A rest lasts from the hiker's first visit to its center until the last, which leaves out the way
// there and the way on.
fn rest_around(track: Track, center: Int, earliest: Int, limits: Limits) -> Rest {
  require earliest <= center < track.samples.size - 1
  claim earliest <= result.first <= result.center <= result.last < track.samples.size - 1

  var spot = Spot.new(track.samples[center], limits)
  var rest = Rest { first: center, center, last: center }
  for direction in [-1, 1] {
    var i = center + direction
    while earliest <= i < track.samples.size - 1 and not track.rests.has(i) {
      distance = track.samples[i].point.distance(spot.point)
      if distance > max_stray * limits.tolerance or not spot.add(track.samples[i]) { break }
      if distance <= tracks.sample_spacing(limits) {
        rest = Rest { first: min(rest.first, i), center, last: max(rest.last, i) }
      }

      i += direction
    }
  }

  rest
}
