// A recorded track jitters while the hiker rests, which can add up to kilometers in one place. This
// gathers each rest around one sample, so that it isn't taken for walking to and fro.
import ./returns
import ./spot { Limits, Sample, Spot }
import ./tracks { Companions, Track, with_rests }

// A hiker who goes more than this part of the tolerance from where they rested has walked on.
const max_stray = 0.6

// The samples `first..=last`, which all fit in a spot at the sample `center`.
data Rest { first: Int, center: Int, last: Int }

// The first and last samples are never part of a rest, so a track keeps at least two.
pub fn gather(track: Track, limits: Limits) -> Track {
  // No sample is lost, added or put out of order.
  claim identical(with_rests(result.samples, result.rests), track.samples)
  claim result.samples.size >= min(track.samples.size, 2)

  var samples = List<Sample>(), rests = Map<Int, Companions>(), copied = 0, arrival = 1, now = 1
  while now < track.samples.size - 1 {
    invariant 0 <= copied <= arrival <= now and arrival >= 1
    invariant every number, _ in rests { number < samples.size }
    invariant identical(with_rests(samples, rests), track.samples[..copied])

    if track.samples[now].point.distance(track.samples[arrival].point) > limits.tolerance {
      arrival = now
    } else if returns.is_retracing(track, arrival, now, limits) {
      rest = rest_around(track, most_central(track, arrival, now), max(copied, 1), limits)
      proof walking_on(samples, track.samples[copied..rest.first], rests)
      samples.extend(track.samples[copied..rest.first])
      spec before = rests
      rests[samples.size] = Companions {
        samples: track.samples[rest.first..rest.center]
          + track.samples[rest.center + 1..rest.last + 1],
        earlier: rest.center - rest.first,
      }

      proof later_rests_ignored(samples, before, rests)
      prove identical(with_rests(samples, rests), track.samples[..rest.first])
      prove identical(
        tracks.stay(track.samples[rest.center], rests.get(samples.size)),
        track.samples[rest.first..rest.last + 1],
      )
      samples.push(track.samples[rest.center])
      copied = rest.last + 1
      now = max(now, rest.last)
      arrival = now + 1
    }

    now += 1
  }

  proof walking_on(samples, track.samples[copied..], rests)
  samples.extend(track.samples[copied..])
  Track { ..Track.new(samples), rests }
}

fn most_central(track: Track, first: Int, last: Int) -> Int {
  claim first <= result <= last

  samples = track.samples[first..last + 1]
  var total = samples[0].point.ground
  for sample in samples[1..] { total = total + sample.point.ground }
  middle = total.scale(1.0 / F64(samples.size))
  first
    + (samples.find_min_by(sample => (sample.point.ground - middle).length())
      else panic("there's a sample"))
}

// A rest lasts from the hiker's first visit to its center until the last, which leaves out the way
// there and the way on.
fn rest_around(track: Track, center: Int, earliest: Int, limits: Limits) -> Rest {
  require earliest <= center < track.samples.size - 1
  claim earliest <= result.first <= result.center <= result.last < track.samples.size - 1

  var spot = Spot.new(track.samples[center], limits)
  var rest = Rest { first: center, center, last: center }
  for direction in [-1, 1] {
    var i = center + direction
    while earliest <= i < track.samples.size - 1 {
      distance = track.samples[i].point.distance(spot.point)
      if distance > max_stray * limits.tolerance or not spot.add(track.samples[i]) { break }
      if distance <= tracks.sample_spacing(limits) {
        rest = Rest { first: min(rest.first, i), center, last: max(rest.last, i) }
      }

      i += direction
    }
  }

  rest
}

proof fn walking_on(samples: [Sample], more: [Sample], rests: Map<Int, Companions>) {
  require every number, _ in rests { number < samples.size }
  claim identical(with_rests(samples + more, rests), with_rests(samples, rests) + more)

  if more.size > 0 { walking_on(samples, more[..more.size - 1], rests) }
}

proof fn later_rests_ignored(samples: [Sample], a: Map<Int, Companions>, b: Map<Int, Companions>) {
  require every i in 0..samples.size { identical(a.get(i), b.get(i)) }
  claim identical(with_rests(samples, a), with_rests(samples, b))

  if samples.size > 0 { later_rests_ignored(samples[..samples.size - 1], a, b) }
}
