// Gathers a rest's samples around one of them, and proves that none is lost that way.
part of rests

// Returns a sample among its companions, in the order that they were drawn.
pub spec fn with_rest(sample: Sample, rest: GatheredRest?) -> [Sample] {
  around = rest else return [sample]
  around.companions[..around.earlier] + [sample] + around.companions[around.earlier..]
}

// Returns the samples with all their companions put back.
pub spec fn with_rests(samples: [Sample], rests: Map<Int, GatheredRest>) -> [Sample] {
  if samples.size == 0 { return [] }
  last = samples.size - 1
  with_rests(samples[..last], rests) + with_rest(samples[last], rests.get(last))
}

// Returns the track with each of these rests gathered around its center.
fn gather(track: Track, found: [SampledRest]) -> Track {
  // No sample is lost, added or put out of order.
  claim identical(result.all_samples(), track.all_samples())
  claim result.samples.size >= min(track.samples.size, 2)

  var samples = List<Sample>(), rests = Map<Int, GatheredRest>(), copied = 0, next = 0
  while copied < track.samples.size {
    invariant 0 <= copied <= track.samples.size and samples.size >= min(copied, 2)
    invariant every number, _ in rests { number < samples.size }
    invariant identical(
      with_rests(samples, rests),
      with_rests(track.samples[..copied], track.rests),
    )

    spec before = rests
    if found.get(next) is some(rest) and rest.first == copied {
      if copied == 0 { panic("a rest doesn't take the first sample") }
      for i in rest.first..rest.last + 1 {
        invariant every earlier in rest.first..i { not track.rests.has(earlier) }

        if track.rests.has(i) { panic("rests don't overlap") }
      }

      rests[samples.size] = GatheredRest {
        companions: track.samples[rest.first..rest.center]
          + track.samples[rest.center + 1..rest.last + 1],
        earlier: rest.center - rest.first,
      }

      proof later_rests_ignored(samples, before, rests)
      proof walking_on(track.samples, rest.first, rest.last + 1, track.rests)
      prove identical(
        with_rest(track.samples[rest.center], rests.get(samples.size)),
        track.samples[rest.first..rest.last + 1],
      )
      samples.push(track.samples[rest.center])
      copied = rest.last + 1
      next += 1
    } else {
      if track.rests.get(copied) is some(earlier) { rests[samples.size] = earlier }
      proof later_rests_ignored(samples, before, rests)
      samples.push(track.samples[copied])
      copied += 1
    }
  }

  Track { ..Track.new(samples), rests }
}

pub proof fn walking_on(samples: [Sample], start: Int, end: Int, rests: Map<Int, GatheredRest>) {
  require 0 <= start <= end <= samples.size, every i in start..end { not rests.has(i) }
  claim identical(
    with_rests(samples[..end], rests),
    with_rests(samples[..start], rests) + samples[start..end],
  )

  if start < end { walking_on(samples, start, end - 1, rests) }
}

proof fn later_rests_ignored(
  samples: [Sample],
  a: Map<Int, GatheredRest>,
  b: Map<Int, GatheredRest>,
) {
  require every i in 0..samples.size { identical(a.get(i), b.get(i)) }
  claim identical(with_rests(samples, a), with_rests(samples, b))

  if samples.size > 0 { later_rests_ignored(samples[..samples.size - 1], a, b) }
}

pub proof fn same_points(a: [Sample], b: [Sample], rests: Map<Int, GatheredRest>) {
  require identical(tracks.points_of(a), tracks.points_of(b))
  claim identical(tracks.points_of(with_rests(a, rests)), tracks.points_of(with_rests(b, rests)))

  if a.size > 0 { same_points(a[..a.size - 1], b[..b.size - 1], rests) }
}
