// Finds the quiet rests and the flickers among a track's samples.
part of rests

// A device that holds its position keeps within this part of the tolerance.
const max_flicker = 0.05

// A flicker has this many steps, and goes this many times as far as it gets. Going somewhere and
// back, as up a tower, is only twice as far.
const flicker_steps = 3
const flicker_detour = 2.5

// A step counts as at least this many meters, so a drift that's slower than any walk is a flicker.
const min_step = 0.1

// Samples that already stand for a rest are left as they are.
fn find_quiet(track: Track, limits: Limits, room: Room) -> List<SampledRest> {
  var found = List<SampledRest>(), earliest = 1, arrival = 1, now = 1
  while now < track.samples.size - 1 {
    if track.rests.has(now) {
      arrival = now + 1
    } else if track.samples[now].point.distance(track.samples[arrival].point) > limits.tolerance {
      arrival = now
    } else if returns.is_retracing(track, arrival, now, limits) {
      points = track.samples[arrival..now + 1].map(sample => sample.point)
      rest = rest_around(track, arrival + geo.most_central(points), earliest, limits, room)
      found.push(rest)
      earliest = rest.last + 1
      now = max(now, rest.last)
      arrival = now + 1
    }

    now += 1
  }

  found
}

// A rest lasts from the hiker's first visit to its center until the last, which leaves out the way
// there and the way on.
fn rest_around(
  track: Track,
  center: Int,
  earliest: Int,
  limits: Limits,
  room: Room,
) -> SampledRest {
  require earliest <= center < track.samples.size - 1
  claim earliest <= result.first <= result.center <= result.last < track.samples.size - 1

  var spot = Spot.new(track.samples[center], limits)
  var rest = SampledRest { first: center, center, last: center }
  for direction in [-1, 1] {
    var i = center + direction
    while earliest <= i < track.samples.size - 1 and not track.rests.has(i) {
      distance = track.samples[i].point.distance(spot.point)
      if distance > max_stray * limits.tolerance or not spot.add(track.samples[i], room) { break }
      if distance <= tracks.sample_spacing(limits) {
        rest = SampledRest { first: min(rest.first, i), center, last: max(rest.last, i) }
      }

      i += direction
    }
  }

  rest
}

// Finds the rests whose jitter is too fine, or too brief, to add up to a bend on the map.
fn find_flickers(track: Track, limits: Limits) -> List<SampledRest> {
  var found = List<SampledRest>(), first = 1
  while first < track.samples.size - 1 {
    if flicker_end(track, first, limits) is some(last) {
      found.push(SampledRest { first, center: (first + last) / 2, last })
      first = last
    }

    first += 1
  }

  found
}

// Returns the last sample of the longest flicker that starts at `first` and fits in one spot.
fn flicker_end(track: Track, first: Int, limits: Limits) -> Int? {
  if track.rests.has(first) { return none }

  start = track.samples[first].point
  var heights = track.samples[first].layer, walked = 0.0, farthest = 0.0, last: Int? = none
  for i in first + 1..track.samples.size - 1 {
    (previous, sample) = (track.samples[i - 1].point, track.samples[i])
    farthest = max(farthest, start.distance(sample.point))
    if farthest > max_flicker * limits.tolerance or track.rests.has(i) { break }
    if heights.is_apart(sample.layer, millimeters(limits.height_gap)) { break }

    heights.join(sample.layer)
    walked += max(previous.distance(sample.point).hypot(previous.rise(sample.point)), min_step)
    extent = farthest.hypot(F64(heights.high - heights.low) / 1000.0)
    if i - first >= flicker_steps and walked >= flicker_detour * extent { last = i }
  }

  last
}
