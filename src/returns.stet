// Finds where a hike comes back over its own ground. The search only sees trails that are already
// in the draft, so the way out has to be laid before the way back is planned.
import ./geo { Point }
import ./grid { Grid }
import ./spot { Limits }
import ./tracks { Track }

// A walk that comes back past itself after climbing steadily at this grade or more has gone round a
// switchback. One that retraces its steps comes back at the height it left.
pub const switchback_grade = 1.0 / 30.0

// A walk that's back near itself within this distance has just gone round a bend. That's also too
// short a climb to tell from errors in the heights.
pub fn longest_bend(limits: Limits) -> F64 { 3.0 * limits.tolerance }

// Returns the last sample of the longest piece from `first` on that doesn't retrace itself. That's
// the point where the hike turns back, or the far side of a loop.
pub fn piece_end(track: Track, first: Int, limits: Limits) -> Int {
  require first < track.samples.size
  claim first <= result < track.samples.size

  // Its samples are numbered from `first`, so none can be before the piece.
  var passed = Grid.new<Size>(limits.tolerance)
  for later in first..track.samples.size {
    point = track.samples[later].point
    var retraced: Size? = none
    passed.each_near(point, earlier => {
      if is_retracing(track, first + earlier, later, limits) { retraced = earlier }
    })

    if retraced is some(earlier) { return turning_point(track, first + earlier, later, limits) }
    passed.add(point, later - first)
  }

  track.samples.size - 1
}

// Returns the sample at which the hike turned, between two visits to one place.
fn turning_point(track: Track, earlier: Int, later: Int, limits: Limits) -> Int {
  claim earlier <= result < later <= track.samples.size

  farthest = most(track, earlier, later, point => point.distance(track.samples[later].point))
  summit = most(track, earlier, later, point => point.rise(track.samples[earlier].point))

  // A hike that turns at the top of some switchbacks can seem to retrace the arm below before it
  // has retraced its own. Then the farthest sample is only the last bend.
  is_past_bend = summit > farthest and track.walked(farthest, summit) > limits.tolerance / 2.0
  if is_past_bend and turns_back_at(track, summit, later) { summit } else { farthest }
}

// Returns the sample in `first..end` whose point measures most.
fn most(track: Track, first: Int, end: Int, measure: fn(Point) -> F64) -> Int {
  found = track.samples[first..end].find_max_by(sample => measure(sample.point))
  first + (found else panic("there's a sample"))
}

// Whether the hike is near where it was as long before `turn` as `later` is after it.
fn turns_back_at(track: Track, turn: Int, later: Int) -> Bool {
  since = track.walked(turn, later)
  mirror = track.along[..turn].partition_point(along => along < track.along[turn] - since)
  track.samples[max(mirror - 1, 0)..mirror + 1].any(sample => {
    sample.point.distance(track.samples[later].point) < since / 2.0
  })
}

// Whether the hike is back where it was at the earlier sample, and not above or below it.
pub fn is_retracing(track: Track, earlier: Int, later: Int, limits: Limits) -> Bool {
  walked = track.walked(earlier, later)
  before = track.samples[earlier].point
  now = track.samples[later].point

  walked > longest_bend(limits)
    and before.distance(now) <= limits.tolerance
    and not has_climbed(track, earlier, later, limits)
}

// Whether two samples that are near each other have a switchback between them. A hiker who only
// lingered, while the recorded height drifted, didn't leave in between.
pub fn are_on_different_arms(track: Track, earlier: Int, later: Int, limits: Limits) -> Bool {
  before = track.samples[earlier].point
  now = track.samples[later].point

  track.walked(earlier, later) > longest_bend(limits)
    and has_climbed(track, earlier, later, limits)
    and track.samples[earlier..later].any(sample => {
      min(sample.point.distance(before), sample.point.distance(now)) > limits.tolerance
    })
}

// Whether the hike has gone up or down as much as on a switchback, or by more than the gap.
fn has_climbed(track: Track, earlier: Int, later: Int, limits: Limits) -> Bool {
  rise = track.samples[earlier].point.rise(track.samples[later].point)
  rise > min(limits.height_gap, track.walked(earlier, later) * switchback_grade)
}
