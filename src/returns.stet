// Finds where a hike comes back over its own ground. The search only sees trails that are already
// in the draft, so the way out has to be laid before the way back is planned.
import ./grid { Grid }
import ./spot { Limits }
import ./tracks { Track }

// A walk that comes back past itself after climbing steadily at this grade or more has gone round a
// switchback. One that retraces its steps comes back at the height it left.
pub const switchback_grade = 1.0 / 30.0

// A walk that's back near itself within this distance has just gone round a bend. That's also too
// short a climb to tell from errors in the heights.
pub fn longest_bend(limits: Limits) -> F64 { 3.0 * limits.tolerance }

// Returns the last sample of the longest piece from `first` on that doesn't retrace itself. That's
// the point where the hike turns back, or the far side of a loop.
pub fn piece_end(track: Track, first: Int, limits: Limits) -> Int {
  var passed = Grid.new<Int>(limits.tolerance)
  for later in first..track.samples.size {
    point = track.samples[later].point
    var retraced: Int? = none
    passed.each_near(point, earlier => {
      if is_retracing(track, earlier, later, limits) { retraced = earlier }
    })

    if retraced is some(earlier) {
      farthest = track.samples[earlier..later].find_max_by(sample => sample.point.distance(point))
      return earlier + (farthest else panic("earlier comes before later"))
    }

    passed.add(point, later)
  }

  track.samples.size - 1
}

// Whether the hike is back where it was at the earlier sample, and not above or below it.
pub fn is_retracing(track: Track, earlier: Int, later: Int, limits: Limits) -> Bool {
  walked = track.walked(earlier, later)
  before = track.samples[earlier].point
  now = track.samples[later].point

  walked > longest_bend(limits)
    and before.distance(now) <= limits.tolerance
    and before.rise(now) <= min(limits.height_gap, walked * switchback_grade)
}
