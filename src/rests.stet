// A recording jitters while the hiker rests, which can add up to kilometers in one place. This
// module finds each rest and gathers it around one sample, so that it isn't taken for walking.
//
// There are three kinds of rest, and they're gathered in this order.
// 1. A noisy rest has heights that jitter by more than the gap. It's evened out and gathered as the
//    line is sampled, before overpasses are looked for, or it would be a knot of bridges.
// 2. A quiet rest keeps within the gap, and goes far enough on the map to look like walking.
// 3. A flicker is a position that's held, or nearly. It's last, as it may be part of a quiet rest.
//
// `sampling.sample_all` takes those steps. Leveling comes before them, and skips every rest that
// it finds in the drawn line.
//
// Four functions test for going to and fro, and none can stand in for another.
// - `lingering` reads the drawn line on the map alone, since a noisy rest's heights mean nothing.
//   So it also passes a tower or a tight bend, which `find_noisy` weeds out by their heights.
// - `is_bend` weeds out the bends for leveling, which skips rests whatever their heights.
// - `find_quiet` reads the samples, whose heights can now be trusted. It uses the test by which a
//   hike retraces its steps, which leaves climbs alone, and needs three tolerances of walking.
// - `flicker_end` catches what never walks that far. It counts a change in height as distance, and
//   can only afford to within a tiny radius.
part rests/drawn, rests/noisy, rests/quiet, rests/skipping, rests/gathering

import ./geo { Point }
import ./layer { millimeters }
import ./returns
import ./room { Room }
import ./spot { Limits, Sample, Spot }
import ./tracks { Track }

// A hiker who goes more than this part of the tolerance from where they rested has walked on.
const max_stray = 0.6

// A rest has a type for each stage of its line: drawn, sampled and gathered.

// A rest in a drawn line. The hiker arrives at the position `arrival`, and leaves at `leaving`.
// Those and all between them are in reach of `center`, which is on the leg from the position
// `central_leg`. The heights turn from rising to falling, or back, `turns` times, and `span` is
// from the lowest turn to the highest.
pub data DrawnRest {
  arrival: Size,
  central_leg: Size,
  leaving: Size,
  center: Point,
  turns: Size,
  span: F64,
} where arrival <= central_leg < leaving

// A rest on a track: the samples `first..=last`, which all fit in a spot at the sample `center`.
data SampledRest { first: Int, center: Int, last: Int } where first <= center <= last

// Once a rest is gathered, only its center is left on the track, and stands for these companions.
// The first `earlier` of them came before it, and the others after.
pub data GatheredRest { companions: List<Sample>, earlier: Size } where earlier <= companions.size

// Samples a drawn line, with its noisy rests evened out and gathered.
pub fn sample(drawn: [Point], limits: Limits, room: Room) -> Track {
  claim geo.refines(tracks.points_of(result.all_samples()), evened(drawn, limits, room))
  claim result.samples.size >= min(drawn.size, 2)

  noisy = find_noisy(drawn, limits, room)
  line = even_out(drawn, noisy, limits)
  points = geo.subdivide(line, tracks.sample_spacing(limits), tracks.sample_rise(limits))
  track = Track.new(points.map(point => Sample.new(point)))
  if noisy.is_empty() { track } else { gather(track, noisy_samples(drawn, noisy, line, limits)) }
}

// Gathers the quiet rests, and then the flickers. The first and last samples are never part of a
// rest, so a track keeps at least two.
pub fn gather_quiet(track: Track, limits: Limits, room: Room) -> Track {
  // No sample is lost, added or put out of order.
  claim identical(result.all_samples(), track.all_samples())
  claim result.samples.size >= min(track.samples.size, 2)

  gathered = gather(track, find_quiet(track, limits, room))
  gather(gathered, find_flickers(gathered, limits))
}
