// A recording jitters while the hiker rests, which can add up to kilometers in one place. This
// module finds the rests, so that they aren't taken for walking to and fro.
part rests/drawn, rests/noisy, rests/quiet

import ./geo { Point }
import ./level { millimeters }
import ./returns
import ./spot { Limits, Spot }
import ./tracks { Rest, Track }

// A hiker who goes more than this part of the tolerance from where they rested has walked on.
pub const max_stray = 0.6

// A rest in a drawn line. The hiker arrives at the position `arrival`, and leaves at `leaving`.
// Those and all between them are in reach of `center`, which is on the leg from the position
// `central_leg`. The heights turn from rising to falling, or back, `turns` times, and `span` is
// from the lowest turn to the highest.
pub data DrawnRest {
  arrival: Size,
  central_leg: Size,
  leaving: Size,
  center: Point,
  turns: Size,
  span: F64,
} where arrival <= central_leg < leaving
