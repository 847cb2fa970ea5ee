import ./canvas { Canvas, Place }
import ./geo { Point }
import ./sketch { default_limits, line }
import ./spot { Limits }

fn difference(drawn: [Point], other: [Point], limits: Limits) -> Difference {
  (ours, theirs) = (Course.new(drawn, limits), Course.new(other, limits))
  measure(ours, theirs, ours.stretches_with(theirs))
}

fn described(drawing: Str, other: Str = "0,0 900,0") -> Text {
  found = difference(line(drawing), line(other), default_limits)
  "{(F64(found.millimeters) / 1000.0).to_fixed(1)} {if found.is_steady { "steady" } else { "unsteady" }}"
}

test "the difference is the median by length, however closely each part is drawn" {
  expect described("0,3,-5 900,3,-5") == "-5.0 steady"
  expect described("0,0,2 600,0,8") == "5.0 steady"
  crowded = List.filled_by(200, i => "{i},0,30").join(" ")
  expect described("{crowded} 200,0,7 900,0,7") == "7.0 steady"
}

test "all the stretches count, and nothing between them" {
  expect described("0,0,1 210,0,1 210,500,50 300,500,50 300,0,3 900,0,3") == "3.0 steady"
  expect described("0,0,1 400,0,1 400,50 500,50 500,0,9 800,0,9") == "1.0 unsteady"
}

test "a pair is steady if two thirds of its length is within the gap of the median" {
  expect described("0,0 605,0 605,0,4.01 900,0,4.01") == "0.0 steady"
  expect described("0,0 595,0 595,0,4.01 900,0,4.01") == "0.0 unsteady"
  expect described("0,0 595,0 595,0,4 900,0,4") == "0.0 steady"
}

test "of two passes, the nearer counts, unless the hikes came there together along the other" {
  expect described("0,4,5 900,4,5", "0,0 900,0 900,5,20 0,5,20 0,90,20") == "-15.0 steady"
  expect described("0,-90,5 0,4,5 900,4,5", "0,-90 0,0 900,0 900,5,20 0,5,20") == "5.0 steady"
}

test "a long arm is told from the next by its slope, even if that one is nearer" {
  arms = "0,0 300,0,15 300,6,15 0,6,30"
  expect described("0,4,2 280,4,16", arms) == "2.0 steady"
  expect described("0,4,2 300,4,17 0,4,2", arms) == "2.0 steady"
}

// Returns a long way in, and then arms that climb or fall steadily, with sharp or square bends.
fn switchbacks(edit canvas: Canvas, shortest_arm: F64 = 2.5) -> List<Place> {
  grade = canvas.sign() * canvas.between(0.036, 0.3)
  climb = grade * canvas.limits.tolerance / canvas.limits.height_gap
  (length, aside) = (canvas.between(shortest_arm, 12.0), canvas.between(0.1, 0.6))
  is_square = canvas.sign() > 0.0
  var trail: List<Place> = [Place { x: -22.0, y: 0.0, z: 0.0 }, Place { x: 0.0, y: 0.0, z: 0.0 }]
  for arm in 0..canvas.count(4, 30) {
    from = trail[trail.size - 1]
    end = Place { x: length - from.x, y: from.y + aside, z: from.z + climb * length }
    if is_square { trail.push(Place { ..end, y: from.y }) }
    trail.push(end)
  }

  trail
}

test "each arm of a switchback is compared with the same arm, wherever the hike is drawn" (
  seed: u32,
) {
  var canvas = Canvas.new(seed)
  trail = switchbacks(edit canvas)
  (north, up) = (canvas.between(-0.8, 0.8), canvas.between(-5.0, 5.0))
  walked = trail[..canvas.count(trail.size / 2 + 1, trail.size)].map(place => Place {
    ..place,
    y: place.y + north,
    z: place.z + up,
  })

  drawn = canvas.member_line(each(walked, walked + walked.reversed()[1..]), 0.0)
  found = difference(drawn, canvas.member_line(trail, 0.0), canvas.limits)
  expect found.is_steady

  // On a slanting arm, moving north also moves a little way up the slope.
  (from, to) = (trail[1], trail[2])
  slide = (north * (to.y - from.y) * (to.z - from.z) / (to.x - from.x).powi(2)).abs()
  gap = canvas.limits.height_gap
  expect (F64(found.millimeters) / 1000.0).is_near(up * gap, slide * gap + 0.01)
}

// Returns a recording with a position every `stride`, each up to `error` off along each axis.
fn recorded(edit canvas: Canvas, trail: [Place], stride: F64, error: F64) -> List<Point> {
  var places = List<Place>()
  for i in 1..trail.size {
    (from, to) = (trail[i - 1], trail[i])
    var part = 0.0
    while part < 1.0 {
      places.push(Place {
        x: from.x + part * (to.x - from.x),
        y: from.y + part * (to.y - from.y),
        z: from.z + part * (to.z - from.z),
      })

      part += stride / (to.x - from.x).hypot(to.y - from.y)
    }
  }

  canvas.member_line(places, error)
}

fn are_recordings_leveled(seed: Int, shortest_arm: F64) -> Bool {
  var canvas = Canvas.new(seed)
  trail = switchbacks(edit canvas, shortest_arm)
  (north, up) = (canvas.between(-0.4, 0.4), canvas.between(-5.0, 5.0))
  moved = trail.map(place => Place { ..place, y: place.y + north, z: place.z + up })
  [drawn, other] = [moved, trail].map(places => {
    recorded(edit canvas, places, canvas.between(0.1, 2.0), canvas.between(0.0, 0.2))
  }) else panic("there are two")

  found = difference(drawn, other, canvas.limits)
  found.is_steady and (F64(found.millimeters) / 1000.0 / canvas.limits.height_gap).is_near(up, 0.25)
}

test "noisy recordings of switchbacks are compared arm by arm too" (seed: u32) {
  expect are_recordings_leveled(seed, shortest_arm: 4.0)
}

// On an arm of under four tolerances, a walker can lag by a whole arm and still keep near. Then
// only the slipping tells the arms apart, and now and then the noise outweighs it.
test "99.8% of noisy recordings are compared arm by arm, if some have short arms" {
  set_time_limit(120s)
  expect List.filled_by(1000, seed => seed).count(seed => not are_recordings_leveled(seed, 2.5))
    <= 2
}

// In these, one recording stops before the other, or has bends that pass for rests.
test "recordings that were once compared with the wrong arm" {
  expect are_recordings_leveled(each(161, 5077, 5280, 11_074, 2_908_925_935), shortest_arm: 2.5)
}

fn zigzag(arms: Int, north: Int, up: Int) -> Text {
  bends = List.filled_by(arms + 1, i => "{80 * (i % 2)},{3 * i + north},{8 * i + up}")
  "-200,{north},{up} {bends.join(" ")}"
}

test "switchbacks are compared arm by arm if either hike stops first, or if they're very long" {
  (ours, theirs) = each((12, 10), (12, 6), (6, 12), (120, 120), (120, 117))
  expect described(zigzag(ours, each(-5, 5), 7), zigzag(theirs, 0, 0)) == "7.0 steady"
}

test "a hike that goes up and down the switchbacks many times is compared arm by arm" {
  up = line(zigzag(12, 5, 7))
  var laps = copy up[..1]
  for _ in 0..each(1, 2, 10) { laps.extend(up[1..] + up.reversed()[1..]) }
  expect difference(laps, line(zigzag(12, 0, 0)), default_limits)
    is Difference { millimeters: 6900..=7100, is_steady: true }
}

test "the summary is that of the readings taken a millimeter at a time" (
  first: (i8, u8),
  others: List<(i8, u8)>,
  gap: u8,
) {
  readings = ([first] + others).map(((rise, length)) => Reading { rise, length: Int(length) + 1 })
  rises = readings.flat_map(reading => List.filled(reading.length, reading.rise)).sorted()
  median = rises[(rises.size - 1) / 2]
  is_steady = rises.count(rise => (rise - median).abs() > gap) <= rises.size / 3
  expect summarize(readings, gap) == Difference { millimeters: median, is_steady }
}
