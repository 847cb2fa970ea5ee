// Leaves the rests out of a drawn line, so that they add no length when leveling compares hikes.
part of rests

// The jitter of a rest is at least this many times as long as its radius.
const min_detour = 6.0

// Goes straight to the center of each rest, and straight on from there.
pub fn skip_all(line: [Point], limits: Limits) -> List<Point> {
  var kept = List<Point>(), copied = 0
  for rest in find_drawn(line, limits, Room.empty()) {
    if rest.leaving <= copied or is_bend(line[rest.arrival + 1..rest.leaving]) { continue }
    arrival = farthest_visit(line, max(rest.arrival, copied), copied, rest.center, limits)
    leaving = farthest_visit(line, rest.leaving, line.size - 1, rest.center, limits)
    kept.extend(line[copied..arrival + 1])
    kept.push(Point { ..rest.center, height: (line[arrival].height + line[leaving].height) / 2.0 })
    copied = leaving
  }

  kept + line[copied..]
}

// A tight bend that's closely drawn can pass for a rest, but it only goes in and out once.
fn is_bend(positions: [Point]) -> Bool {
  positions.is_empty() or geo.length(positions) < min_detour * geo.radius(positions)
}

// A stray position cuts a rest short, though the hiker hasn't walked on. This goes from the
// position `start` toward `end` while the line keeps in reach, and returns its last visit to the
// rest.
fn farthest_visit(line: [Point], start: Int, end: Int, center: Point, limits: Limits) -> Int {
  var visit = start, i = start
  while i != end and line[i].distance(center) <= limits.tolerance {
    i += (end - start).sign()
    if line[i].distance(center) <= max_stray * limits.tolerance { visit = i }
  }

  visit
}
