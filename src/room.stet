// The parts of the map where points move less than the tolerance, to leave room for rounding.
import ./geo { Decimals, Point }
import ./grid { Grid }

// All that's within the radius of one of the centers.
data Area { radius: F64, centers: Grid<Point> }

// `meters` is the most that rounding can move a point.
pub type Room { pub readonly meters: F64 = 0.0, areas: List<Area> = [] }

// The first try leaves no room, and nor does any run without --decimals.
pub fn Room.empty() -> Room { Room {} }

pub fn Room.add_around(edit self, points: [Point], radius: F64, decimals: Decimals) {
  @meters = geo.max_rounding_shift(decimals)
  var centers = Grid.new<Point>(radius)
  for point in points { centers.add(point, point) }
  @areas.push(Area { radius, centers })
}

pub fn Room.covers(self, point: Point) -> Bool {
  @areas.any(area => {
    var is_near = false
    area.centers.each_near(point, center => if center.distance(point) <= area.radius {
      is_near = true
    })

    is_near
  })
}
