// Boxes whose sides are along the axes.
import ./mesh { Point }

pub data Bounds { low: Point, high: Point }

pub fn Bounds.at(point: Point) -> Bounds { Bounds { low: point, high: point } }

pub fn Bounds.around(center: Point, radius: F64) -> Bounds {
  reach = Point { x: radius, y: radius, z: radius }
  Bounds { low: center - reach, high: center + reach }
}

pub fn Bounds.of(points: [Point]) -> Bounds {
  require points.size > 0

  var bounds = Bounds.at(points[0])
  for point in points { bounds = bounds.joined(Bounds.at(point)) }
  bounds
}

pub fn Bounds.joined(self, other: Bounds) -> Bounds {
  Bounds { low: @low.min(other.low), high: @high.max(other.high) }
}

pub fn Bounds.center(self) -> Point { (@low + @high) / 2.0 }

pub fn Bounds.touches(self, other: Bounds) -> Bool {
  @low.x <= other.high.x
    and other.low.x <= @high.x
    and @low.y <= other.high.y
    and other.low.y <= @high.y
    and @low.z <= other.high.z
    and other.low.z <= @high.z
}

// The points that a search tries are in no order, so this is quicker without a branch for each
// side.
pub fn Bounds.holds(self, point: Point) -> Bool {
  Int(@low.x <= point.x)
      + Int(point.x <= @high.x)
      + Int(@low.y <= point.y)
      + Int(point.y <= @high.y)
      + Int(@low.z <= point.z)
      + Int(point.z <= @high.z)
    == 6
}
