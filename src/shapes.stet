// The regions that a PointTree is searched by, where a box would be too loose.
//
// A box fits a long, thin face well only if the face lies along an axis. On a slant, its box is as
// wide as the face is long, and holds thousands of its neighbors. A slab can face any way, so one
// that's laid along the face is as thin as the face is, at any angle.
import ./bounds { Bounds }
import ./mesh { Point }

// The space between two planes, which are at these distances from the origin along a direction.
pub type Slab { direction: Point, low: F64, high: F64 }

pub fn Slab.of(points: [Point], direction: Point) -> Slab {
  var slab = Slab { direction, low: F64.infinity(), high: -F64.infinity() }
  for point in points { slab.stretch_to(point) }
  slab
}

pub fn Slab.stretch_to(edit self, point: Point) {
  @low = min(@low, point.dot(@direction))
  @high = max(@high, point.dot(@direction))
}

pub fn Slab.thickness(self) -> F64 { @high - @low }

pub fn Slab.touches(self, bounds: Bounds) -> Bool {
  (a, b) = (bounds.low.times(@direction), bounds.high.times(@direction))
  (least, most) = (a.min(b), a.max(b))
  least.x + least.y + least.z <= @high and @low <= most.x + most.y + most.z
}

// What a search is for: a face or a cell, with all that it would pass through if it were moved by
// the sweep, either way. A crack's search sweeps a face along its normal, by the widest gap. The
// box is around all that, and `rounding` is the most that measuring it can be off by.
pub data Shape { corners: [Point], sweep: Point, box: Bounds, rounding: F64 }

// A shape is taken to be larger by this share on each side, since callers allow some slack.
const spare = 0.01

// Far from the origin, rounding can outweigh that spare, since a face has no thickness to take a
// share of. This is how far it can put a point outside a shape that it's on, as a share of the
// largest coordinate. Finding a face's middle can lose about 3 epsilons along a direction, and so
// can measuring it, and measuring the corner that it's compared with. Adding the margin loses one
// more. So 10 would about do, and 32 is a safe round number. More only gives the caller a few more
// points to test, but too little would lose a crack.
const rounding_share = 32.0 * F64.epsilon()

pub fn Shape.new(corners: [Point], sweep: Point) -> Shape {
  Bounds { low, high } = Bounds.of(corners)
  rounding = rounding_share * max(low.max_abs_component(), high.max_abs_component())
  margin = (sweep.abs() * (1.0 + spare) + (high - low) * spare).map(length => length + rounding)
  Shape { corners, sweep, box: Bounds { low: low - margin, high: high + margin }, rounding }
}

pub fn Shape.slab(self, direction: Point) -> Slab {
  slab = Slab.of(@corners, direction)
  margin = @sweep.dot(direction).abs() * (1.0 + spare) + slab.thickness() * spare + @rounding
  Slab { direction, low: slab.low - margin, high: slab.high + margin }
}

pub fn Shape.crosses(self, slab: Slab) -> Bool {
  own = @slab(slab.direction)
  own.low <= slab.high and slab.low <= own.high
}

// The directions of a face's or a cell's length, its width and its thickness.
pub fn grain_of(corners: [Point]) -> [Point; 3] {
  along = longest(corners, corner => corner - corners[0])
  through = longest(corners, corner => along.cross(corner - corners[0]))
  [along, through.cross(along), through]
}

// The direction of the longest of the corners' vectors.
fn longest(corners: [Point], vector_of: fn(Point) -> Point) -> Point {
  corner = corners.max_by(each => vector_of(each).length_squared()) else panic("it has corners")
  vector_of(corner).normalize_or_zero()
}
