// Boxes, and a tree that finds the points in a region. A flow mesh's cells can differ in size by a
// million times, which suits a tree and not a uniform grid.
//
// The tree holds points, and not faces or cells, since the box around a long one that's on a slant
// holds thousands of its neighbors. To search among those, give the shape to `each_near`.
import sorted
import ./geometry { center_of }
import ./mesh { Point }

pub data Bounds { low: Point, high: Point }

fn Bounds.at(point: Point) -> Bounds { Bounds { low: point, high: point } }

pub fn Bounds.around(center: Point, radius: F64) -> Bounds {
  reach = Point { x: radius, y: radius, z: radius }
  Bounds { low: center - reach, high: center + reach }
}

pub fn Bounds.of(points: [Point]) -> Bounds {
  require points.size > 0

  var bounds = Bounds.at(points[0])
  for point in points { bounds = bounds.joined(Bounds.at(point)) }
  bounds
}

pub fn Bounds.joined(self, other: Bounds) -> Bounds {
  Bounds { low: @low.min(other.low), high: @high.max(other.high) }
}

pub fn Bounds.center(self) -> Point { (@low + @high) / 2.0 }

fn Bounds.touches(self, other: Bounds) -> Bool {
  @low.x <= other.high.x
    and other.low.x <= @high.x
    and @low.y <= other.high.y
    and other.low.y <= @high.y
    and @low.z <= other.high.z
    and other.low.z <= @high.z
}

// A leaf's points are in no order, so this is quicker without a branch for each side.
fn Bounds.holds(self, point: Point) -> Bool {
  Int(@low.x <= point.x)
      + Int(point.x <= @high.x)
      + Int(@low.y <= point.y)
      + Int(point.y <= @high.y)
      + Int(@low.z <= point.z)
      + Int(point.z <= @high.z)
    == 6
}

// The space between two planes, which are at these distances from the origin along a direction.
type Slab { direction: Point, low: F64, high: F64 }

fn Slab.of(points: [Point], direction: Point) -> Slab {
  var slab = Slab { direction, low: F64.infinity(), high: -F64.infinity() }
  for point in points { slab.stretch_to(point) }
  slab
}

fn Slab.stretch_to(edit self, point: Point) {
  @low = min(@low, point.dot(@direction))
  @high = max(@high, point.dot(@direction))
}

fn Slab.thickness(self) -> F64 { @high - @low }

fn Slab.touches(self, bounds: Bounds) -> Bool {
  (a, b) = (bounds.low.times(@direction), bounds.high.times(@direction))
  (least, most) = (a.min(b), a.max(b))
  least.x + least.y + least.z <= @high and @low <= most.x + most.y + most.z
}

// A face or a cell, with all that it would pass through if it were moved by the sweep, either way.
// The box is around that, and `rounding` is the most that measuring it can be off by.
type Shape { corners: [Point], sweep: Point, box: Bounds, rounding: F64 }

// A shape is taken to be larger by this share on each side, since callers allow some slack.
const spare = 0.01

fn Shape.new(corners: [Point], sweep: Point) -> Shape {
  Bounds { low, high } = Bounds.of(corners)
  rounding = 32.0 * F64.epsilon() * max(low.max_abs_component(), high.max_abs_component())
  margin = (sweep.abs() * (1.0 + spare) + (high - low) * spare).map(length => length + rounding)
  Shape { corners, sweep, box: Bounds { low: low - margin, high: high + margin }, rounding }
}

fn Shape.slab(self, direction: Point) -> Slab {
  slab = Slab.of(@corners, direction)
  margin = @sweep.dot(direction).abs() * (1.0 + spare) + slab.thickness() * spare + @rounding
  Slab { direction, low: slab.low - margin, high: slab.high + margin }
}

fn Shape.crosses(self, slab: Slab) -> Bool {
  own = @slab(slab.direction)
  own.low <= slab.high and slab.low <= own.high
}

// The directions of a face's or a cell's length, its width and its thickness.
fn grain_of(corners: [Point]) -> [Point; 3] {
  along = longest(corners, corner => corner - corners[0])
  through = longest(corners, corner => along.cross(corner - corners[0]))
  [along, through.cross(along), through]
}

// The direction of the longest of the corners' vectors.
fn longest(corners: [Point], vector_of: fn(Point) -> Point) -> Point {
  corner = corners.max_by(each => vector_of(each).length_squared()) else panic("it has corners")
  vector_of(corner).normalize_or_zero()
}

type Item { point: Point, position: Size }

// A node covers a run of items. The slab holds them, in the direction that its parent was cut in.
// Its first child is the next node, and `next` is the first node that isn't below it.
type Node { bounds: Bounds, slab: Slab, start: Size, end: Size, next: Size }

pub type PointTree { items: List<Item>, nodes: List<Node> }

const leaf_size = 16
const sample_size = 8

pub fn PointTree.new(count: Size, point_at: fn(Size) -> Point) -> PointTree {
  PointTree.cut_by(count, point_at, (_, axis) => axis)
}

// A tree of the faces' middles, which is cut so as to part long faces that lie side by side.
pub fn PointTree.of_middles(faces: [[Point; 3]]) -> PointTree {
  PointTree.cut_by(
    faces.size,
    i => center_of(faces[i]),
    (items, axis) => {
      sample = List.filled_by(sample_size, k => faces[items[k * items.size / sample_size].position])
      best_cut(sample, axis)
    },
  )
}

// The direction in which the most of these faces would fit side by side: the axis, or one across
// the first face. A search reaches out from a face, so none counts as thinner than that one is
// wide.
fn best_cut(faces: [[Point; 3]], axis: Point) -> Point {
  [_, across, through] = grain_of(faces[0])
  width = Slab.of(faces[0], across).thickness()
  middles = faces.map(face => center_of(face))
  var best = axis, most = 0.0
  for direction in [axis, across, through] {
    room = Slab.of(middles, direction).thickness()
      / faces.sum(face => width + Slab.of(face, direction).thickness())
    if room > most {
      best = direction
      most = room
    }
  }

  best
}

// `choose` gives the direction to cut a run of items in. It's offered their longest axis.
fn PointTree.cut_by(
  count: Size,
  point_at: fn(Size) -> Point,
  choose: fn([Item], Point) -> Point,
) -> PointTree {
  items = List.filled_by(count, position => Item { point: point_at(position), position })
  var tree = PointTree { items, nodes: [] }
  if count > 0 { tree.add_node(0, count, Point.zero(), choose) }
  tree
}

fn PointTree.add_node(
  edit self,
  start: Size,
  end: Size,
  parent_cut: Point,
  choose: fn([Item], Point) -> Point,
) {
  var bounds = Bounds.at(@items[start].point), slab = Slab.of([@items[start].point], parent_cut)
  for item in @items[start..end] {
    bounds = bounds.joined(Bounds.at(item.point))
    slab.stretch_to(item.point)
  }

  node = @nodes.size
  @nodes.push(Node { bounds, slab, start, end, next: 0 })

  if end - start > leaf_size {
    cut = choose(@items[start..end], axes[(bounds.high - bounds.low).dominant_axis()])
    half = (end - start) / 2
    sorted.select_nth(edit @items[start..end], half, (a, b) => a.point.dot(cut) < b.point.dot(cut))
    @add_node(start, start + half, cut, choose)
    @add_node(start + half, end, cut, choose)
  }

  @nodes[node].next = @nodes.size
}

const axes = [
  Point { x: 1.0, y: 0.0, z: 0.0 },
  Point { x: 0.0, y: 1.0, z: 0.0 },
  Point { x: 0.0, y: 0.0, z: 1.0 },
]

// Visits the position of each point that's in the region, in no particular order.
pub fn PointTree.each_in(self, region: Bounds, visit: fn(Size)) {
  @each_leaf(node => node.bounds.touches(region), items => visit_inside(items, region, visit))
}

// Visits the position of each point that's in a face or a cell, or would be if that were moved by
// up to the sweep, either way. It also visits some others nearby, so the caller has to test each.
pub fn PointTree.each_near(self, corners: [Point], sweep: Point, visit: fn(Size)) {
  shape = Shape(corners, sweep)
  @each_leaf_near(shape, items => visit_inside(items, shape.box, visit))
}

// If a shape fills this share of its box, the box can stand for it, which is quicker to test.
const min_box_fill = 0.05

fn PointTree.each_leaf_near(self, shape: Shape, visit: fn([Item])) {
  if not (@nodes.first() is some(root) and root.bounds.touches(shape.box)) { return }

  // These make a box that's turned to fit the shape.
  [along, across, through] = grain_of(shape.corners)
  (a, b, c) = (shape.slab(along), shape.slab(across), shape.slab(through))
  size = shape.box.high - shape.box.low
  if a.thickness() * b.thickness() * c.thickness() > min_box_fill * size.x * size.y * size.z {
    @each_leaf(node => node.bounds.touches(shape.box) and node.slab.touches(shape.box), visit)
    return
  }

  @each_leaf(node => {
    node.bounds.touches(shape.box)
      and shape.crosses(node.slab)
      and [a, b, c].all(slab => slab.touches(node.bounds))
  }, visit)
}

inline fn visit_inside(items: [Item], region: Bounds, visit: fn(Size)) {
  for item in items {
    if region.holds(item.point) { visit(item.position) }
  }
}

fn PointTree.each_leaf(self, is_touched: fn(Node) -> Bool, visit: fn([Item])) {
  var at = 0
  while at < @nodes.size {
    node = @nodes[at]
    if not is_touched(node) {
      at = node.next
      continue
    }

    at += 1
    if node.next == at { visit(@items[node.start..node.end]) }
  }
}
