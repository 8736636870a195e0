// A tree that finds the points in a region. A flow mesh's cells can differ in size by a million
// times, which suits a tree and not a uniform grid.
//
// It holds points, and not faces or cells, since the box around a long one that's on a slant holds
// thousands of its neighbors. It's used in two ways:
// - To find the points near a point, as unifying and thin walls do, build it with `new` and search
//   it with `each_in`. That region is a small cube, so boxes are enough, and are the quickest.
// - To find the faces whose middles are by a face or in a cell, as cracks do, build it with
//   `of_middles` and search it with `each_near`. That region may be long and on a slant, so the
//   search goes by its shape, and by slabs as well as boxes (see shapes.stet).
import sorted
import ./bounds { Bounds }
import ./geometry { center_of }
import ./mesh { Point }
import ./shapes { Shape, Slab, grain_of }

type Item { point: Point, position: Size }

// A node covers a run of items. The box and the slab both hold them. The slab is in the direction
// that its parent was cut in, since after a slanted cut the two halves' boxes overlap, and only
// their slabs tell them apart. Its first child is the next node, and `next` is the first node that
// isn't below it.
type Node { bounds: Bounds, slab: Slab, start: Size, end: Size, next: Size }

pub type PointTree { items: List<Item>, nodes: List<Node> }

const leaf_size = 16
const sample_size = 8

pub fn PointTree.new(count: Size, point_at: fn(Size) -> Point) -> PointTree {
  PointTree.cut_by(count, point_at, (_, axis) => axis)
}

// A tree of the faces' middles, which is cut so as to part long faces that lie side by side.
pub fn PointTree.of_middles(faces: [[Point; 3]]) -> PointTree {
  PointTree.cut_by(
    faces.size,
    i => center_of(faces[i]),
    (items, axis) => {
      sample = List.filled_by(sample_size, k => faces[items[k * items.size / sample_size].position])
      best_cut(sample, axis)
    },
  )
}

// The direction in which the most of these faces would fit side by side: the axis, or one across
// the first face. A search reaches out from a face, so none counts as thinner than that one is
// wide.
fn best_cut(faces: [[Point; 3]], axis: Point) -> Point {
  [_, across, through] = grain_of(faces[0])
  width = Slab.of(faces[0], across).thickness()
  middles = faces.map(face => center_of(face))
  var best = axis, most = 0.0
  for direction in [axis, across, through] {
    room = Slab.of(middles, direction).thickness()
      / faces.sum(face => width + Slab.of(face, direction).thickness())
    if room > most {
      best = direction
      most = room
    }
  }

  best
}

// `choose` gives the direction to cut a run of items in. It's offered their longest axis.
fn PointTree.cut_by(
  count: Size,
  point_at: fn(Size) -> Point,
  choose: fn([Item], Point) -> Point,
) -> PointTree {
  items = List.filled_by(count, position => Item { point: point_at(position), position })
  var tree = PointTree { items, nodes: [] }
  if count > 0 { tree.add_node(0, count, Point.zero(), choose) }
  tree
}

fn PointTree.add_node(
  edit self,
  start: Size,
  end: Size,
  parent_cut: Point,
  choose: fn([Item], Point) -> Point,
) {
  var bounds = Bounds.at(@items[start].point), slab = Slab.of([@items[start].point], parent_cut)
  for item in @items[start..end] {
    bounds = bounds.joined(Bounds.at(item.point))
    slab.stretch_to(item.point)
  }

  node = @nodes.size
  @nodes.push(Node { bounds, slab, start, end, next: 0 })

  if end - start > leaf_size {
    cut = choose(@items[start..end], axes[(bounds.high - bounds.low).dominant_axis()])
    half = (end - start) / 2
    sorted.select_nth(edit @items[start..end], half, (a, b) => a.point.dot(cut) < b.point.dot(cut))
    @add_node(start, start + half, cut, choose)
    @add_node(start + half, end, cut, choose)
  }

  @nodes[node].next = @nodes.size
}

const axes = [
  Point { x: 1.0, y: 0.0, z: 0.0 },
  Point { x: 0.0, y: 1.0, z: 0.0 },
  Point { x: 0.0, y: 0.0, z: 1.0 },
]

// Visits the position of each point that's in the region, in no particular order.
pub fn PointTree.each_in(self, region: Bounds, visit: fn(Size)) {
  @each_leaf(node => node.bounds.touches(region), items => visit_inside(items, region, visit))
}

// Visits the position of each point that's in a face or a cell, or would be if that were moved by
// up to the sweep, either way. It also visits some others nearby, so the caller has to test each.
pub fn PointTree.each_near(self, corners: [Point], sweep: Point, visit: fn(Size)) {
  shape = Shape(corners, sweep)
  @each_leaf_near(shape, items => visit_inside(items, shape.box, visit))
}

// If a shape fills this share of its box, the box can stand for it, which is quicker to test.
const min_box_fill = 0.05

fn PointTree.each_leaf_near(self, shape: Shape, visit: fn([Item])) {
  if not (@nodes.first() is some(root) and root.bounds.touches(shape.box)) { return }

  // These make a box that's turned to fit the shape. Both searches below find all that's in the
  // shape. The second costs more at each node, and only pays where the plain box is mostly empty.
  [along, across, through] = grain_of(shape.corners)
  (a, b, c) = (shape.slab(along), shape.slab(across), shape.slab(through))
  size = shape.box.high - shape.box.low
  if a.thickness() * b.thickness() * c.thickness() > min_box_fill * size.x * size.y * size.z {
    @each_leaf(node => node.bounds.touches(shape.box) and node.slab.touches(shape.box), visit)
    return
  }

  @each_leaf(node => {
    node.bounds.touches(shape.box)
      and shape.crosses(node.slab)
      and [a, b, c].all(slab => slab.touches(node.bounds))
  }, visit)
}

inline fn visit_inside(items: [Item], region: Bounds, visit: fn(Size)) {
  for item in items {
    if region.holds(item.point) { visit(item.position) }
  }
}

fn PointTree.each_leaf(self, is_touched: fn(Node) -> Bool, visit: fn([Item])) {
  var at = 0
  while at < @nodes.size {
    node = @nodes[at]
    if not is_touched(node) {
      at = node.next
      continue
    }

    at += 1
    if node.next == at { visit(@items[node.start..node.end]) }
  }
}
