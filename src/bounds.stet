// Boxes, and a tree that finds those in a region. A flow mesh's cells can differ in size by a
// million times, which suits a tree and not a uniform grid.
import sorted
import vectors { Axis }
import ./mesh { Point }

pub data Bounds { low: Point, high: Point }

pub fn Bounds.around(center: Point, radius: F64) -> Bounds {
  reach = Point { x: radius, y: radius, z: radius }
  Bounds { low: center - reach, high: center + reach }
}

pub fn Bounds.of(points: [Point]) -> Bounds {
  require points.size > 0

  var bounds = Bounds { low: points[0], high: points[0] }
  for point in points { bounds = bounds.joined(Bounds { low: point, high: point }) }
  bounds
}

pub fn Bounds.joined(self, other: Bounds) -> Bounds {
  Bounds { low: @low.min(other.low), high: @high.max(other.high) }
}

pub fn Bounds.center(self) -> Point { (@low + @high) / 2.0 }

fn Bounds.touches(self, other: Bounds) -> Bool {
  @low.x <= other.high.x
    and other.low.x <= @high.x
    and @low.y <= other.high.y
    and other.low.y <= @high.y
    and @low.z <= other.high.z
    and other.low.z <= @high.z
}

type Item { bounds: Bounds, position: Size }

// A node covers a run of items. Its first child is the next node, and `next` is the first node
// that isn't below it.
type Node { bounds: Bounds, start: Size, end: Size, next: Size }

pub type BoundsTree { items: List<Item>, nodes: List<Node> }

const leaf_size = 16

pub fn BoundsTree.new(count: Size, bounds_of: fn(Size) -> Bounds) -> BoundsTree {
  items = List.filled_by(count, position => Item { bounds: bounds_of(position), position })
  var tree = BoundsTree { items, nodes: [] }
  if count > 0 { tree.add_node(0, count) }
  tree
}

fn BoundsTree.add_node(edit self, start: Size, end: Size) {
  var bounds = @items[start].bounds
  for item in @items[start..end] { bounds = bounds.joined(item.bounds) }
  node = @nodes.size
  @nodes.push(Node { bounds, start, end, next: 0 })

  if end - start > leaf_size {
    axis = best_axis(@items[start..end])
    half = (end - start) / 2
    sorted.select_nth(edit @items[start..end], half, (a, b) => {
      a.bounds.center().component(axis) < b.bounds.center().component(axis)
    })

    @add_node(start, start + half)
    @add_node(start + half, end)
  }

  @nodes[node].next = @nodes.size
}

// The axis along which the boxes are furthest spread out, beyond their own length. Their longest
// axis won't do, since a cut across long boxes that stand side by side doesn't part them.
fn best_axis(items: [Item]) -> Axis {
  var centers = Bounds.around(items[0].bounds.center(), 0.0), lengths = Point.zero()
  for item in items {
    centers = centers.joined(Bounds.around(item.bounds.center(), 0.0))
    lengths += item.bounds.high - item.bounds.low
  }

  room = centers.high - centers.low - lengths / F64(items.size)
  if room.x >= max(room.y, room.z) { 0 } else if room.y >= room.z { 1 } else { 2 }
}

// Visits the position of each box that touches the region, in no particular order.
pub fn BoundsTree.each_touching(self, region: Bounds, visit: fn(Size)) {
  var at = 0
  while at < @nodes.size {
    node = @nodes[at]
    if not node.bounds.touches(region) {
      at = node.next
      continue
    }

    at += 1
    is_leaf = node.next == at
    if not is_leaf { continue }
    for item in @items[node.start..node.end] {
      if item.bounds.touches(region) { visit(item.position) }
    }
  }
}
