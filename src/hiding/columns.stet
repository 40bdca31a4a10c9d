// Lays out a tree in columns, which are triangles that lie alike on the page, one behind another.
//
// A box that's square to the page is mostly empty around a long face that runs at a slant. Nor can
// it tell that each layer of a stack just misses an edge. A hull around a column can do both.

import vectors { Vec2, Vec3, vec2 }
import ../geometry/bounds { Bounds }
import ./hulls { Hull, longest_side, sides_of }
import ./tree { Item, Node, Screen, halve, put_first }

// A hull is no better than a box around triangles that are this many times smaller than it.
const most_spread = 16.0

// Triangles with about the same center and shape have about the same corners on the page.
pub fn column_item(corners: [Vec3<F64>; 3], number: Int) -> Item {
  // Doubling each side's angle makes it the same whichever way the side runs.
  var shape = vec2(0.0, 0.0), size = 0.0
  for side in sides_of(corners) {
    shape += side.rotate(side)
    size += side.length_squared()
  }

  center = (corners[0] + corners[1] + corners[2]) / 3.0
  Item { center, number, shape: if size > 0.0 { shape / size.sqrt() } else { shape } }
}

// The same as `halve`, but goes by depth only if the items are all alike on the page. The part with
// the nearest item comes first.
pub fn halve_on_page(edit items: [Item], tolerance: F64) -> Int? {
  claim is_permutation(items, old items)

  var centers = Bounds.empty(), shapes = Bounds.empty(), nearest = items[0]
  for item in items {
    centers.include(Vec3.of(item.center.xy(), 0.0))
    shapes.include(Vec3.of(item.shape, 0.0))
    if item.center.z > nearest.center.z { nearest = item }
  }

  is_by_shape = shapes.widest_span() > centers.widest_span()
  keys = if is_by_shape { shapes } else { centers }
  if keys.widest_span() <= tolerance { return halve(edit items, tolerance) }

  axis = (keys.high - keys.low).dominant_axis()
  middle = keys.center().component(axis)
  is_nearest_high = key_of(nearest, is_by_shape).component(axis) > middle
  put_first(
    edit items,
    item => (key_of(item, is_by_shape).component(axis) > middle) == is_nearest_high,
  )
}

fn key_of(item: Item, is_by_shape: Bool) -> Vec2<F64> {
  if is_by_shape { item.shape } else { item.center.xy() }
}

// Returns a hull around a node's screens, if one is worth having.
pub fn hull_of(node: Node, screens: [Screen]) -> Hull? {
  claim if result is some(hull) {
    every i in node.first..node.end { hull.holds(screens[i].corners) }
  }

  if node.first >= node.end { return none }
  samples = [node.first, (node.first + node.end) / 2, node.end - 1].map(at => screens[at].corners)
  guide = samples.max_by(it => longest_side(it).length_squared()) else panic("there are three")
  width = (node.bounds.high - node.bounds.low).xy().max_abs_component()
  if width > most_spread * longest_side(guide).length() { return none }

  var hull = Hull.shaped_like(guide)
  for at in node.first..node.end { hull.include(screens[at].corners) }

  hull
}

// For each node, returns the number of the first one after its column, or else just after itself.
pub fn column_ends_of(nodes: [Node], hulls: [Hull?], screens: [Screen]) -> List<Int> {
  var ends = List<Int>(), end = 0
  for at, node in nodes {
    if at >= end and hulls[at] is some(hull) and hull.fits_closely(screens[node.first].corners) {
      end = node.next
    }

    ends.push(max(end, node.next))
  }

  ends
}
