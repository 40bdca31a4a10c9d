// Lays out a tree in columns, which are triangles that lie alike on the page, one behind another.
//
// A box that's square to the page is mostly empty around a long face that runs at a slant. Nor can
// it tell that each layer of a stack just misses an edge. A hull around a column can do both.

import vectors { Vec2, Vec3, vec2 }
import ../geometry/bounds { Bounds }
import ../geometry/halving { halve, put_first }
import ./hulls { Hull, longest_side, sides_of }
import ./nodes { Item, LayoutKey, Node, Screen }
import ./sight { Sight }
import ./stretches { Span }

// A hull is no better than a box around triangles that are this many times smaller than it.
const most_spread = 16.0

// Triangles with about the same center and shape have about the same corners on the page.
pub type Footprint { center: Vec3<F64>, shape: Vec2<F64> }

pub fn Footprint.new(corners: [Vec3<F64>; 3]) -> Footprint {
  // Doubling each side's angle makes it the same whichever way the side runs.
  var shape = vec2(0.0, 0.0), size = 0.0
  for side in sides_of(corners) {
    shape += side.rotate(side)
    size += side.length_squared()
  }

  center = (corners[0] + corners[1] + corners[2]) / 3.0
  Footprint { center, shape: if size > 0.0 { shape / size.sqrt() } else { shape } }
}

pub Footprint is LayoutKey {
  fn split(edit items: [Item<Footprint>], tolerance: F64) -> Int? {
    halve_on_page(edit items, tolerance)
  }
}

// The same as `halve`, but goes by depth only if the items are all alike on the page. The part with
// the nearest item comes first.
fn halve_on_page(edit items: [Item<Footprint>], tolerance: F64) -> Int? {
  claim is_permutation(items, old items)

  var centers = Bounds.empty(), shapes = Bounds.empty(), nearest = items[0].key
  for Item { key, .. } in items {
    centers.include(Vec3.of(key.center.xy(), 0.0))
    shapes.include(Vec3.of(key.shape, 0.0))
    if key.center.z > nearest.center.z { nearest = key }
  }

  is_by_shape = shapes.widest_span() > centers.widest_span()
  keys = if is_by_shape { shapes } else { centers }
  if keys.widest_span() <= tolerance {
    return halve(edit items, tolerance, item => item.key.center)
  }

  axis = (keys.high - keys.low).dominant_axis()
  middle = keys.center().component(axis)
  is_nearest_high = key_of(nearest, is_by_shape).component(axis) > middle
  put_first(
    edit items,
    item => (key_of(item.key, is_by_shape).component(axis) > middle) == is_nearest_high,
  )
}

fn key_of(footprint: Footprint, is_by_shape: Bool) -> Vec2<F64> {
  if is_by_shape { footprint.shape } else { footprint.center.xy() }
}

// What a tree in columns knows of each of its nodes, besides its box.
pub type Columns { hulls: List<Hull?>, ends: List<Int> }

// Each hull is around all of its node's screens.
pub spec fn Columns.fit(self, nodes: [Node], screens: [Screen]) -> Bool {
  every at, found in @hulls {
    if found is some(hull) and nodes.get(at) is some(node) {
      every i in node.first..node.end { 0 <= i < screens.size and hull.holds(screens[i].corners) }
    }
  }
}

// A part of the sight that has the place misses one of the hulls that the triangle is inside.
pub spec fn Columns.rule_out(self, corners: [Vec3<F64>; 3], sight: Sight, place: Int) -> Bool {
  any found in @hulls {
    found is some(hull) and hull.holds(corners) and any part: Span {
      part.from <= place < part.to and not hull.may_cover(sight, part)
    }
  }
}

// The nodes have to have been gathered by their footprints, or few will have a hull.
pub fn Columns.new(nodes: [Node], screens: [Screen]) -> Columns {
  claim result.fit(nodes, screens)

  hulls = nodes.map(node => hull_of(node, screens))
  ends = column_ends_of(nodes, hulls, screens)
  Columns { hulls, ends }
}

// Returns false only if nothing in node number `at` can cover any of this part of an edge.
pub inline fn Columns.may_cover(self, at: Int, sight: Sight, part: Span) -> Bool {
  hull = @hulls[at] else return true
  hull.may_cover(sight, part)
}

// Returns the number of the first node after a leaf's column, or else just after the leaf.
pub fn Columns.end_of(self, leaf: Node) -> Int { @ends[leaf.next - 1] }

// Returns a hull around a node's screens, if one is worth having.
fn hull_of(node: Node, screens: [Screen]) -> Hull? {
  claim if result is some(hull) {
    every i in node.first..node.end { hull.holds(screens[i].corners) }
  }

  if node.first >= node.end { return none }
  samples = [node.first, (node.first + node.end) / 2, node.end - 1].map(at => screens[at].corners)
  guide = samples.max_by(it => longest_side(it).length_squared()) else panic("there are three")
  width = (node.bounds.high - node.bounds.low).xy().max_abs_component()
  if width > most_spread * longest_side(guide).length() { return none }

  var hull = Hull.shaped_like(guide)
  for at in node.first..node.end { hull.include(screens[at].corners) }

  hull
}

// For each node, returns the number of the first one after its column, or else just after itself.
fn column_ends_of(nodes: [Node], hulls: [Hull?], screens: [Screen]) -> List<Int> {
  var ends = List<Int>(), end = 0
  for at, node in nodes {
    if at >= end and hulls[at] is some(hull) and hull.fits_closely(screens[node.first].corners) {
      end = node.next
    }

    ends.push(max(end, node.next))
  }

  ends
}
