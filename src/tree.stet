// A tree of nested boxes, for finding the few faces that are near an edge among many.

import vectors { Vec3 }
import ./bounds { Bounds }
import ./scene { Scene, scene_diameter }

const leaf_size = 4

// A face, as something that hides edges. It has its own copy of its corners, so that a search reads
// memory in order.
pub data Screen { face: Int, corners: [Vec3<F64>; 3], normal: Vec3<F64> }

// Nodes are stored depth first, so a node's descendants are the ones after it, up to `next`. A leaf
// has the screens from `first` up to `end`, and for any other node that range is empty.
data Node { bounds: Bounds, next: Int, first: Int = 0, end: Int = 0 }

pub type Tree { nodes: List<Node> = [], pub readonly screens: List<Screen> = [] }

data Item { center: Vec3<F64>, face: Int }

// Even slivers go in, or an edge that crossed behind one at a slant would show through it.
pub fn Tree.new(scene: Scene) -> Tree {
  var items = List<Item>()
  for number, face in scene.faces {
    // Nothing is far enough behind a face that's this steep to be hidden by it.
    if face.plane.normal.z.abs() * scene_diameter <= scene.tolerance { continue }

    var bounds = Bounds.empty()
    for corner in scene.positions(face.corners) { bounds.include(corner) }
    items.push(Item { center: bounds.center(), face: number })
  }

  var tree = Tree {}
  _ = tree.add_node(scene, edit items)
  tree
}

// Adds a node for the items, and returns its box.
// allow(may-not-terminate): Each level halves the spread of the centers on one axis, until that's
// down to the tolerance, so the tree is never much over 120 levels deep.
fn Tree.add_node(edit self, scene: Scene, edit items: [Item]) -> Bounds {
  at = @nodes.size
  @nodes.push(Node { bounds: Bounds.empty(), next: at + 1 })

  middle = if items.size <= leaf_size { none } else { halve(edit items, scene.tolerance) }
  if middle is some(split) {
    var bounds = @add_node(scene, edit items[..split])
    bounds.include_box(@add_node(scene, edit items[split..]))
    @nodes[at] = Node { bounds, next: @nodes.size }
  } else {
    @fill_leaf(at, scene, items)
  }

  @nodes[at].bounds
}

fn Tree.fill_leaf(edit self, at: Int, scene: Scene, items: [Item]) {
  @nodes[at].first = @screens.size
  for item in items {
    face = scene.faces[item.face]
    corners = scene.positions(face.corners)
    for corner in corners { @nodes[at].bounds.include(corner) }
    @screens.push(Screen { face: item.face, corners, normal: face.plane.normal })
  }

  @nodes[at].end = @screens.size
}

// Splits the items across their widest spread, and returns how many are in the first part. That's
// the higher part, so a search meets nearer faces sooner. Returns none if they're all in one place.
fn halve(edit items: [Item], tolerance: F64) -> Int? {
  var centers = Bounds.empty()
  for item in items { centers.include(item.center) }
  spread = centers.high - centers.low
  axis = spread.dominant_axis()
  if spread.component(axis) <= tolerance { return none }

  middle = centers.center().component(axis)
  var split = 0
  for at in 0..items.size {
    is_high = items[at].center.component(axis) > middle
    items.swap(at, split)
    split += Int(is_high)
  }

  split
}

// Visits the screens of each leaf whose box, and all the boxes around it, pass `may_matter`. It
// stops once `visit` returns false.
pub fn Tree.search(self, may_matter: fn(Bounds) -> Bool, visit: fn(Screen) -> Bool) {
  var at = 0
  while at < @nodes.size {
    node = @nodes[at]
    if not may_matter(node.bounds) {
      at = node.next
      continue
    }

    for screen in @screens[node.first..node.end] {
      if not visit(screen) { return }
    }

    at += 1
  }
}
