// Nests a scene's faces in boxes, in whatever way a layout gathers them.

import vectors { Vec3 }
import ../cutting/cut { Remnant }
import ../geometry/bounds { Bounds }
import ../scene { Scene }

const leaf_size = 4

// A remnant of a face, as something that hides edges. It has its own copy of its corners, so that a
// search reads memory in order.
pub data Screen {
  number: ProofOnly<Int>,
  face: Int,
  corners: [Vec3<F64>; 3],
  normal: Vec3<F64>,
  is_edge_on: Bool,
}

pub fn Screen.new(scene: Scene, number: Int) -> Screen {
  Remnant { face, corners } = scene.remnant(number)
  (normal, is_edge_on) = (scene.faces[face].plane.normal, scene.faces[face].is_edge_on())
  Screen { number: proof_only(number), face, corners, normal, is_edge_on }
}

// Nodes are stored depth first, so a node's descendants are the ones after it, up to `next`. Its
// box is around the screens from `first` up to `end`.
pub data Node { bounds: Bounds, next: Int, first: Int, end: Int }

// The number of a remnant that's to have a screen, and the key that it's gathered by.
pub data Item<K: Plain> { key: K, number: Int }

// What a layout gathers faces by.
pub trait LayoutKey: Plain {
  // Parts the items, and returns how many are in the first part, or none if they're all alike.
  split(edit items: [Item<Self>], tolerance: F64) -> Int? uses nothing
}

pub spec fn first_screen(nodes: [Node], screens: [Screen], at: Int) -> Int {
  if 0 <= at < nodes.size { nodes[at].first } else { screens.size }
}

pub spec fn is_sound(nodes: [Node], screens: [Screen], at: Int) -> Bool {
  node = nodes.get(at) else return false
  at < node.next <= nodes.size
    and 0 <= node.first <= node.end <= screens.size
    and first_screen(nodes, screens, node.next) == node.end
    and (node.next == at + 1 or nodes[at + 1].first == node.first)
    and every i in node.first..node.end { node.bounds.holds(screens[i].corners) }
}

pub spec fn is_copy(screen: Screen, scene: Scene) -> Bool {
  face = scene.faces.get(screen.face) else return false
  0 <= screen.number < scene.remnant_count()
    and screen.face == scene.remnant(screen.number).face
    and identical(screen.corners, scene.remnant(screen.number).corners)
    and identical(screen.normal, face.plane.normal)
    and screen.is_edge_on == face.is_edge_on()
}

// Adds a node for the items, with all of its descendants. Being `simd` takes up to 5% off a
// drawing.
// allow(may-not-terminate): Each level halves the spread of the items on one axis, until that's
// down to the tolerance, so the tree is never much over 200 levels deep.
pub simd fn add_node<K: LayoutKey>(
  edit nodes: List<Node>,
  edit screens: List<Screen>,
  scene: Scene,
  edit items: [Item<K>],
) {
  spec root = (old nodes).size
  spec earlier = (old screens).size
  claim root < nodes.size and identical(nodes[..root], old nodes)
  claim earlier <= screens.size and identical(screens[..earlier], old screens)
  claim nodes[root].first == earlier
    and nodes[root].end == screens.size
    and nodes[root].next == nodes.size
  claim every at in root..nodes.size { is_sound(nodes, screens, at) }
  claim every i in earlier..screens.size {
    is_copy(screens[i], scene) and any item in old items { screens[i].number == item.number }
  }

  claim every item in old items {
    any screen in screens { screen.number == item.number }
  }

  (at, first) = (nodes.size, screens.size)
  middle = if items.size <= leaf_size { none } else { K.split(edit items, scene.tolerance) }
  if middle is some(split) {
    nodes.push(Node { bounds: Bounds.empty(), next: at + 1, first, end: first })
    add_node(edit nodes, edit screens, scene, edit items[..split])
    second = nodes.size
    add_node(edit nodes, edit screens, scene, edit items[split..])
    bounds = nodes[at + 1].bounds.joined(nodes[second].bounds)
    nodes[at] = Node { bounds, next: nodes.size, first, end: screens.size }
  } else {
    bounds = add_screens(edit screens, scene, items)
    nodes.push(Node { bounds, next: at + 1, first, end: screens.size })
  }
}

// Returns the box around the screens that it adds.
fn add_screens<K: Plain>(edit screens: List<Screen>, scene: Scene, items: [Item<K>]) -> Bounds {
  spec earlier = (old screens).size
  claim screens.size == earlier + items.size and identical(screens[..earlier], old screens)
  claim every i in earlier..screens.size {
    is_copy(screens[i], scene) and result.holds(screens[i].corners)
  }

  claim every i, item in items { screens[earlier + i].number == item.number }

  var bounds = Bounds.empty()
  for item in items {
    screen = Screen(scene, item.number)
    bounds = bounds.joined(Bounds.around(screen.corners))
    screens.push(screen)
  }

  bounds
}
