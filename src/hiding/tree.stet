// A tree of nested boxes, for finding the few faces that are near an edge among many.

import vectors { Vec2, Vec3, vec2 }
import ../cutting/cut { Remnant }
import ../geometry/bounds { Bounds }
import ../scene { Face, Scene, scene_diameter }
import ./columns { column_ends_of, column_item, halve_on_page, hull_of }
import ./hulls { Hull }
import ./sight { Sight }
import ./stretches { Span }

const leaf_size = 4

// A remnant of a face, as something that hides edges. It has its own copy of its corners, so that a
// search reads memory in order.
pub data Screen {
  number: ProofOnly<Int>,
  face: Int,
  corners: [Vec3<F64>; 3],
  normal: Vec3<F64>,
  is_edge_on: Bool,
}

pub fn Screen.new(scene: Scene, number: Int) -> Screen {
  Remnant { face, corners } = scene.remnant(number)
  (normal, is_edge_on) = (scene.faces[face].plane.normal, scene.faces[face].is_edge_on())
  Screen { number: proof_only(number), face, corners, normal, is_edge_on }
}

// Nodes are stored depth first, so a node's descendants are the ones after it, up to `next`. Its
// box is around the screens from `first` up to `end`.
pub data Node { bounds: Bounds, next: Int, first: Int, end: Int }

// Faces are gathered by where they are in space, or by how they lie on the page (columns.stet).
pub type Layout = by_place | in_columns

pub type Tree {
  nodes: List<Node>,
  pub readonly screens: List<Screen>,

  // If it's in columns, these have one for each node.
  hulls: List<Hull?> = [],
  column_ends: List<Int> = [],
}
  claim every at in 0..@nodes.size { is_sound(@nodes, @screens, at) }
  claim first_screen(@nodes, @screens, 0) == 0
  claim every at, found in @hulls {
    if found is some(hull) and @nodes.get(at) is some(node) {
      every i in node.first..node.end { hull.holds(@screens[i].corners) }
    }
  }

// `shape` is only for a tree in columns.
pub data Item { center: Vec3<F64>, number: Int, shape: Vec2<F64> = vec2(0.0, 0.0) }

// The remnants of a face share its center. Otherwise a search of a stack would meet one from each
// layer before it met the next.
fn center_of(face: Face, scene: Scene) -> Vec3<F64> {
  Bounds.around(scene.positions(face.corners)).center()
}

spec fn first_screen(nodes: [Node], screens: [Screen], at: Int) -> Int {
  if 0 <= at < nodes.size { nodes[at].first } else { screens.size }
}

spec fn is_sound(nodes: [Node], screens: [Screen], at: Int) -> Bool {
  node = nodes.get(at) else return false
  at < node.next <= nodes.size
    and 0 <= node.first <= node.end <= screens.size
    and first_screen(nodes, screens, node.next) == node.end
    and (node.next == at + 1 or nodes[at + 1].first == node.first)
    and every i in node.first..node.end { node.bounds.holds(screens[i].corners) }
}

spec fn can_hide(number: Int, scene: Scene) -> Bool {
  0 <= number < scene.remnant_count()
    and not scene.is_cut_away(number)
    and scene.faces.get(scene.remnant(number).face) is some(face)
    and not is_too_steep(face, scene)
}

spec fn is_copy(screen: Screen, scene: Scene) -> Bool {
  face = scene.faces.get(screen.face) else return false
  0 <= screen.number < scene.remnant_count()
    and screen.face == scene.remnant(screen.number).face
    and identical(screen.corners, scene.remnant(screen.number).corners)
    and identical(screen.normal, face.plane.normal)
    and screen.is_edge_on == face.is_edge_on()
}

// Each screen is a remnant that the scene keeps, and each that could hide something has a screen.
pub spec fn Tree.is_of(self, scene: Scene) -> Bool {
  (every screen in @screens {
    is_copy(screen, scene) and not scene.is_cut_away(screen.number)
  })
    and every number in 0..scene.remnant_count() {
      not can_hide(number, scene) or any screen in @screens { screen.number == number }
    }
}

// The sight misses one of the tree's boxes that the triangle is inside, or a part of it that has
// the place misses such a hull.
pub spec fn Tree.rules_out(self, corners: [Vec3<F64>; 3], sight: Sight, place: Int) -> Bool {
  (any node in @nodes {
    node.bounds.holds(corners) and not sight.may_pass_behind(node.bounds)
  })
    or any found in @hulls {
      found is some(hull) and hull.holds(corners) and any part: Span {
        part.from <= place < part.to and not hull.may_cover(sight, part)
      }
    }
}

// How many screens come before those of node number `at`.
pub spec fn Tree.screens_before(self, at: Int) -> Int { first_screen(@nodes, @screens, at) }

// A face that's this steep has no width on the page but for an F64's last bits, so its neighbors
// meet across it. The scene's rounding is too wide for this, since an edge may cross at a slant.
pub fn is_too_steep(face: Face, scene: Scene) -> Bool {
  if face.plane.normal.z.abs() * scene_diameter > scene.rounding { return false }
  [a, b, c] = scene.positions(face.corners)
  (first, second) = ((b - a).xy(), (c - a).xy())
  first.cross(second).abs() <= 4.0 * F64.epsilon() * (first.length() + second.length())
}

// Even slivers go in, or an edge that crossed behind one at a slant would show through it.
pub fn Tree.new(scene: Scene, layout: Layout = :by_place) -> Tree {
  claim result.is_of(scene)

  var items = List<Item>()
  for number in 0..scene.remnant_count() {
    invariant every item in items { not scene.is_cut_away(item.number) }
    invariant every past in 0..number {
      not can_hide(past, scene) or any item in items { item.number == past }
    }

    if scene.is_cut_away(number) { continue }
    face = scene.faces[scene.remnant(number).face]
    if is_too_steep(face, scene) { continue }
    items.push(match layout {
      :by_place => Item { center: center_of(face, scene), number }
      :in_columns => column_item(scene.remnant(number).corners, number)
    })
  }

  var nodes = List<Node>(), screens = List<Screen>()
  add_node(edit nodes, edit screens, scene, edit items, layout)
  if layout == :by_place { return Tree { nodes, screens } }

  hulls = nodes.map(node => hull_of(node, screens))
  column_ends = column_ends_of(nodes, hulls, screens)
  Tree { nodes, screens, hulls, column_ends }
}

// Returns a tree of the faces that a section removes or trims, as they were before that.
pub fn Tree.of_cut_away(scene: Scene) -> Tree {
  var items = List<Item>(), nodes = List<Node>(), screens = List<Screen>()
  for number, face in scene.faces {
    if scene.is_cut_away(number) and not is_too_steep(face, scene) {
      items.push(Item { center: center_of(face, scene), number })
    }
  }

  add_node(edit nodes, edit screens, scene, edit items, :by_place)
  Tree { nodes, screens }
}

// Adds a node for the items, with all of its descendants.
// allow(may-not-terminate): Each level halves the spread of the items on one axis, until that's
// down to the tolerance, so the tree is never much over 200 levels deep.
fn add_node(
  edit nodes: List<Node>,
  edit screens: List<Screen>,
  scene: Scene,
  edit items: [Item],
  layout: Layout,
) {
  spec root = (old nodes).size
  spec earlier = (old screens).size
  claim root < nodes.size and identical(nodes[..root], old nodes)
  claim earlier <= screens.size and identical(screens[..earlier], old screens)
  claim nodes[root].first == earlier
    and nodes[root].end == screens.size
    and nodes[root].next == nodes.size
  claim every at in root..nodes.size { is_sound(nodes, screens, at) }
  claim every i in earlier..screens.size {
    is_copy(screens[i], scene) and any item in old items { screens[i].number == item.number }
  }

  claim every item in old items {
    any screen in screens { screen.number == item.number }
  }

  (at, first) = (nodes.size, screens.size)
  middle = match layout {
    _ if items.size <= leaf_size => none
    :by_place => halve(edit items, scene.tolerance)
    :in_columns => halve_on_page(edit items, scene.tolerance)
  }

  if middle is some(split) {
    nodes.push(Node { bounds: Bounds.empty(), next: at + 1, first, end: first })
    add_node(edit nodes, edit screens, scene, edit items[..split], layout)
    second = nodes.size
    add_node(edit nodes, edit screens, scene, edit items[split..], layout)
    bounds = nodes[at + 1].bounds.joined(nodes[second].bounds)
    nodes[at] = Node { bounds, next: nodes.size, first, end: screens.size }
  } else {
    bounds = add_screens(edit screens, scene, items)
    nodes.push(Node { bounds, next: at + 1, first, end: screens.size })
  }
}

// Returns the box around the screens that it adds.
fn add_screens(edit screens: List<Screen>, scene: Scene, items: [Item]) -> Bounds {
  spec earlier = (old screens).size
  claim screens.size == earlier + items.size and identical(screens[..earlier], old screens)
  claim every i in earlier..screens.size {
    is_copy(screens[i], scene) and result.holds(screens[i].corners)
  }

  claim every i, item in items { screens[earlier + i].number == item.number }

  var bounds = Bounds.empty()
  for item in items {
    screen = Screen(scene, item.number)
    bounds = bounds.joined(Bounds.around(screen.corners))
    screens.push(screen)
  }

  bounds
}

// Splits the items across their widest spread, and returns how many are in the first part. That's
// the higher part, so a search meets nearer faces sooner. Returns none if they're all in one place.
pub fn halve(edit items: [Item], tolerance: F64) -> Int? {
  claim is_permutation(items, old items)

  var centers = Bounds.empty()
  for item in items { centers.include(item.center) }
  spread = centers.high - centers.low
  axis = spread.dominant_axis()
  if spread.component(axis) <= tolerance { return none }

  middle = centers.center().component(axis)
  put_first(edit items, item => item.center.component(axis) > middle)
}

// Moves the items that pass a test ahead of the rest, and returns how many there are.
pub fn put_first(edit items: [Item], passes: pure fn(Item) -> Bool) -> Int {
  claim is_permutation(items, old items)

  var split = 0
  for at in 0..items.size {
    is_first = passes(items[at])
    items.swap(at, split)
    split += Int(is_first)
  }

  split
}

// Returns the first leaf, from node number `from` on, that a part of the edge may pass behind. To
// carry on from there, pass its `next`.
pub fn Tree.next_leaf(self, from: Size, sight: Sight, part: Span) -> Node? {
  claim if result is some(leaf) {
    leaf.next > from and leaf.first <= leaf.end and @screens_before(leaf.next) == leaf.end
  }

  claim every i in @screens_before(from)..(result?.first else @screens.size) {
    0 <= i < @screens.size
      and every place in part.from..part.to { @rules_out(@screens[i].corners, sight, place) }
  }

  var at = from
  while at < @nodes.size {
    invariant at >= from
    invariant every i in @screens_before(from)..@screens_before(at) {
      0 <= i < @screens.size
        and every place in part.from..part.to { @rules_out(@screens[i].corners, sight, place) }
    }

    node = @nodes[at]
    if not sight.may_pass_behind(node.bounds) {
      at = node.next
    } else if at < @hulls.size and @hulls[at] is some(hull) and not hull.may_cover(sight, part) {
      at = node.next
    } else if node.next == at + 1 {
      return node
    } else {
      at += 1
    }
  }

  none
}

// Returns the number of the first node after a leaf's column, or else just after the leaf.
pub fn Tree.column_end(self, leaf: Node) -> Int {
  if @column_ends.is_empty() { leaf.next } else { @column_ends[leaf.next - 1] }
}

// Says whether a screen that reaches into the box passes a test. Some others may be tried too.
pub fn Tree.any_in(self, bounds: Bounds, passes: fn(Screen) -> Bool) -> Bool {
  var at = 0
  while at < @nodes.size {
    node = @nodes[at]
    if not node.bounds.overlaps(bounds) {
      at = node.next
    } else if node.next == at + 1 and @screens[node.first..node.end].any(passes) {
      return true
    } else {
      at += 1
    }
  }

  false
}
