// A tree of nested boxes, for finding the few faces that are near an edge among many.

import vectors { Vec3 }
import ../cutting/cut { Remnant }
import ../geometry/bounds { Bounds }
import ../geometry/halving { halve }
import ../scene { Face, Scene, scene_diameter }
import ./columns { Columns, Footprint }
import ./nodes { Item, LayoutKey, Node, Screen, add_node, first_screen, is_copy, is_sound }
import ./sight { Sight }
import ./stretches { Span }

// Faces are gathered by where they are in space, or by how they lie on the page (columns.stet).
pub type Layout = by_place | in_columns

// Only a tree that's in columns has `columns`.
pub type Tree {
  nodes: List<Node>,
  pub readonly screens: List<Screen>,
  pub readonly columns: Columns? = none,
}
  claim every at in 0..@nodes.size { is_sound(@nodes, @screens, at) }
  claim first_screen(@nodes, @screens, 0) == 0
  claim if @columns is some(columns) { columns.fit(@nodes, @screens) }

// What a tree that's laid out by place gathers faces by.
data Center { point: Vec3<F64> }

// The remnants of a face share its center. Otherwise a search of a stack would meet one from each
// layer before it met the next.
fn Center.new(face: Face, scene: Scene) -> Center {
  Center { point: Bounds.around(scene.positions(face.corners)).center() }
}

Center is LayoutKey {
  fn split(edit items: [Item<Center>], tolerance: F64) -> Int? {
    halve(edit items, tolerance, item => item.key.point)
  }
}

spec fn can_hide(number: Int, scene: Scene) -> Bool {
  0 <= number < scene.remnant_count()
    and not scene.is_cut_away(number)
    and scene.faces.get(scene.remnant(number).face) is some(face)
    and not is_too_steep(face, scene)
}

// Each screen is a remnant that the scene keeps, and each that could hide something has a screen.
pub spec fn Tree.is_of(self, scene: Scene) -> Bool {
  (every screen in @screens {
    is_copy(screen, scene) and not scene.is_cut_away(screen.number)
  })
    and every number in 0..scene.remnant_count() {
      not can_hide(number, scene) or any screen in @screens { screen.number == number }
    }
}

// The sight misses one of the tree's boxes that the triangle is inside, or a part of it that has
// the place misses such a hull.
pub spec fn Tree.rules_out(self, corners: [Vec3<F64>; 3], sight: Sight, place: Int) -> Bool {
  (any node in @nodes {
    node.bounds.holds(corners) and not sight.may_pass_behind(node.bounds)
  }) or (@columns is some(columns) and columns.rule_out(corners, sight, place))
}

// How many screens come before those of node number `at`.
pub spec fn Tree.screens_before(self, at: Int) -> Int { first_screen(@nodes, @screens, at) }

// A face that's this steep has no width on the page but for an F64's last bits, so its neighbors
// meet across it. The scene's rounding is too wide for this, since an edge may cross at a slant.
pub fn is_too_steep(face: Face, scene: Scene) -> Bool {
  if face.plane.normal.z.abs() * scene_diameter > scene.rounding { return false }
  [a, b, c] = scene.positions(face.corners)
  (first, second) = ((b - a).xy(), (c - a).xy())
  first.cross(second).abs() <= 4.0 * F64.epsilon() * (first.length() + second.length())
}

pub fn Tree.new(scene: Scene, layout: Layout) -> Tree {
  claim result.is_of(scene)

  match layout {
    :by_place => gather(scene, remnant => Center(scene.faces[remnant.face], scene))
    :in_columns => {
      var tree = gather(scene, remnant => Footprint(remnant.corners))
      tree.columns = Columns(tree.nodes, tree.screens)
      tree
    }
  }
}

// Even slivers go in, or an edge that crossed behind one at a slant would show through it.
fn gather<K: LayoutKey>(scene: Scene, key_of: pure fn(Remnant) -> K) -> Tree {
  claim result.is_of(scene)

  var items = List<Item<K>>()
  for number in 0..scene.remnant_count() {
    invariant every item in items { not scene.is_cut_away(item.number) }
    invariant every past in 0..number {
      not can_hide(past, scene) or any item in items { item.number == past }
    }

    if scene.is_cut_away(number) { continue }
    remnant = scene.remnant(number)
    if is_too_steep(scene.faces[remnant.face], scene) { continue }
    items.push(Item { key: key_of(remnant), number })
  }

  var nodes = List<Node>(), screens = List<Screen>()
  add_node(edit nodes, edit screens, scene, edit items)
  Tree { nodes, screens }
}

// Returns a tree of the faces that a section removes or trims, as they were before that.
pub fn Tree.of_cut_away(scene: Scene) -> Tree {
  var items = List<Item<Center>>(), nodes = List<Node>(), screens = List<Screen>()
  for number, face in scene.faces {
    if scene.is_cut_away(number) and not is_too_steep(face, scene) {
      items.push(Item { key: Center(face, scene), number })
    }
  }

  add_node(edit nodes, edit screens, scene, edit items)
  Tree { nodes, screens }
}

// Returns the first leaf, from node number `from` on, that a part of the edge may pass behind. To
// carry on from there, pass its `next`.
//
// This and the test of a hull are inline, since calls would add up to 7% to a drawing.
pub inline fn Tree.next_leaf(self, from: Size, sight: Sight, part: Span) -> Node? {
  claim if result is some(leaf) {
    leaf.next > from and leaf.first <= leaf.end and @screens_before(leaf.next) == leaf.end
  }

  claim every i in @screens_before(from)..(result?.first else @screens.size) {
    0 <= i < @screens.size
      and every place in part.from..part.to { @rules_out(@screens[i].corners, sight, place) }
  }

  var at = from
  while at < @nodes.size {
    invariant at >= from
    invariant every i in @screens_before(from)..@screens_before(at) {
      0 <= i < @screens.size
        and every place in part.from..part.to { @rules_out(@screens[i].corners, sight, place) }
    }

    node = @nodes[at]
    if not sight.may_pass_behind(node.bounds) {
      at = node.next
    } else if @columns is some(columns) and not columns.may_cover(at, sight, part) {
      at = node.next
    } else if node.next == at + 1 {
      return node
    } else {
      at += 1
    }
  }

  none
}

// Says whether a screen that reaches into the box passes a test. Some others may be tried too.
pub fn Tree.any_in(self, bounds: Bounds, passes: fn(Screen) -> Bool) -> Bool {
  var at = 0
  while at < @nodes.size {
    node = @nodes[at]
    if not node.bounds.overlaps(bounds) {
      at = node.next
    } else if node.next == at + 1 and @screens[node.first..node.end].any(passes) {
      return true
    } else {
      at += 1
    }
  }

  false
}
