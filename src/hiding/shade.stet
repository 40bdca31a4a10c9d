// Searches the tree for the shadows that faces cast on an edge.

import ./columns { Columns }
import ./nodes { Node, Screen }
import ./occluders { Occluders }
import ./sight { Sight }
import ./stretches { Place, Shadow, Span, is_near_shadow, whole }
import ./touching { lies_on }

// Some face other than the edge's own casts this shadow.
pub spec fn is_cast_by_other(
  shadow: Shadow,
  sight: Sight,
  screens: [Screen],
  own_faces: [Int],
) -> Bool {
  any screen in screens {
    not own_faces.has(screen.face) and sight.shadow(screen.corners, screen.normal) == shadow
  }
}

// What's been found of the shadows on an edge. All of it before `open_from` and after `open_to` is
// known to be hidden. Once they meet, the search stops, which saves looking through every layer in
// front of a deep edge.
pub type Shade {
  pub readonly shadows: List<Shadow> = [],
  open_from: Place = 0,
  open_to: Place = whole,
}
  claim every place in 0..whole {
    @open_from <= place < @open_to or is_near_shadow(@shadows, place, 0)
  }

pub fn Shade.is_whole(self) -> Bool { @open_from >= @open_to }

fn Shade.open_part(self) -> Span { Span { from: @open_from, to: @open_to } }

fn Shade.narrow(edit self, shadow: Shadow) {
  proved require @shadows.has(shadow)
  claim @open_from >= old @open_from and @open_to <= old @open_to

  if shadow.from <= @open_from { @open_from = max(@open_from, shadow.to) }
  if shadow.to >= @open_to { @open_to = min(@open_to, shadow.from) }
}

// The screen's shadow has been found, if it's one that counts.
pub spec fn is_dealt_with(
  screen: Screen,
  shade: Shade,
  own_faces: [Int],
  sight: Sight,
  occluders: Occluders,
) -> Bool {
  if own_faces.has(screen.face) { return true }
  shadow = sight.shadow(screen.corners, screen.normal) else return true
  shade.shadows.has(shadow)
    or lies_on(own_faces, sight, screen, shadow, occluders)
    or every place in shade.open_from..shade.open_to {
      occluders.tree.rules_out(screen.corners, sight, place)
    }
}

// Finds enough of the faces' shadows on an edge to cover all that they hide of it. It calls
// `after_leaf` whenever it has tried a leaf of the tree and has to go on.
pub fn shade_on(own_faces: [Int], sight: Sight, occluders: Occluders, after_leaf: fn()) -> Shade {
  spec screens = occluders.tree.screens
  claim every shadow in result.shadows { is_cast_by_other(shadow, sight, screens, own_faces) }
  claim every screen in screens { is_dealt_with(screen, result, own_faces, sight, occluders) }

  var shade = Shade {}
  if occluders.tree.columns is some(columns) {
    // The fronts of a few columns often hide an edge between them, so those are all tried first.
    if shade.try_column_fronts(columns, own_faces, sight, occluders, after_leaf) { return shade }

    for shadow in shade.shadows.sorted_by(it => it.from) { shade.narrow(shadow) }
    for shadow in shade.shadows.sorted_by(it => -it.to) { shade.narrow(shadow) }
  }

  shade.try_every_leaf(own_faces, sight, occluders, after_leaf)
  shade
}

// Skips the rest of a column once it has a shadow from it. Returns whether it dealt with every
// screen even so.
fn Shade.try_column_fronts(
  edit self,
  columns: Columns,
  own_faces: [Int],
  sight: Sight,
  occluders: Occluders,
  after_leaf: fn(),
) -> Bool {
  spec screens = occluders.tree.screens
  claim every shadow in @shadows {
    (old @shadows).has(shadow) or is_cast_by_other(shadow, sight, screens, own_faces)
  }

  claim not result
    or every screen in screens { is_dealt_with(screen, self, own_faces, sight, occluders) }

  var node: Size = 0, has_skipped = false
  while not @is_whole() and occluders.tree.next_leaf(node, sight, @open_part()) is some(leaf) {
    invariant has_skipped or every i, screen in screens {
      i >= occluders.tree.screens_before(node)
        or is_dealt_with(screen, self, own_faces, sight, occluders)
    }

    count = @shadows.size
    @try_leaf(leaf, own_faces, sight, occluders)
    if @is_whole() { return true }

    after_leaf()
    node = if @shadows.size > count { columns.end_of(leaf) } else { leaf.next }
    has_skipped = has_skipped or node != leaf.next
  }

  not has_skipped
}

fn Shade.try_every_leaf(
  edit self,
  own_faces: [Int],
  sight: Sight,
  occluders: Occluders,
  after_leaf: fn(),
) {
  spec screens = occluders.tree.screens
  claim every shadow in @shadows {
    (old @shadows).has(shadow) or is_cast_by_other(shadow, sight, screens, own_faces)
  }

  claim every screen in screens { is_dealt_with(screen, self, own_faces, sight, occluders) }

  var node: Size = 0
  while not @is_whole() and occluders.tree.next_leaf(node, sight, @open_part()) is some(leaf) {
    invariant every i, screen in screens {
      i >= occluders.tree.screens_before(node)
        or is_dealt_with(screen, self, own_faces, sight, occluders)
    }

    @try_leaf(leaf, own_faces, sight, occluders)
    if @is_whole() { return }

    after_leaf()
    node = leaf.next
  }
}

// Adds the shadows of a leaf's screens, until the whole edge is hidden.
fn Shade.try_leaf(edit self, leaf: Node, own_faces: [Int], sight: Sight, occluders: Occluders) {
  spec screens = occluders.tree.screens
  claim (old @shadows).is_prefix_of(@shadows)
  claim @open_from >= old @open_from and @open_to <= old @open_to
  claim every shadow in @shadows {
    (old @shadows).has(shadow) or is_cast_by_other(shadow, sight, screens, own_faces)
  }

  claim every i, screen in screens {
    if leaf.first <= i < leaf.end { is_dealt_with(screen, self, own_faces, sight, occluders) }
  }

  for at in leaf.first..leaf.end {
    screen = occluders.tree.screens[at]
    if own_faces.has(screen.face) { continue }
    shadow = sight.shadow(screen.corners, screen.normal) else continue
    if lies_on(own_faces, sight, screen, shadow, occluders) { continue }
    @shadows.push(shadow)
    @narrow(shadow)
    if @is_whole() { return }
  }
}
