// Finds what hides each edge.

import ../cutting/cut { Remnant }
import ../picking/edges { Edge, knows_its_faces }
import ../scene { Scene, scene_diameter }
import ./nodes { Screen }
import ./occluders { Occluders }
import ./sight { Sight }
import ./stretches {
  Place, Shadow, Span, Stretch, alternates, divide, is_dark, is_near_shadow, tiles, times_covered,
  whole,
}
import ./touching { lies_on }
import ./tree { is_too_steep }

// The remnant covers this place on the edge, or one that's within `slack` of it.
spec fn covers(remnant: Remnant, place: Int, slack: Int, scene: Scene, sight: Sight) -> Bool {
  scene.faces.get(remnant.face) is some(face)
    and sight.shadow(remnant.corners, face.plane.normal) is some(shadow)
    and shadow.from - slack <= place < shadow.to + slack
}

// A cut face covers the place, or nearly, or else a kept part of a face that isn't listed does.
spec fn is_behind(place: Int, scene: Scene, sight: Sight, own_faces: [Int]) -> Bool {
  is_near_shadow(cut_face_shadows(sight, scene), place, sight.slack())
    or any number in 0..scene.remnant_count() {
      remnant = scene.remnant(number)
      not scene.is_cut_away(number)
        and not own_faces.has(remnant.face)
        and covers(remnant, place, sight.slack(), scene, sight)
    }
}

// A sliver isn't one of an edge's own faces, since the faces on each side of it count as joined.
spec fn is_behind_other(place: Int, edge: Edge, scene: Scene, sight: Sight) -> Bool {
  is_near_shadow(cut_face_shadows(sight, scene), place, sight.slack())
    or any number in 0..scene.remnant_count() {
      remnant = scene.remnant(number)
      not scene.is_cut_away(number)
        and scene.faces.get(remnant.face) is some(face)
        and (face.is_sliver() or not face.has_side((edge.from, edge.to)))
        and covers(remnant, place, sight.slack(), scene, sight)
    }
}

// A cut face covers the place. Or else a face other than the edge's own does, no quick test has
// ruled that face out, and the edge doesn't lie on its surface there.
spec fn must_be_hidden(place: Int, own_faces: [Int], occluders: Occluders, sight: Sight) -> Bool {
  scene = occluders.scene
  is_near_shadow(cut_face_shadows(sight, scene), place, 0)
    or any number in 0..scene.remnant_count() {
      remnant = scene.remnant(number)
      not scene.is_cut_away(number)
        and scene.faces.get(remnant.face) is some(face)
        and not own_faces.has(remnant.face)
        and sight.shadow(remnant.corners, face.plane.normal) is some(shadow)
        and shadow.from <= place < shadow.to
        and not lies_on(own_faces, sight, Screen(scene, number), shadow, occluders)
        and not is_too_steep(face, scene)
        and not occluders.tree.rules_out(remnant.corners, sight, place)
    }
}

// Returns the visible and hidden stretches of the edge's kept part, in order. Their places run from
// one end of that part to the other.
pub fn stretches_of(edge: Edge, occluders: Occluders) -> List<Stretch> {
  proved require knows_its_faces(edge, occluders.scene)
  claim tiles(result, whole) and alternates(result)
  claim every place in 0..whole { times_covered(result, place) == 1 }

  // An edge is hidden only by faces other than its own.
  claim every stretch in result {
    if stretch.visibility == :hidden {
      every place in stretch.from..stretch.to {
        is_behind_other(place, edge, occluders.scene, sight_of(occluders.scene, edge))
      }
    }
  }

  // An edge with nothing around it but its own faces is visible from end to end.
  claim if occluders.scene.cut is none
      and occluders.tree.screens.all(screen => edge.face_numbers.has(screen.face)) {
    every stretch in result { stretch.visibility == :visible }
  }

  // Any span that's longer than the slack is hidden, if other faces cover it between them.
  claim every span: Span {
    if span.to - span.from > sight_of(occluders.scene, edge).slack()
        and every place in span.from..span.to {
          must_be_hidden(place, edge.face_numbers, occluders, sight_of(occluders.scene, edge))
        } {
      is_dark(result, span)
    }
  }

  stretches_along(sight_of(occluders.scene, edge), edge.face_numbers, occluders)
}

// The same for any line, such as a hatch line. It isn't hidden by `own_faces`, which it runs along.
pub fn stretches_along(sight: Sight, own_faces: [Int], occluders: Occluders) -> List<Stretch> {
  claim tiles(result, whole) and alternates(result)
  claim every place in 0..whole { times_covered(result, place) == 1 }

  // What's removed hides nothing.
  claim every stretch in result {
    if stretch.visibility == :hidden {
      every place in stretch.from..stretch.to {
        is_behind(place, occluders.scene, sight, own_faces)
      }
    }
  }

  claim if occluders.scene.cut is none
      and occluders.tree.screens.all(screen => own_faces.has(screen.face)) {
    every stretch in result { stretch.visibility == :visible }
  }

  // Nothing shows through what's kept, or through a cut face.
  claim every span: Span {
    if span.to - span.from > sight.slack() and every place in span.from..span.to {
      must_be_hidden(place, own_faces, occluders, sight)
    } {
      is_dark(result, span)
    }
  }

  shadows = shadows_on(own_faces, sight, occluders)
  prove every shadow in shadows {
    every place in shadow.from - sight.slack()..shadow.to + sight.slack() {
      is_behind(place, occluders.scene, sight, own_faces)
    }
  }

  prove if occluders.scene.cut is none
      and occluders.tree.screens.all(screen => own_faces.has(screen.face)) {
    shadows.first() is none
  }

  divide(shadows, sight.slack())
}

// Some face other than the edge's own casts this shadow.
spec fn is_cast_by_other(
  shadow: Shadow,
  sight: Sight,
  screens: [Screen],
  own_faces: [Int],
) -> Bool {
  any screen in screens {
    not own_faces.has(screen.face) and sight.shadow(screen.corners, screen.normal) == shadow
  }
}

// What's been found of the shadows on an edge. All of it before `open_from` and after `open_to` is
// known to be hidden. Once they meet, the search stops, which saves looking through every layer in
// front of a deep edge.
type Shade {
  shadows: List<Shadow> = [],
  open_from: Place = 0,
  open_to: Place = whole,
  leaves_tried: Int = 0,
}
  claim every place in 0..whole {
    @open_from <= place < @open_to or is_near_shadow(@shadows, place, 0)
  }

fn Shade.is_whole(self) -> Bool { @open_from >= @open_to }

fn Shade.narrow(edit self, shadow: Shadow) {
  proved require @shadows.has(shadow)
  claim @open_from >= old @open_from and @open_to <= old @open_to

  if shadow.from <= @open_from { @open_from = max(@open_from, shadow.to) }
  if shadow.to >= @open_to { @open_to = min(@open_to, shadow.from) }
}

// The screen's shadow has been found, if it's one that counts.
spec fn is_dealt_with(
  screen: Screen,
  shade: Shade,
  own_faces: [Int],
  sight: Sight,
  occluders: Occluders,
) -> Bool {
  if own_faces.has(screen.face) { return true }
  shadow = sight.shadow(screen.corners, screen.normal) else return true
  shade.shadows.has(shadow)
    or lies_on(own_faces, sight, screen, shadow, occluders)
    or every place in shade.open_from..shade.open_to {
      occluders.tree.rules_out(screen.corners, sight, place)
    }
}

// Finds enough of the faces' shadows on an edge to cover all that they hide of it.
fn shade_on(own_faces: [Int], sight: Sight, occluders: Occluders) -> Shade {
  claim every shadow in result.shadows {
    is_cast_by_other(shadow, sight, occluders.tree.screens, own_faces)
  }

  claim every screen in occluders.tree.screens {
    is_dealt_with(screen, result, own_faces, sight, occluders)
  }

  // The fronts of a few columns often hide an edge between them, so those are all tried first.
  var shade = Shade {}
  if shade.search(own_faces, sight, occluders, is_hasty: true) { return shade }

  for shadow in shade.shadows.sorted_by(it => it.from) { shade.narrow(shadow) }
  for shadow in shade.shadows.sorted_by(it => -it.to) { shade.narrow(shadow) }
  _ = shade.search(own_faces, sight, occluders, is_hasty: false)
  shade
}

// Returns whether it dealt with every screen. A hasty search skips the rest of a column once it has
// a shadow from it.
fn Shade.search(
  edit self,
  own_faces: [Int],
  sight: Sight,
  occluders: Occluders,
  is_hasty: Bool,
) -> Bool {
  claim result or is_hasty
  claim every shadow in @shadows {
    (old @shadows).has(shadow) or is_cast_by_other(shadow, sight, occluders.tree.screens, own_faces)
  }

  claim not result or every screen in occluders.tree.screens {
    is_dealt_with(screen, self, own_faces, sight, occluders)
  }

  var node: Size = 0, has_skipped = false
  while not @is_whole()
      and occluders.tree.next_leaf(node, sight, Span { from: @open_from, to: @open_to })
        is some(leaf) {
    invariant has_skipped or every i, screen in occluders.tree.screens {
      i >= occluders.tree.screens_before(node)
        or is_dealt_with(screen, self, own_faces, sight, occluders)
    }

    count = @shadows.size
    for at in leaf.first..leaf.end {
      invariant has_skipped or every i, screen in occluders.tree.screens {
        i >= at or is_dealt_with(screen, self, own_faces, sight, occluders)
      }

      screen = occluders.tree.screens[at]
      if own_faces.has(screen.face) { continue }
      shadow = sight.shadow(screen.corners, screen.normal) else continue
      if lies_on(own_faces, sight, screen, shadow, occluders) { continue }
      @shadows.push(shadow)
      @narrow(shadow)
      if @is_whole() { return true }
    }

    @leaves_tried += 1
    node = if is_hasty and @shadows.size > count and occluders.tree.columns is some(columns) {
      columns.end_of(leaf)
    } else {
      leaf.next
    }

    has_skipped = has_skipped or node != leaf.next
  }

  not has_skipped
}

// Returns enough of the shadows on an edge to cover all that's hidden of it.
fn shadows_on(own_faces: [Int], sight: Sight, occluders: Occluders) -> List<Shadow> {
  claim every shadow in result {
    is_cast_by_other(shadow, sight, occluders.tree.screens, own_faces)
      or cut_face_shadows(sight, occluders.scene).has(shadow)
  }

  claim every place in 0..whole {
    if must_be_hidden(place, own_faces, occluders, sight) { is_near_shadow(result, place, 0) }
  }

  var shade = shade_on(own_faces, sight, occluders)
  if not shade.is_whole() {
    shade.shadows.append(cut_face_shadows(sight, occluders.scene))
  }

  shade.shadows
}

// Measures the work of finding what hides an edge.
pub fn leaves_tried(edge: Edge, occluders: Occluders) -> Int {
  shade_on(edge.face_numbers, sight_of(occluders.scene, edge), occluders).leaves_tried
}

// A cut face that's seen exactly edge on hides nothing.
fn cut_face_shadows(sight: Sight, scene: Scene) -> List<Shadow> {
  claim if scene.cut is none { result.is_empty() }

  cut = scene.cut else return []
  if cut.blade.normal.z.abs() * scene_diameter <= scene.rounding {
    []
  } else {
    cut.shadows_on(sight)
  }
}

pub fn sight_of(scene: Scene, edge: Edge) -> Sight {
  (start, end) = scene.kept_ends(edge.from, edge.to)
  Sight(start, end, scene.rounding, scene.tolerance, drift_of(scene, edge))
}

// A whole surface may be made of slivers, and a side that's joined across that mustn't be seen
// through it. So no more than this many tolerances are allowed for drift.
const most_drift = 4.0

// A side that's split follows the slivers beside it, which can take it behind its own surface.
fn drift_of(scene: Scene, edge: Edge) -> F64 {
  var drift = 0.0
  for number in edge.face_numbers {
    face = scene.faces[number]
    for end in [edge.from, edge.to] {
      if face.corners.has(end) { continue }
      offset = scene.points[end].position - scene.points[face.corners[0]].position
      drift = max(drift, offset.dot(face.plane.normal).abs())
    }
  }

  min(drift, most_drift * scene.tolerance)
}
