// Finds what hides each edge.

import ../cutting/cut { Remnant }
import ../picking/edges { Edge, knows_its_faces }
import ../scene { Scene, scene_diameter }
import ./nodes { Screen }
import ./occluders { Occluders }
import ./shade { is_cast_by_other, shade_on }
import ./sight { Sight }
import ./stretches {
  Shadow, Span, Stretch, alternates, divide, is_dark, is_near_shadow, tiles, times_covered, whole,
}
import ./touching { lies_on }
import ./tree { is_too_steep }

// The remnant covers this place on the edge, or one that's within `slack` of it.
spec fn covers(remnant: Remnant, place: Int, slack: Int, scene: Scene, sight: Sight) -> Bool {
  scene.faces.get(remnant.face) is some(face)
    and sight.shadow(remnant.corners, face.plane.normal) is some(shadow)
    and shadow.from - slack <= place < shadow.to + slack
}

// A cut face covers the place, or nearly, or else a kept part of a face that isn't listed does.
spec fn is_behind(place: Int, scene: Scene, sight: Sight, own_faces: [Int]) -> Bool {
  is_near_shadow(cut_face_shadows(sight, scene), place, sight.slack())
    or any number in 0..scene.remnant_count() {
      remnant = scene.remnant(number)
      not scene.is_cut_away(number)
        and not own_faces.has(remnant.face)
        and covers(remnant, place, sight.slack(), scene, sight)
    }
}

// A sliver isn't one of an edge's own faces, since the faces on each side of it count as joined.
spec fn is_behind_other(place: Int, edge: Edge, scene: Scene, sight: Sight) -> Bool {
  is_near_shadow(cut_face_shadows(sight, scene), place, sight.slack())
    or any number in 0..scene.remnant_count() {
      remnant = scene.remnant(number)
      not scene.is_cut_away(number)
        and scene.faces.get(remnant.face) is some(face)
        and (face.is_sliver() or not face.has_side((edge.from, edge.to)))
        and covers(remnant, place, sight.slack(), scene, sight)
    }
}

// A cut face covers the place. Or else a face other than the edge's own does, no quick test has
// ruled that face out, and the edge doesn't lie on its surface there.
spec fn must_be_hidden(place: Int, own_faces: [Int], occluders: Occluders, sight: Sight) -> Bool {
  scene = occluders.scene
  is_near_shadow(cut_face_shadows(sight, scene), place, 0)
    or any number in 0..scene.remnant_count() {
      remnant = scene.remnant(number)
      not scene.is_cut_away(number)
        and scene.faces.get(remnant.face) is some(face)
        and not own_faces.has(remnant.face)
        and sight.shadow(remnant.corners, face.plane.normal) is some(shadow)
        and shadow.from <= place < shadow.to
        and not lies_on(own_faces, sight, Screen(scene, number), shadow, occluders)
        and not is_too_steep(face, scene)
        and not occluders.tree.rules_out(remnant.corners, sight, place)
    }
}

// Returns the visible and hidden stretches of the edge's kept part, in order. Their places run from
// one end of that part to the other.
pub fn stretches_of(edge: Edge, occluders: Occluders) -> List<Stretch> {
  proved require knows_its_faces(edge, occluders.scene)
  claim tiles(result, whole) and alternates(result)
  claim every place in 0..whole { times_covered(result, place) == 1 }

  // An edge is hidden only by faces other than its own.
  claim every stretch in result {
    if stretch.visibility == :hidden {
      every place in stretch.from..stretch.to {
        is_behind_other(place, edge, occluders.scene, sight_of(occluders.scene, edge))
      }
    }
  }

  // An edge with nothing around it but its own faces is visible from end to end.
  claim if occluders.scene.cut is none
      and occluders.tree.screens.all(screen => edge.face_numbers.has(screen.face)) {
    every stretch in result { stretch.visibility == :visible }
  }

  // Any span that's longer than the slack is hidden, if other faces cover it between them.
  claim every span: Span {
    if span.to - span.from > sight_of(occluders.scene, edge).slack()
        and every place in span.from..span.to {
          must_be_hidden(place, edge.face_numbers, occluders, sight_of(occluders.scene, edge))
        } {
      is_dark(result, span)
    }
  }

  stretches_along(sight_of(occluders.scene, edge), edge.face_numbers, occluders)
}

// The same for any line, such as a hatch line. It isn't hidden by `own_faces`, which it runs along.
pub fn stretches_along(sight: Sight, own_faces: [Int], occluders: Occluders) -> List<Stretch> {
  claim tiles(result, whole) and alternates(result)
  claim every place in 0..whole { times_covered(result, place) == 1 }

  // What's removed hides nothing.
  claim every stretch in result {
    if stretch.visibility == :hidden {
      every place in stretch.from..stretch.to {
        is_behind(place, occluders.scene, sight, own_faces)
      }
    }
  }

  claim if occluders.scene.cut is none
      and occluders.tree.screens.all(screen => own_faces.has(screen.face)) {
    every stretch in result { stretch.visibility == :visible }
  }

  // Nothing shows through what's kept, or through a cut face.
  claim every span: Span {
    if span.to - span.from > sight.slack() and every place in span.from..span.to {
      must_be_hidden(place, own_faces, occluders, sight)
    } {
      is_dark(result, span)
    }
  }

  shadows = shadows_on(own_faces, sight, occluders)
  prove every shadow in shadows {
    every place in shadow.from - sight.slack()..shadow.to + sight.slack() {
      is_behind(place, occluders.scene, sight, own_faces)
    }
  }

  prove if occluders.scene.cut is none
      and occluders.tree.screens.all(screen => own_faces.has(screen.face)) {
    shadows.first() is none
  }

  divide(shadows, sight.slack())
}

// Returns enough of the shadows on an edge to cover all that's hidden of it.
fn shadows_on(own_faces: [Int], sight: Sight, occluders: Occluders) -> List<Shadow> {
  claim every shadow in result {
    is_cast_by_other(shadow, sight, occluders.tree.screens, own_faces)
      or cut_face_shadows(sight, occluders.scene).has(shadow)
  }

  claim every place in 0..whole {
    if must_be_hidden(place, own_faces, occluders, sight) { is_near_shadow(result, place, 0) }
  }

  shade = shade_on(own_faces, sight, occluders, after_leaf: () => {})
  if shade.is_whole() { return shade.shadows }

  var shadows = shade.shadows
  shadows.append(cut_face_shadows(sight, occluders.scene))
  shadows
}

// A cut face that's seen exactly edge on hides nothing.
fn cut_face_shadows(sight: Sight, scene: Scene) -> List<Shadow> {
  claim if scene.cut is none { result.is_empty() }

  cut = scene.cut else return []
  if cut.blade.normal.z.abs() * scene_diameter <= scene.rounding {
    []
  } else {
    cut.shadows_on(sight)
  }
}

pub fn sight_of(scene: Scene, edge: Edge) -> Sight {
  (start, end) = scene.kept_ends(edge.from, edge.to)
  Sight(start, end, scene.rounding, scene.tolerance, drift_of(scene, edge))
}

// A whole surface may be made of slivers, and a side that's joined across that mustn't be seen
// through it. So no more than this many tolerances are allowed for drift.
const most_drift = 4.0

// A side that's split follows the slivers beside it, which can take it behind its own surface.
fn drift_of(scene: Scene, edge: Edge) -> F64 {
  var drift = 0.0
  for number in edge.face_numbers {
    face = scene.faces[number]
    for end in [edge.from, edge.to] {
      if face.corners.has(end) { continue }
      offset = scene.points[end].position - scene.points[face.corners[0]].position
      drift = max(drift, offset.dot(face.plane.normal).abs())
    }
  }

  min(drift, most_drift * scene.tolerance)
}
