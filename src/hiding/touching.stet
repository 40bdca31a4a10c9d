// Tells an edge that lies on a surface from one that's behind it.
//
// An edge may be sunk a little way into a surface that it touches. From a low angle, the triangle
// that's in front of it can then be a long way from the one that it touches.

import ../picking/surfaces { Surfaces }
import ../scene { Scene }
import ./nodes { Screen }
import ./occluders { Occluders }
import ./sight { Sight }
import ./stretches { Shadow }

// Says whether the part of an edge that's in a screen's shadow lies on the screen's surface, and so
// isn't hidden by it. `own_faces` are those that the edge runs along.
pub fn lies_on(
  own_faces: [Int],
  sight: Sight,
  screen: Screen,
  shadow: Shadow,
  occluders: Occluders,
) -> Bool {
  Occluders { scene, surfaces, tree } = occluders

  // No line is drawn along the bumps of a rough, flat surface, so they mustn't hide its edges.
  if own_faces.any(own => surfaces.join_flat(own, screen.face)) { return true }

  // A vertex that counts as on a section's plane may stand above it, but mustn't hide the cut.
  if sight.is_on_cut
      and scene.cut is some(cut)
      and cut.blade.is_in_front_of(scene.faces[screen.face].corners[0]) {
    return true
  }

  // Otherwise the edge has to touch the screen's plane, and a face that lies flat with the screen.
  ends = [shadow.from, shadow.to]
  if not ends.all(end => sight.touches_plane(end, screen.corners[0], screen.normal)) {
    return false
  }

  if own_faces.any(own => carries_on(own, screen.face, scene, surfaces)) { return true }

  // All that's behind a face that's seen edge on is in its plane, so searching would be slow.
  not screen.is_edge_on and ends.all(end => tree.any_in(sight.surroundings(end), other => {
    carries_on(other.face, screen.face, scene, surfaces)
      and sight.touches(end, other.corners, other.normal)
  }))
}

fn carries_on(a: Int, b: Int, scene: Scene, surfaces: Surfaces) -> Bool {
  surfaces.join(a, b) and scene.faces[a].plane.may_be_parallel(scene.faces[b].plane)
}
