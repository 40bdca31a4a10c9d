// Finds the edges where two of a mesh's patches meet.
//
// They're kept apart from the other edges until those are final. So a patch line can't part a
// surface, stand for an outline or take the place of another line.

import ./edges { Edge, has_stroke, in_order }
import ./kinds { coincide }
import ./mesh { Mesh }
import ./scene { Facing, Scene }
import ./sides { Side, carried_straight_on }

// Returns them all as patch lines, including those that are also creases or silhouettes. `sides` is
// from `sorted_sides`, and `guides` and `facings` have one for each of the scene's faces.
pub fn find_patch_edges(
  scene: Scene,
  meshes: [Mesh],
  sides: [Side],
  guides: [Int],
  facings: [Facing],
) -> List<Edge> {
  var edges = List<Edge>()
  if meshes.all(mesh => mesh.patches.is_empty()) { return edges }

  for meeting in sides.chunks_by(side => side.edge()) {
    (from, to) = meeting[0].edge()
    patches = meshes[scene.points[from].mesh].patches
    if patches.is_empty() { continue }

    other = side_across(meeting, scene, guides, facings) else continue
    (first, second) = (scene.faces[meeting[0].face], scene.faces[other.face])
    if patches[first.triangle] == patches[second.triangle] { continue }

    // A flat diagonal is never drawn, whatever its patches.
    if meeting[1..].any(side => carried_straight_on(meeting[0], side, scene)) { continue }

    faces = meeting.map(side => side.face)
    if has_stroke(scene, from, to, faces) {
      edges.push(Edge { from, to, kind: :patch_line, faces })
    }
  }

  edges
}

// Returns the first side whose face doesn't lie on top of the first side's. A meeting is in the
// order of the caller's triangles, so those two give the patches.
fn side_across(meeting: [Side], scene: Scene, guides: [Int], facings: [Facing]) -> Side? {
  first = meeting[0].wing(scene, guides, facings)
  meeting[1..].first_where(side => not coincide(first, side.wing(scene, guides, facings)))
}

// Adds each of the patch edges that isn't already drawn as something else.
pub fn with_patch_lines(take edges: List<Edge>, take patch_edges: List<Edge>) -> List<Edge> {
  if patch_edges.is_empty() { return edges }

  drawn = Set.of(edges.map(edge => (edge.from, edge.to)))
  patch_edges.retain(edge => not drawn.has((edge.from, edge.to)))
  edges.append(patch_edges)
  in_order(edges)
}
