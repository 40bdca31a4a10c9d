// Finds where a fine curve really turns away, with nothing allowed for the tolerance.
//
// A solid's true outline is made of such folds, and nothing of the solid is in front of it. But
// rounding makes many other folds, so these are only candidates for drawing.

import graph { UnionFind }
import ../picking/edges { Edge, chunks_are_meetings, is_in_one_mesh, knows_its_faces }
import ../picking/sides { Side, is_fold, sides_among, were_flat }
import ../picking/surfaces { Surfaces }
import ../scene { Scene }

// Returns the folds that `pick_edges` may have missed. A fold across something flat mustn't be
// drawn, so the edges around that take its place.
pub fn find_folds(scene: Scene, surfaces: Surfaces) -> List<Edge> {
  claim every fold in result { is_in_one_mesh(fold, scene) and knows_its_faces(fold, scene) }
  claim every fold in result { fold.kind == :silhouette }

  sides = sides_among(scene, doubtful_points(scene, surfaces))
  folded = folded_flat_faces(sides, scene, surfaces)

  var folds = List<Edge>()
  proof chunks_are_meetings(sides, scene)
  for meeting in sides.chunks_by(side => side.edge()) {
    if not is_fold(meeting, scene) and not meeting.any(side => folded.has(side.face)) { continue }

    // This also skips an edge with only one face, which is a border or a lone sliver's side.
    if meeting[1..].all(side => surfaces.join_flat(side.face, meeting[0].face)) { continue }
    if were_flat(meeting, scene) { continue }
    folds.push(Edge.along(meeting, :silhouette, scene) else continue)
  }

  folds
}

// Marks the corners of the slivers, and of the faces of curves that are narrow on the page. A flat
// surface already has lines around it.
fn doubtful_points(scene: Scene, surfaces: Surfaces) -> List<Bool> {
  var is_marked = List.filled(scene.points.size, false)
  for number, face in scene.faces {
    if face.is_sliver() or (face.facing == 0 and not surfaces.is_flat(number)) {
      for corner in face.corners { is_marked[corner] = true }
    }
  }

  is_marked
}

// Returns the faces that are part of something flat which may have a fold across it.
fn folded_flat_faces(sides: [Side], scene: Scene, surfaces: Surfaces) -> Set<Int> {
  // Joining vertices can fold one flat facet of a curve.
  var facets = UnionFind(), beside_folds = List<Int>()
  for meeting in sides.chunks_by(side => side.edge()) {
    if not were_flat(meeting, scene) { continue }
    for side in meeting[1..] { _ = facets.union(meeting[0].face, side.face) }
    if is_fold(meeting, scene) { beside_folds.push(meeting[0].face) }
  }

  folded_facets = Set.of(beside_folds.map(face => facets.find(face)))
  var folded = Set<Int>()
  for side in sides {
    // Slivers can lead the line around a flat surface well away from it.
    face = scene.faces[side.face]
    is_flat_wall = face.facing == 0 and not face.is_sliver() and surfaces.is_flat(side.face)
    if is_flat_wall or folded_facets.has(facets.find(side.face)) { folded.add(side.face) }
  }

  folded
}
