// Finds where a line may have been lost, among faces that are too narrow to show a bend.
//
// Nothing is allowed for the tolerance here, so any of these may be only rounding.

import vectors { Vec3 }
import ../geometry/planes { least_tilt }
import ../mesh { Mesh }
import ../picking/edges { Edge, chunks_are_meetings, is_in_one_mesh, knows_its_faces }
import ../picking/kinds { Kind }
import ../picking/sides { Side, is_fold, sides_among, were_flat }
import ../scene { Scene, slight_angle }
import ../view { View }
import ./walks { is_dead_end, least_bend, least_reach, lie_together }

// What an edge may be. A border or a rim has the way that it runs, which joining vertices hasn't
// made zigzag. A rim is a crease, or a silhouette that bends about enough for one.
pub type Shape = border(Vec3<F64>) | rim(Bend) | given_fold | joined_fold

pub data Bend { along: Vec3<F64>, angle: F64 }

pub data Hint { edge: Edge, shape: Shape }

// An edge may have several. The scene is of `meshes` and `view`, and `crease_angle` is in radians.
pub fn find_hints(scene: Scene, meshes: [Mesh], view: View, crease_angle: F64) -> List<Hint> {
  claim every hint in result {
    is_in_one_mesh(hint.edge, scene)
      and knows_its_faces(hint.edge, scene)
      and hint.edge.kind != :patch_line
  }

  is_fine = scene.faces.map(face => 2.0 * face.plane.wobble > least_bend)
  var is_marked = List.filled(scene.points.size, false)
  for number, face in scene.faces {
    if is_fine[number] {
      for corner in face.corners { is_marked[corner] = true }
    }
  }

  sides = sides_among(scene, is_marked)
  var hints = List<Hint>()
  proof chunks_are_meetings(sides, scene)
  for meeting in sides.chunks_by(side => side.edge()) {
    if not meeting.any(side => is_fine[side.face]) { continue }
    shapes = shapes_at(meeting, scene, meshes, view, crease_angle)
    if shapes.is_empty() or were_flat(meeting, scene) { continue }
    edge = Edge.along(meeting, shapes[0].0, scene) else continue
    hints.append(shapes.map(((kind, shape)) => Hint { edge: Edge { ..edge, kind }, shape }))
  }

  hints
}

fn shapes_at(
  meeting: [Side],
  scene: Scene,
  meshes: [Mesh],
  view: View,
  crease_angle: F64,
) -> List<(Kind, Shape)> {
  claim every (kind, _) in result { kind != :patch_line }

  first = view.turn(meeting[0].given_normal(scene))
  var is_stacked = true, is_given_fold = false, rim: (Kind, Shape)? = none
  for side in meeting[1..] {
    other = view.turn(side.given_normal(scene))
    if lie_together(first, other) { continue }
    is_stacked = false
    is_given_fold = is_given_fold
      or (lean_alike(first, other, least_tilt) and first.cross(other).length() > least_tilt)
    rim = rim else rim_between(first, other, crease_angle)
  }

  if is_stacked or is_dead_end(meeting, scene) {
    return [(:border, :border(view.turn(meeting[0].given_run(scene, meshes))))]
  }

  // Rounding can tilt a needle any way about its length, but the bend at its end is sure.
  if meeting is [a, b]
      and meeting.all(side => side.height(scene) >= least_reach * scene.tolerance) {
    rim = rim_between(a.plane(scene).normal, b.plane(scene).normal, crease_angle) else rim
  }

  var shapes = List<(Kind, Shape)>()
  if rim is some(found) and not meeting.all(side => shows_bend(side, scene)) { shapes.push(found) }
  if is_given_fold { shapes.push((:silhouette, :given_fold)) }
  if is_fold(meeting, scene) { shapes.push((:silhouette, :joined_fold)) }
  shapes
}

// Says whether a face is wide enough across a side for `classify` to have seen any rim there.
fn shows_bend(side: Side, scene: Scene) -> Bool {
  not scene.faces[side.face].is_sliver() and 2.0 * side.plane(scene).wobble <= least_bend
}

// Rounding can make a rim's faces bend less than it does, so a bend that's short of the crease
// angle by this factor still gets a hint. The value has no derivation, so take it as found by
// trial. With 1, tests/fine_features.tests loses rims.
const most_blunting = 1.5

// Each of these takes the normals of two faces as they leave an edge.
fn rim_between(a: Vec3<F64>, b: Vec3<F64>, crease_angle: F64) -> (Kind, Shape)? {
  claim result?.0 != :patch_line

  (along, cosine) = (a.cross(b), -a.dot(b))
  if cosine >= 0.0 and along.length() <= least_bend { return none }
  angle = along.length().atan2(cosine)

  if most_blunting * angle < crease_angle { return none }
  (if lean_alike(a, b, slight_angle) { :silhouette } else { :crease }, :rim(Bend { along, angle }))
}

// They fail to go to opposite sides of the edge on the page.
fn lean_alike(a: Vec3<F64>, b: Vec3<F64>, slack: F64) -> Bool {
  min(a.z, b.z) >= -slack or max(a.z, b.z) <= slack
}
