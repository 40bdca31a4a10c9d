// Adds the rims, borders and silhouettes that are lost among faces too narrow to show a bend.
//
// A hint says where such a line may be. It's drawn if a walk across the surface shows it too, and
// no other line already stands for it.

import vectors { Vec3 }
import ../cutting/cut_outline { CutOutline }
import ../geometry/bounds { Bounds }
import ../hiding/occluders { Occluders }
import ../hiding/sight { distance_to }
import ../mesh { Mesh }
import ../picking/edges { Edge, are_distinct, knows_its_faces }
import ../scene { Scene, slight_angle }
import ../view { View }
import ./drawn { Drawn }
import ./hints { Bend, Hint, Shape, find_hints }
import ./walks { Arm, Walker, least_reach, most_reach }

// A line isn't lost if there's another within this many tolerances. Joining vertices may have moved
// it by one more.
const stand_in_tolerances = 2.5

// A long edge is checked for that at no more than this many steps along it.
const most_steps = 32

// A bend that's near the crease angle is measured again, over this many tolerances each way.
const sure_reach = 200.0

// The lines of each round can stand for those of the next. The folds that the caller gave make one
// clean line, and those that joining vertices has made can fill its gaps.
type Round = borders_and_rims | given_folds | joined_folds

table round_of(shape: Shape) -> Round {
  :border(_) or :rim(_) => :borders_and_rims
  :given_fold           => :given_folds
  :joined_fold          => :joined_folds
}

// `edges` are from `mend_outlines`. The scene is of `meshes` and `view`, and `crease_angle` is in
// radians.
pub fn with_fine_lines(
  take edges: List<Edge>,
  occluders: Occluders,
  cut_outlines: [CutOutline],
  meshes: [Mesh],
  view: View,
  crease_angle: F64,
) -> List<Edge> {
  proved require are_distinct(edges, occluders.scene)
  claim are_distinct(result, occluders.scene)

  // Every edge stays just as it was, and a drawing with no tolerance gains none.
  claim every edge in old edges { result.has(edge) }
  claim occluders.scene.has_tolerance() or identical(result, old edges)
  claim every edge in result {
    (old edges).has(edge) or (knows_its_faces(edge, occluders.scene) and edge.kind != :patch_line)
  }

  scene = occluders.scene
  if not scene.has_tolerance() { return edges }
  var hints = find_hints(scene, meshes, view, crease_angle)
  hints.retain(hint => not hint.edge.is_among(edges))
  if hints.is_empty() { return edges }

  var edge_counts = List.filled(scene.points.size, 0)
  for edge in edges {
    for end in [edge.from, edge.to] { edge_counts[end] += 1 }
  }

  var drawn = Drawn(edges, cut_outlines, scene), walker = Walker()
  for round in Round.all {
    invariant every edge in drawn.added {
      any hint in hints { hint.edge == edge }
    }

    lost = lost_runs(
      hints.filter(hint => round_of(hint.shape) == round),
      hint => lacks_line(hint, drawn, edge_counts, scene),
      hint => is_real(hint, edit walker, occluders, crease_angle),
    )

    drawn.add(lost, scene)
  }

  drawn.into_edges(scene)
}

// Returns each run of edges that pass a test, if it's lost at any point. All of such a run is
// drawn, so that it has no gap where it crosses another line.
fn lost_runs(hints: [Hint], is_lost: fn(Hint) -> Bool, passes: fn(Hint) -> Bool) -> List<Edge> {
  claim every edge in result {
    any hint in hints { hint.edge == edge }
  }

  var ending_at = Map<Int, List<Int>>()
  for number, hint in hints {
    for end in [hint.edge.from, hint.edge.to] { ending_at.get_or_insert(end, []).push(number) }
  }

  var lost = List<Edge>(), is_tried = List.filled(hints.size, false)
  for first, hint in hints {
    if is_tried[first] or not is_lost(hint) { continue }
    var waiting: List<Int> = [first]
    while waiting.pop() is some(number) {
      if replace(edit is_tried[number], true) or not passes(hints[number]) { continue }
      edge = hints[number].edge
      lost.push(edge)
      for end in [edge.from, edge.to] { waiting.append(ending_at.swap_remove(end) else []) }
    }
  }

  lost
}

// `edge_counts` says how many drawn edges end at each of the scene's points.
fn lacks_line(hint: Hint, drawn: Drawn, edge_counts: [Int], scene: Scene) -> Bool {
  edge = hint.edge
  match hint.shape {
    // A rim that's drawn in dashes would pass for a hidden line, however short its gaps are. So a
    // line is always carried on from a loose end.
    :border(_) | :rim(_) => [edge.from, edge.to].any(end => edge_counts[end] == 1)
      or not has_stand_in(edge, drawn, scene, is_on_page: false)

    // A fold wanders in depth, so only the page counts.
    :given_fold | :joined_fold => not has_stand_in(edge, drawn, scene, is_on_page: true)
  }
}

// Says whether there's a line of its mesh near an edge all the way along, in space or on the page.
fn has_stand_in(edge: Edge, drawn: Drawn, scene: Scene, is_on_page: Bool) -> Bool {
  (start, end) = scene.kept_ends(edge.from, edge.to)
  (reach, mesh) = (stand_in_tolerances * scene.tolerance, scene.points[edge.from].mesh)
  steps = ((end - start).length() / reach).ceil().to_int_clamped(1, most_steps)
  points = List.filled_by(steps + 1, step => start.mix(end, F64(step) / F64(steps)))
  points.all(point => drawn.has_line_near(mesh, point, reach, is_on_page, scene))
}

fn is_real(hint: Hint, edit walker: Walker, occluders: Occluders, crease_angle: F64) -> Bool {
  // Rounding can turn a tiny triangle any way, so the edge's own direction is tried too.
  edge = hint.edge
  scene = occluders.scene
  run = scene.points[edge.to].position - scene.points[edge.from].position
  match hint.shape {
    :border(given) => [given, run].any(along => is_open(edge, along, edit walker, occluders))
    :rim(bend) => [bend.along, run].any(along => {
      is_sharp(edge, Bend { ..bend, along }, edit walker, scene, crease_angle)
    })
    :given_fold | :joined_fold => walker.turns_away(edge, scene)
  }
}

// The surface is looked for within this many tolerances of a point that's twice as far past an
// edge. That keeps clear of the edge's own side, which joining vertices can make ragged by one
// tolerance. The other half is a margin that has no derivation, so take it as found by trial.
const probe_tolerances = 1.5

// Says whether there's a wide surface on one side of an edge, and none across a mere crack.
fn is_open(edge: Edge, along: Vec3<F64>, edit walker: Walker, occluders: Occluders) -> Bool {
  Occluders { scene, tree, .. } = occluders
  (reach, near) = (least_reach * scene.tolerance, probe_tolerances * scene.tolerance)
  arms = walker.arms(edge, along, reach, scene, _ => true)
  inward = arms.first()?.point_at(reach) else return false
  middle = scene.points[edge.from].position.mix(scene.points[edge.to].position, 0.5)
  probe = middle - inward.normalize_or_zero() * (2.0 * near)
  not tree.any_in(Bounds.near(probe, probe, near, near), screen => {
    scene.mesh_of(scene.faces[screen.face]) == scene.points[edge.from].mesh
      and distance_to(screen.corners, screen.normal, probe) <= near
  })
}

// A walk measures a bend twice: at its full reach, and at `near_share` of that. A rim bends as much
// both times, but a smooth curve's bend shrinks with the distance, to that same share. So
// `least_share_of_far` has to lie between `near_share` and 1.
//
// Only that order has a reason. Take the values, and the next, as found by trial on the rounded
// parts of tests/fine_features.tests.
const near_share = 3.0 / 8.0
const least_share_of_far = 0.55

// Rounding tilts the faces at an edge, so their bend may differ from a walk's by this factor. A
// walk that's farther off than that has found a rim that's elsewhere, or none.
const most_mismatch = 2.0

// Says whether a walk across an edge has the bend that its faces seem to.
fn is_sharp(edge: Edge, bend: Bend, edit walker: Walker, scene: Scene, crease_angle: F64) -> Bool {
  // Where the faces bend too little, the walk goes farther, and gets no benefit of the doubt.
  is_blunt = bend.angle + slight_angle < crease_angle
  least = if is_blunt { 2.0 * least_reach } else { least_reach }

  // Each of two arms may end a tolerance off, which is the wobble. At a reach of 4 tolerances over
  // the angle, that could explain only half of the bend.
  reach = (4.0 / bend.angle).clamp(least, most_reach) * scene.tolerance
  wobble = 2.0 * scene.tolerance / reach
  arms = walker.arms(edge, bend.along, reach, scene, _ => true)
  first = arms.first() else return false
  arms[1..].any(other => {
    far = bend_between(first, other, reach) else return false
    near = bend_between(first, other, reach * near_share) else return false

    is_abrupt = far > wobble and near >= least_share_of_far * far
    matches_faces =
      near >= bend.angle / most_mismatch and far <= most_mismatch * bend.angle + wobble
    if not is_abrupt or not matches_faces { return false }

    if min(near, far) >= crease_angle + wobble { return true }
    (if is_blunt { min(near, far) } else { max(near, far) + wobble }) >= crease_angle
      and not is_surely_under(edge, bend.along, edit walker, scene, crease_angle)
  })
}

// Says whether the surface runs so far and straight from an edge that it's plainly no crease. Its
// bend has to fall short by twice the wobble at that reach.
fn is_surely_under(
  edge: Edge,
  along: Vec3<F64>,
  edit walker: Walker,
  scene: Scene,
  crease_angle: F64,
) -> Bool {
  reach = sure_reach * scene.tolerance
  arms = walker.arms(edge, along, reach, scene, _ => true)
  arms is [first, second]
    and arms.all(arm => arm.is_straight(reach, scene.tolerance))
    and bend_between(first, second, reach) is some(angle)
    and angle + 4.0 / sure_reach < crease_angle
}

// The angle between the straight lines to the points that are this far along two arms.
fn bend_between(first: Arm, second: Arm, distance: F64) -> F64? {
  (a, b) = (try first.point_at(distance), try second.point_at(distance))
  a.cross(b).length().atan2(-a.dot(b))
}
