// Makes the outline of a fine curve whole.
//
// Where a curve is finer than the tolerance, `pick_edges` can only guess where it turns away. Its
// line may stray, be hidden behind the curve, or be missing. So the guess is checked on the page. A
// stray edge is dropped, and a true fold is added wherever it shows with no visible line beside it.

import vectors { Vec3 }
import ../cutting/cut_outline { CutOutline }
import ../geometry/bounds { Bounds }
import ../hiding/nodes { Screen }
import ../hiding/occluders { Occluders }
import ../hiding/stretches { Place, fraction_at, whole }
import ../hiding/tree { Tree }
import ../picking/edges { Edge, are_distinct, has_ends, knows_its_faces }
import ../scene { Scene, slight_angle }
import ./drawn { Drawn }
import ./folds { find_folds }
import ./walks { Walker }

// A line stands for an outline that's within this many tolerances of it on the page.
const reach_tolerances = 2.0

// A surface that goes back by more than this within that reach is seen edge on.
const drop_tolerances = reach_tolerances / slight_angle

// `edges` are from `pick_edges`.
pub fn mend_outlines(
  take edges: List<Edge>,
  occluders: Occluders,
  cut_outlines: [CutOutline],
) -> List<Edge> {
  proved require are_distinct(edges, occluders.scene)
  proved require every edge in edges { knows_its_faces(edge, occluders.scene) }
  claim are_distinct(result, occluders.scene)
  claim every edge in result { knows_its_faces(edge, occluders.scene) }
  claim every edge in result { edge.kind == :silhouette or (old edges).has(edge) }

  // Only a guess is ever dropped, and a drawing with no tolerance is left alone.
  claim every edge in old edges { edge.is_guess or has_ends(result, edge.from, edge.to) }
  claim occluders.scene.has_tolerance() or identical(result, old edges)

  scene = occluders.scene
  if not scene.has_tolerance() { return edges }
  cut_away = Tree.of_cut_away(scene)
  places = [whole / 4, whole / 4 * 3]
  edges.retain(
    edge => not edge.is_guess or places.any(at => is_at_brink(edge, at, occluders, cut_away))
  )

  var folds = find_folds(scene, occluders.surfaces)
  folds.retain(fold => not fold.is_among(edges))
  if folds.is_empty() { return edges }

  var drawn = Drawn(edges, cut_outlines, scene), walker = Walker()
  for fold in folds {
    invariant every edge in drawn.added { folds.has(edge) }

    gaps = drawn.gaps_along(fold, reach_tolerances * scene.tolerance, occluders)
    if gaps.is_empty() { continue }

    kept = scene.kept_span(fold.from, fold.to)
    places_on_fold = gaps.map(gap => kept.place_at((gap.from + gap.to) / 2))
    if places_on_fold.any(place => is_at_brink(fold, place, occluders, cut_away))
        or walker.turns_away(fold, scene) {
      drawn.add([fold], scene)
    }
  }

  drawn.into_edges(scene)
}

// Says whether the mesh drops away on one side of an edge, just beyond a place on it. If it carries
// on to both sides, the edge is only a wrinkle, even if a section has removed one of them.
fn is_at_brink(edge: Edge, place: Place, occluders: Occluders, cut_away: Tree) -> Bool {
  Occluders { scene, tree, .. } = occluders
  (start, end) = (scene.points[edge.from].position, scene.points[edge.to].position)
  mesh = scene.points[edge.from].mesh
  across = Vec3.of((end - start).xy().perpendicular().normalize_or_zero(), 0.0)
  [reach_tolerances, -reach_tolerances].any(step => {
    probe = start.mix(end, fraction_at(place)) + across * (step * scene.tolerance)
    bounds = Bounds.near(probe, probe, 0.0, drop_tolerances * scene.tolerance)
    not tree.any_in(bounds, screen => passes_by(screen, mesh, probe, scene))
      and not cut_away.any_in(bounds, screen => passes_by(screen, mesh, probe, scene))
  })
}

// Says whether one of a mesh's faces is at a point's place on the page, and its plane may pass near
// the point.
fn passes_by(screen: Screen, mesh: Int, point: Vec3<F64>, scene: Scene) -> Bool {
  (a, b, c) = (screen.corners[0] - point, screen.corners[1] - point, screen.corners[2] - point)
  if [a.cross(b), b.cross(c), c.cross(a)].any(turn => turn.z * screen.normal.z < 0.0) {
    return false
  }

  distance = a.dot(screen.normal).abs()
  depth = distance / screen.normal.z.abs()
  doubt = scene.faces[screen.face].plane.wobble * depth
  depth <= drop_tolerances * scene.tolerance
    and distance <= 2.0 * reach_tolerances * scene.tolerance + doubt
    and scene.mesh_of(scene.faces[screen.face]) == mesh
}
