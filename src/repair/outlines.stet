// Makes the outline of a fine curve whole.
//
// Where a curve is finer than the tolerance, `pick_edges` can only guess where it turns away. Its
// line may stray, be hidden behind the curve, or be missing. So the guess is checked on the page. A
// stray edge is dropped, and a true fold is added wherever it shows with no visible line beside it.

import vectors { Vec3 }
import ../cutting/cut_outline { CutOutline, visible_contours }
import ../geometry/bounds { Bounds }
import ../geometry/contours { Contours }
import ../hiding/hiding { sight_of, stretches_of }
import ../hiding/nodes { Screen }
import ../hiding/occluders { Occluders }
import ../hiding/stretches { Place, Span, fraction_at, whole }
import ../hiding/tree { Tree }
import ../picking/edges { Edge, are_distinct, has_ends, in_order, is_in_one_mesh, knows_its_faces }
import ../scene { Scene, slight_angle }
import ./edge_index { EdgeIndex }
import ./folds { find_folds }
import ./walks { Walker }

// A line stands for an outline that's within this many tolerances of it on the page.
const reach_tolerances = 2.0

// A surface that goes back by more than this within that reach is seen edge on.
const drop_tolerances = reach_tolerances / slight_angle

// `edges` are from `pick_edges`. A cut outline stands for a fold as any other line does.
pub fn mend_outlines(
  take edges: List<Edge>,
  occluders: Occluders,
  cut_outlines: [CutOutline],
) -> List<Edge> {
  proved require are_distinct(edges, occluders.scene)
  proved require every edge in edges { knows_its_faces(edge, occluders.scene) }
  claim are_distinct(result, occluders.scene)
  claim every edge in result { knows_its_faces(edge, occluders.scene) }
  claim every edge in result { edge.kind == :silhouette or (old edges).has(edge) }

  // Only a guess is ever dropped, and a drawing with no tolerance is left alone.
  claim every edge in old edges { edge.is_guess or has_ends(result, edge.from, edge.to) }
  claim occluders.scene.has_tolerance() or identical(result, old edges)

  scene = occluders.scene
  if not scene.has_tolerance() { return edges }
  cut_away = Tree.of_cut_away(scene)
  places = [whole / 4, whole / 4 * 3]
  edges.retain(
    edge => not edge.is_guess or places.any(at => is_at_brink(edge, at, occluders, cut_away))
  )

  folds = find_folds(scene, occluders.surfaces)
  if folds.is_empty() { return edges }

  outline = visible_contours(cut_outlines, scene)
  drawn = Set.of(edges.map(edge => (edge.from, edge.to)))
  var lines = EdgeIndex(edges, scene), shown = Map<Int, List<Span>>(), walker = Walker()
  for fold in folds {
    invariant every edge in edges { is_in_one_mesh(edge, scene) and knows_its_faces(edge, scene) }
    invariant every edge in edges { edge.kind == :silhouette or (old edges).has(edge) }

    if drawn.has((fold.from, fold.to)) { continue }
    var gaps = find_gaps(fold, edges, lines, edit shown, occluders)
    close_outlined_gaps(edit gaps, fold, outline, scene)
    kept = scene.kept_span(fold.from, fold.to)
    if gaps.is_empty() { continue }
    places_on_fold = gaps.map(gap => kept.place_at((gap.from + gap.to) / 2))
    if places_on_fold.any(place => is_at_brink(fold, place, occluders, cut_away))
        or walker.turns_away(fold, scene) {
      lines.add([fold], scene)
      edges.push(fold)
    }
  }

  in_order(edges)
}

// Returns the parts of a fold that would show, and that have no visible line beside them. `lines`
// are the edges, and `shown` has the visible parts of those that have been worked out.
fn find_gaps(
  fold: Edge,
  edges: [Edge],
  lines: EdgeIndex,
  edit shown: Map<Int, List<Span>>,
  occluders: Occluders,
) -> List<Span> {
  proved require knows_its_faces(fold, occluders.scene)
  proved require every edge in edges { knows_its_faces(edge, occluders.scene) }

  // A surface that's seen edge on has countless folds, each behind countless faces. So it's far
  // quicker to find the lines beside a fold first, and only then to see whether it shows.
  (sight, reach) = (sight_of(occluders.scene, fold), reach_tolerances * occluders.scene.tolerance)
  var closed = List<Span>(), rest: List<Span> = [Span { from: 0, to: whole }]
  for number in lines.beside(sight, reach) {
    (start, end) = occluders.scene.kept_ends(edges[number].from, edges[number].to)
    if not shown.has(number) { shown[number] = visible_parts(edges[number], occluders) }

    for part in shown[number] {
      (from, to) = (start.mix(end, fraction_at(part.from)), start.mix(end, fraction_at(part.to)))
      beside = sight.part_beside(from, to, reach) else continue
      closed.push(beside)
      rest = without(rest, beside, sight.slack())
      if rest.is_empty() { return [] }
    }
  }

  var gaps = visible_parts(fold, occluders)
  for beside in closed { gaps = without(gaps, beside, sight.slack()) }
  gaps
}

fn close_outlined_gaps(edit gaps: List<Span>, fold: Edge, outline: Contours, scene: Scene) {
  if gaps.is_empty() { return }
  sight = sight_of(scene, fold)
  for closed in outline.parts_beside(sight, reach_tolerances * scene.tolerance, _ => true) {
    gaps = without(gaps, closed, sight.slack())
  }
}

fn visible_parts(edge: Edge, occluders: Occluders) -> List<Span> {
  proved require knows_its_faces(edge, occluders.scene)

  stretches_of(edge, occluders)
    .filter(stretch => stretch.visibility == :visible)
    .map(stretch => Span { from: stretch.from, to: stretch.to })
}

// Returns what's left of the gaps, apart from pieces that are no longer than `slack`.
fn without(gaps: [Span], closed: Span, slack: Place) -> List<Span> {
  var rest = List<Span>()
  for gap in gaps {
    for (from, to) in [(gap.from, min(gap.to, closed.from)), (max(gap.from, closed.to), gap.to)] {
      if to - from > slack { rest.push(Span { from, to }) }
    }
  }

  rest
}

// Says whether the mesh drops away on one side of an edge, just beyond a place on it. If it carries
// on to both sides, the edge is only a wrinkle, even if a section has removed one of them.
fn is_at_brink(edge: Edge, place: Place, occluders: Occluders, cut_away: Tree) -> Bool {
  Occluders { scene, tree, .. } = occluders
  (start, end) = (scene.points[edge.from].position, scene.points[edge.to].position)
  mesh = scene.points[edge.from].mesh
  across = Vec3.of((end - start).xy().perpendicular().normalize_or_zero(), 0.0)
  [reach_tolerances, -reach_tolerances].any(step => {
    probe = start.mix(end, fraction_at(place)) + across * (step * scene.tolerance)
    bounds = Bounds.near(probe, probe, 0.0, drop_tolerances * scene.tolerance)
    not tree.any_in(bounds, screen => passes_by(screen, mesh, probe, scene))
      and not cut_away.any_in(bounds, screen => passes_by(screen, mesh, probe, scene))
  })
}

// Says whether one of a mesh's faces is at a point's place on the page, and its plane may pass near
// the point.
fn passes_by(screen: Screen, mesh: Int, point: Vec3<F64>, scene: Scene) -> Bool {
  (a, b, c) = (screen.corners[0] - point, screen.corners[1] - point, screen.corners[2] - point)
  if [a.cross(b), b.cross(c), c.cross(a)].any(turn => turn.z * screen.normal.z < 0.0) {
    return false
  }

  distance = a.dot(screen.normal).abs()
  depth = distance / screen.normal.z.abs()
  doubt = scene.faces[screen.face].plane.wobble * depth
  depth <= drop_tolerances * scene.tolerance
    and distance <= 2.0 * reach_tolerances * scene.tolerance + doubt
    and scene.mesh_of(scene.faces[screen.face]) == mesh
}
