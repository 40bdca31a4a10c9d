// The lines that are drawn so far. A repair adds a line only where none of these stands for it.

import vectors { Vec3 }
import ../cutting/cut_outline { CutOutline, visible_contours }
import ../geometry/contours { Contours }
import ../hiding/hiding { sight_of, stretches_of }
import ../hiding/occluders { Occluders }
import ../hiding/stretches { Place, Span, fraction_at, whole }
import ../picking/edges { Edge, are_distinct, is_in_one_mesh, knows_its_faces, with_others }
import ../scene { Scene }
import ./edge_index { EdgeIndex }

// The edges are numbered through `given` and then `added`.
pub type Drawn {
  pub readonly given: List<Edge>,
  pub readonly added: List<Edge> = [],
  index: EdgeIndex,

  // The visible parts of each edge whose parts have been needed.
  shown: Map<Int, List<Span>> = Map(),

  // The visible parts of the cut outline, which stand for a line as any edge does.
  cut_outline: Contours,
}

pub fn Drawn.new(take given: List<Edge>, cut_outlines: [CutOutline], scene: Scene) -> Drawn {
  claim result.given == old given and result.added.is_empty()

  index = EdgeIndex(given, scene)
  Drawn { given, index, cut_outline: visible_contours(cut_outlines, scene) }
}

pub fn Drawn.add(edit self, take edges: List<Edge>, scene: Scene) {
  claim @added == old @added + old edges

  @index.add(edges, scene)
  @added.append(edges)
}

// Returns all of the edges, in order.
pub fn Drawn.into_edges(take self, scene: Scene) -> List<Edge> {
  proved require are_distinct(@given, scene)
  proved require every edge in @added { is_in_one_mesh(edge, scene) }
  claim are_distinct(result, scene)
  claim every edge in old @given { result.has(edge) }
  claim every edge in result { (old @given).has(edge) or (old @added).has(edge) }

  with_others(@given, @added, scene)
}

fn Drawn.edge(self, number: Int) -> read Edge {
  if number < @given.size { @given[number] } else { @added[number - @given.size] }
}

// Says whether a mesh has a line within `reach` of a point, in space or on the page.
pub fn Drawn.has_line_near(
  self,
  mesh: Int,
  point: Vec3<F64>,
  reach: F64,
  is_on_page: Bool,
  scene: Scene,
) -> Bool {
  @index.any_near(point, reach, is_on_page, number => scene.points[@edge(number).from].mesh == mesh)
    or @cut_outline.any_near(point, reach, is_on_page, owner => owner == mesh)
}

// Returns the parts of a fold that would show, and have no visible line within `reach` on the page.
pub fn Drawn.gaps_along(edit self, fold: Edge, reach: F64, occluders: Occluders) -> List<Span> {
  proved require knows_its_faces(fold, occluders.scene)
  proved require every edge in @given { knows_its_faces(edge, occluders.scene) }
  proved require every edge in @added { knows_its_faces(edge, occluders.scene) }

  // A surface that's seen edge on has countless folds, each behind countless faces. So it's far
  // quicker to find the lines beside a fold first, and only then to see whether it shows.
  sight = sight_of(occluders.scene, fold)
  var closed = List<Span>(), rest: List<Span> = [Span { from: 0, to: whole }]
  for number in @index.beside(sight, reach) {
    (start, end) = occluders.scene.kept_ends(@edge(number).from, @edge(number).to)
    if not @shown.has(number) { @shown[number] = visible_parts(@edge(number), occluders) }

    for part in @shown[number] {
      (from, to) = (start.mix(end, fraction_at(part.from)), start.mix(end, fraction_at(part.to)))
      beside = sight.part_beside(from, to, reach) else continue
      closed.push(beside)
      rest = without(rest, beside, sight.slack())
      if rest.is_empty() { return [] }
    }
  }

  var gaps = visible_parts(fold, occluders)
  for beside in closed { gaps = without(gaps, beside, sight.slack()) }
  if gaps.is_empty() { return gaps }

  for beside in @cut_outline.parts_beside(sight, reach, _ => true) {
    gaps = without(gaps, beside, sight.slack())
  }

  gaps
}

fn visible_parts(edge: Edge, occluders: Occluders) -> List<Span> {
  proved require knows_its_faces(edge, occluders.scene)

  stretches_of(edge, occluders)
    .filter(stretch => stretch.visibility == :visible)
    .map(stretch => Span { from: stretch.from, to: stretch.to })
}

// Returns what's left of the gaps, apart from pieces that are no longer than `slack`.
fn without(gaps: [Span], closed: Span, slack: Place) -> List<Span> {
  var rest = List<Span>()
  for gap in gaps {
    for (from, to) in [(gap.from, min(gap.to, closed.from)), (max(gap.from, closed.to), gap.to)] {
      if to - from > slack { rest.push(Span { from, to }) }
    }
  }

  rest
}
