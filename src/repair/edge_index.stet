// Finds the drawn edges that are beside a line or near a point.

import vectors { Vec3 }
import ../geometry/contours { Contour, Contours }
import ../hiding/sight { Sight }
import ../picking/edges { Edge }
import ../scene { Scene }

// The edges are numbered in the order that they're added. A tree can't grow, so there are several,
// and each is over twice the size of the next.
pub type EdgeIndex { trees: List<Contours> = [], count: Int = 0 }

pub fn EdgeIndex.new(edges: [Edge], scene: Scene) -> EdgeIndex {
  var index = EdgeIndex {}
  index.add(edges, scene)
  index
}

pub fn EdgeIndex.add(edit self, edges: [Edge], scene: Scene) {
  var contours = List<Contour>()
  for edge in edges {
    (start, end) = scene.kept_ends(edge.from, edge.to)
    contours.push(Contour { owner: @count, points: [start, end] })
    @count += 1
  }

  while @trees.last() is some(last) and last.all.size <= 2 * contours.size {
    contours.extend(@trees.remove(@trees.size - 1).all)
  }

  @trees.push(Contours(contours))
}

// Returns the numbers of the edges whose kept parts come within `reach` of a line, straight across
// to its left or right.
pub fn EdgeIndex.beside(self, sight: Sight, reach: F64) -> List<Int> {
  @trees.flat_map(tree => tree.owners_beside(sight, reach))
}

// Says whether the kept part of an edge is within `reach` of a point, in space or on the page, and
// its number passes a test.
pub fn EdgeIndex.any_near(
  self,
  point: Vec3<F64>,
  reach: F64,
  is_on_page: Bool,
  passes: fn(Int) -> Bool,
) -> Bool {
  @trees.any(tree => tree.any_near(point, reach, is_on_page, passes))
}
