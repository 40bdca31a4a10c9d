// Lists the sides of the faces, so that those along one edge can be looked at together.

import ./kinds { Wing }
import ./scene { Facing, Scene }
import ./slivers { Splits }

// One side of one face, between the points `low` and `high`. It's forward if the face's winding
// runs from low to high.
pub data Side { low: Int, high: Int, face: Int, is_forward: Bool }

fn Side.new(from: Int, to: Int, face: Int) -> Side {
  Side { low: min(from, to), high: max(from, to), face, is_forward: from < to }
}

pub fn Side.edge(self) -> (Int, Int) { (@low, @high) }

// `facings` has one for each of the scene's faces.
pub fn Side.wing(self, scene: Scene, facings: [Facing]) -> Wing {
  face = scene.faces[@face]
  sign = if @is_forward { 1 } else { -1 }
  Wing {
    normal: face.normal * F64(sign),
    wobble: face.wobble,
    lean: facings[@face] * sign,
    is_edge_on: face.facing == 0,
  }
}

// Returns all of the sides, with those of each edge next to each other.
pub fn sorted_sides(scene: Scene) -> List<Side> {
  splits = Splits(scene)
  var sides = List<Side>()
  for number, face in scene.faces {
    if face.is_sliver() { continue }
    [a, b, c] = face.corners
    for (from, to) in [(a, b), (b, c), (c, a)] {
      splits.each_part(from, to, (start, end) => sides.push(Side(start, end, number)))
    }
  }

  sides.sort_by_int(side => side.low * scene.points.size + side.high)
  sides
}
