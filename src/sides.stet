// Lists the sides of the faces, so that those along one edge can be looked at together.

import vectors { Vec3 }
import ./kinds { Wing }
import ./planes { Plane }
import ./scene { Facing, Scene }
import ./slivers { Splits }

// One side of one face, between the points `low` and `high`. It's forward if the face's winding
// runs from low to high.
pub data Side { low: Int, high: Int, face: Int, is_forward: Bool }

fn Side.new(from: Int, to: Int, face: Int) -> Side {
  Side { low: min(from, to), high: max(from, to), face, is_forward: from < to }
}

pub fn Side.edge(self) -> (Int, Int) { (@low, @high) }

// The face's plane as it's seen along this side, with the normal that it would have if the side
// were forward.
pub fn Side.plane(self, scene: Scene) -> Plane {
  plane = scene.plane_along(scene.faces[@face], @run(scene))
  if @is_forward { plane } else { plane.flipped() }
}

fn Side.run(self, scene: Scene) -> Vec3<F64> {
  scene.points[@high].position - scene.points[@low].position
}

// `guides` and `facings` have one for each of the scene's faces.
pub fn Side.wing(self, scene: Scene, guides: [Int], facings: [Facing]) -> Wing {
  (own, guide) = (@plane(scene), scene.faces[guides[@face]])
  Wing {
    own,
    guide: if guides[@face] == @face {
      own
    } else {
      own.narrowed_by(scene.plane_along(guide, @run(scene)))
    },
    lean: if @is_forward { facings[@face] } else { -facings[@face] },
    is_edge_on: scene.faces[@face].facing == 0 and guide.is_edge_on(),
  }
}

// Returns all of the sides, with those of each edge next to each other.
pub fn sorted_sides(scene: Scene) -> List<Side> {
  splits = Splits(scene)
  var sides = List<Side>()
  for number, face in scene.faces {
    if face.is_sliver() { continue }
    [a, b, c] = face.corners
    for (from, to) in [(a, b), (b, c), (c, a)] {
      splits.each_part(from, to, (start, end) => sides.push(Side(start, end, number)))
    }
  }

  sides.sort_by_int(side => side.low * scene.points.size + side.high)
  sides
}
