// Gathers the faces that lie in a section's plane into sheets, which carry on across each edge that
// has just two such faces. A sheet has its material on one side, so it stays or goes as one.

import graph { UnionFind }
import ../picking/sides { Side, split_sides_among }
import ../picking/slivers { is_filler }
import ../scene { Scene }
import ./blade { Blade }
import ./solids { Solids }

pub type Sheets {
  // For each face, the widest in its sheet, which stands for that. Any other face stands for
  // itself.
  pub readonly widest: List<Int>,

  // The sides that lie in the plane and aren't inside a sheet, with those of each edge next to each
  // other.
  pub readonly sides: List<Side>,
}

pub fn Sheets.new(scene: Scene, blade: Blade, solids: Solids) -> Sheets {
  // A filler in the plane has no side for its material to be on, so its neighbors meet directly.
  is_level = blade.heights.map(height => height == 0.0)
  var level_sides =
    split_sides_among(scene, is_level, face => blade.holds(face.corners) and is_filler(face, scene))
  level_sides.retain(side => not solids.spare_faces.has(side.face))

  var joined = UnionFind(), sides = List<Side>()
  for meeting in level_sides.chunks_by(side => side.edge()) {
    if meeting is [a, b] and meeting.all(side => blade.holds(scene.faces[side.face].corners)) {
      _ = joined.union(a.face, b.face)
    } else {
      sides.extend(meeting)
    }
  }

  var widest = List.filled_by(scene.faces.size, face => face)
  for number, face in scene.faces {
    root = joined.find(number)
    if face.plane.wobble < scene.faces[widest[root]].plane.wobble { widest[root] = number }
  }

  Sheets { widest: List.filled_by(widest.size, face => widest[joined.find(face)]), sides }
}
