// What a section leaves of a scene.
//
// The scene keeps all of its points and faces, and its edges are picked from those. So the thin
// pieces and new diagonals that trimming leaves can hide things, but can't gain a line.

import vectors { Vec3 }
import ./blade { Blade }
import ./rims { Rim, rims_across, rims_along }
import ./scene { Face, Scene }
import ./sides { sides_among }

// What becomes of a face.
pub type Fate = intact | trimmed | removed

// A triangle that's all or part of what's kept of a face.
pub data Remnant { face: Int, corners: [Vec3<F64>; 3] }

pub type Cut {
  pub readonly blade: Blade,

  // One for each of the scene's faces.
  pub readonly fates: List<Fate>,

  // One or two for each face that's trimmed.
  pub readonly remnants: List<Remnant>,

  // The segments of the cut outline, in order of mesh.
  pub readonly rims: List<Rim>,
}

pub fn Cut.new(scene: Scene, take blade: Blade) -> Cut {
  fates = scene.faces.map(face => fate_of(face, blade))
  remnants = remnants_of(scene, blade, fates)

  level_sides = sides_among(scene, blade.heights.map(height => height == 0.0))
  var rims = rims_across(scene, blade, fates)
  rims.append(rims_along(level_sides, scene, rim => is_parted(rim, fates)))
  rims.sort_by_int(rim => rim.mesh)
  Cut { blade, fates, remnants, rims }
}

// Says whether the cut outline runs along an edge that's in the plane.
fn is_parted(rim: Rim, fates: [Fate]) -> Bool {
  0 < rim.faces.count(face => fates[face] != :removed) < rim.faces.size
}

fn fate_of(face: Face, blade: Blade) -> Fate {
  if face.corners.all(point => blade.heights[point] <= 0.0) { return :intact }
  if face.corners.any(point => blade.heights[point] < 0.0) { :trimmed } else { :removed }
}

fn remnants_of(scene: Scene, blade: Blade, fates: [Fate]) -> List<Remnant> {
  var remnants = List<Remnant>()
  for face, fate in fates {
    if fate != :trimmed { continue }
    ring = blade.trim(scene.faces[face].corners).map(corner => blade.position_of(corner, scene))
    for at in 2..ring.size {
      remnants.push(Remnant { face, corners: [ring[0], ring[at - 1], ring[at]] })
    }
  }

  remnants
}

// Says whether any of an edge is left to be drawn, other than as cut outline. `faces` are those
// that meet along it.
pub fn Cut.spares(self, from: Int, to: Int, faces: [Int]) -> Bool {
  if not @blade.holds([from, to]) { return @blade.kept_span(from, to) is not none }
  faces.all(face => @fates[face] != :removed)
}
