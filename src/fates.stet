// Decides what a section does to each face.

import graph { UnionFind }
import vectors { vec3 }
import ./blade { Blade }
import ./contours { Contours }
import ./rims { Rim, contours_of, rims_along }
import ./scene { Face, Scene }
import ./sides { Side }
import ./sight { Sight }
import ./solids { Solids }

pub type Fate = intact | trimmed | removed

// A face that lies in the plane is intact here, though it may turn out to be a ceiling.
pub fn fate_of(face: Face, blade: Blade) -> Fate {
  if face.corners.all(point => blade.heights[point] <= 0.0) { return :intact }
  if reaches_kept_side(face, blade) { :trimmed } else { :removed }
}

fn reaches_kept_side(face: Face, blade: Blade) -> Bool {
  face.corners.any(point => blade.heights[point] < 0.0)
}

// Returns the solids' faces that lie in the plane, and have no material on its kept side. `across`
// is from `rims_across`, and `level_sides` are the sides that lie in the plane.
pub fn find_ceilings(
  across: [Rim],
  level_sides: [Side],
  solids: Solids,
  scene: Scene,
  blade: Blade,
) -> List<Int> {
  sheets = level_sheets(level_sides, solids, scene, blade)
  if sheets.is_empty() { return [] }

  // These rims go round the material that's just on the kept side.
  along = rims_along(level_sides, scene, rim => {
    rim.faces.count(face => reaches_kept_side(scene.faces[face], blade)) % 2 == 1
  })

  rims = (across + along).filter(rim => solids.has(rim.mesh))
  material = contours_of(rims, corner => blade.flatten(corner.position(scene)))
  sheets.filter(sheet => not is_inside(sheet, material, scene, blade)).flat_map(sheet => sheet)
}

// Gathers the solids' faces that lie in the plane into sheets, which each have material on one
// side.
fn level_sheets(
  level_sides: [Side],
  solids: Solids,
  scene: Scene,
  blade: Blade,
) -> List<List<Int>> {
  var joined = UnionFind(), sheets = Map<Int, List<Int>>()
  for meeting in level_sides.chunks_by(side => side.edge()) {
    if meeting is [a, b] and meeting.all(side => blade.holds(scene.faces[side.face].corners)) {
      _ = joined.union(a.face, b.face)
    }
  }

  for number, face in scene.faces {
    if blade.holds(face.corners) and solids.has(scene.mesh_of(face)) {
      sheets.get_or_insert(joined.find(number), []).push(number)
    }
  }

  sheets.values()
}

// The widest face decides, since rounding can move a thin one's middle across an outline.
fn is_inside(sheet: [Int], material: Contours, scene: Scene, blade: Blade) -> Bool {
  widest = sheet.min_by(face => scene.faces[face].plane.wobble) else panic("a sheet has a face")
  face = scene.faces[widest]
  [a, b, c] = scene.positions(face.corners)
  middle = blade.flatten((a + b + c) / 3.0)
  probe = Sight(middle, middle + vec3(scene.tolerance, 0.0, 0.0), rounding: 0.0, tolerance: 0.0)
  material.parts_enclosed(probe)
    .any(((mesh, span)) => mesh == scene.mesh_of(face) and span.from == 0)
}
