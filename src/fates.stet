// Decides what a section does to each face.

import graph { UnionFind }
import vectors { vec3 }
import ./blade { Blade }
import ./contours { Contours }
import ./regions { parts_inside, parts_within }
import ./rims { Rim, contours_of, flat_contours, rims_along }
import ./scene { Face, Scene }
import ./sides { Side }
import ./sight { Sight }
import ./solids { Solids }
import ./stretches { Span }

pub type Fate = intact | trimmed | removed

// A face that lies in the plane is intact here, though it may turn out to be a ceiling.
pub fn fate_of(face: Face, blade: Blade) -> Fate {
  if face.corners.all(point => blade.heights[point] <= 0.0) { return :intact }
  if reaches_kept_side(face, blade) { :trimmed } else { :removed }
}

fn reaches_kept_side(face: Face, blade: Blade) -> Bool {
  face.corners.any(point => blade.heights[point] < 0.0)
}

// Returns the solids' faces that lie in the plane, and have no material on its kept side. `across`
// is from `rims_across`, and `level_sides` are the sides that lie in the plane.
pub fn find_ceilings(
  across: [Rim],
  level_sides: [Side],
  solids: Solids,
  scene: Scene,
  blade: Blade,
) -> List<Int> {
  sheet_of = level_sheets(level_sides, solids, scene, blade)
  if sheet_of.is_empty() { return [] }

  // These rims go round the material that's just on the kept side.
  along = rims_along(level_sides, scene, rim => {
    rim.faces.count(face => reaches_kept_side(scene.faces[face], blade)) % 2 == 1
  })

  material = flat_contours((across + along).filter(rim => solids.has(rim.mesh)), scene, blade)
  var ceilings = overhanging_sheets(sheet_of, along, level_sides, scene, blade)
  for sheet, faces in sheet_of.keys().group_by(face => sheet_of[face]) {
    if not is_inside(faces, material, scene, blade) { ceilings.add(sheet) }
  }

  sheet_of.keys().filter(face => ceilings.has(sheet_of[face]))
}

// Gathers the solids' faces that lie in the plane into sheets, which each have their material on
// one side. Returns the number of each such face's sheet, which is that of one of its faces.
fn level_sheets(level_sides: [Side], solids: Solids, scene: Scene, blade: Blade) -> Map<Int, Int> {
  var joined = UnionFind(), sheet_of = Map<Int, Int>()
  for meeting in level_sides.chunks_by(side => side.edge()) {
    if is_within_sheet(meeting, scene, blade) { _ = joined.union(meeting[0].face, meeting[1].face) }
  }

  for number, face in scene.faces {
    if blade.holds(face.corners) and solids.has(scene.mesh_of(face)) {
      sheet_of[number] = joined.find(number)
    }
  }

  sheet_of
}

fn is_within_sheet(meeting: [Side], scene: Scene, blade: Blade) -> Bool {
  meeting.size == 2 and meeting.all(side => blade.holds(scene.faces[side.face].corners))
}

// The widest face decides, since rounding can move a thin one's middle across an outline.
fn is_inside(sheet: [Int], material: Contours, scene: Scene, blade: Blade) -> Bool {
  widest = sheet.min_by(face => scene.faces[face].plane.wobble) else panic("a sheet has a face")
  face = scene.faces[widest]
  [a, b, c] = scene.positions(face.corners)
  middle = blade.flatten((a + b + c) / 3.0)

  // The middle is a third of the face's width from its sides, so this rounding can't reach them.
  probe =
    Sight(middle, middle + vec3(scene.tolerance, 0.0, 0.0), scene.rounding / 4.0, scene.tolerance)
  parts_inside(material.chords_of(scene.mesh_of(face), probe))
    .any(part => part.from <= 0.0 < part.to)
}

// Returns the sheets that one of these rims runs across. Each belongs to a shell that rests on
// another of its mesh, and reaches out past it.
fn overhanging_sheets(
  sheet_of: Map<Int, Int>,
  rims: [Rim],
  level_sides: [Side],
  scene: Scene,
  blade: Blade,
) -> Set<Int> {
  var borders = List<Rim>(), crossed = Set<Int>()
  for meeting in level_sides.chunks_by(side => side.edge()) {
    if is_within_sheet(meeting, scene, blade) { continue }
    for side in meeting {
      if sheet_of.has(side.face) { borders.push(Rim.along([side], scene)) }
    }
  }

  outlines = contours_of(
    borders,
    rim => sheet_of[rim.faces[0]],
    corner => blade.flatten(corner.position(scene)),
  )
  for rim in rims {
    sight = rim.flat_sight(2.0 * scene.tolerance, scene, blade) else continue
    for (sheet, chords) in outlines.chords_near(sight) {
      spans = parts_within(chords, 0.0).filter_map(part => Span.between(part.from, part.to))
      if scene.mesh_of(scene.faces[sheet]) == rim.mesh
          and spans.any(it => it.to - it.from > sight.slack()) {
        crossed.add(sheet)
      }
    }
  }

  crossed
}
