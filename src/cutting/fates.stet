// Decides what a section does to each face.

import vectors { vec3 }
import ../geometry/contours { Contours }
import ../geometry/regions { parts_inside, parts_within }
import ../hiding/sight { Sight }
import ../hiding/stretches { Span }
import ../scene { Face, Scene }
import ./blade { Blade }
import ./cut_segments { CutSegment, contours_of, flat_contours, segments_along }
import ./sheets { Sheets }
import ./solids { Solids }

pub type Fate = intact | trimmed | removed

// A face that lies in the plane is intact here, though it may turn out to be a ceiling.
pub fn fate_of(face: Face, blade: Blade) -> Fate {
  if face.corners.all(point => blade.heights[point] <= 0.0) { return :intact }
  if reaches_kept_side(face, blade) { :trimmed } else { :removed }
}

fn reaches_kept_side(face: Face, blade: Blade) -> Bool {
  face.corners.any(point => blade.heights[point] < 0.0)
}

// Returns the solids' faces that lie in the plane, and have no material on its kept side. `across`
// is from `segments_across`.
pub fn find_ceilings(
  across: [CutSegment],
  sheets: Sheets,
  solids: Solids,
  scene: Scene,
  blade: Blade,
) -> List<Int> {
  var level_faces = List<Int>()
  for number, face in scene.faces {
    if blade.holds(face.corners) and solids.has(scene.mesh_of(face)) { level_faces.push(number) }
  }

  if level_faces.is_empty() { return [] }

  // These segments go round the material that's just on the kept side.
  along = segments_along(sheets.sides, scene, segment => {
    segment.face_numbers.count(face => reaches_kept_side(scene.faces[face], blade)) % 2 == 1
  })

  material =
    flat_contours((across + along).filter(segment => solids.has(segment.mesh)), scene, blade)
  var ceilings = overhanging_sheets(sheets, along, scene, blade)
  for face in level_faces {
    if sheets.widest[face] == face and not is_inside(scene.faces[face], material, scene, blade) {
      ceilings.add(face)
    }
  }

  level_faces.filter(face => ceilings.has(sheets.widest[face]))
}

// Tries a face's middle. It has to be a wide one, or rounding could move that across an outline.
fn is_inside(face: Face, material: Contours, scene: Scene, blade: Blade) -> Bool {
  [a, b, c] = scene.positions(face.corners)
  middle = blade.flatten((a + b + c) / 3.0)

  // The middle is a third of the face's width from its sides, so this rounding can't reach them.
  probe =
    Sight(middle, middle + vec3(scene.tolerance, 0.0, 0.0), scene.rounding / 4.0, scene.tolerance)
  parts_inside(material.chords_of(scene.mesh_of(face), probe))
    .any(part => part.from <= 0.0 < part.to)
}

// Returns the sheets that one of these segments runs across. Each belongs to a shell that rests on
// another of its mesh, and reaches out past it.
fn overhanging_sheets(
  sheets: Sheets,
  segments: [CutSegment],
  scene: Scene,
  blade: Blade,
) -> Set<Int> {
  borders = sheets.sides.filter(side => blade.holds(scene.faces[side.face].corners))
  outlines = contours_of(
    borders.map(side => CutSegment.along([side], scene)),
    segment => sheets.widest[segment.face_numbers[0]],
    corner => blade.flatten(corner.position(scene)),
  )

  var crossed = Set<Int>()
  for segment in segments {
    sight = segment.flat_sight(2.0 * scene.tolerance, scene, blade) else continue
    for (sheet, chords) in outlines.chords_near(sight) {
      spans = parts_within(chords, 0.0).filter_map(part => Span.between(part.from, part.to))
      if scene.mesh_of(scene.faces[sheet]) == segment.mesh
          and spans.any(it => it.to - it.from > sight.slack()) {
        crossed.add(sheet)
      }
    }
  }

  crossed
}
