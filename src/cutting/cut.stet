// What a section leaves of a scene.
//
// The scene keeps all of its points and faces, and its edges are picked from those. So the thin
// pieces and new diagonals that trimming leaves can hide things, but can't gain a line.

import vectors { Vec3 }
import ../geometry/contours { Contours }
import ../hiding/sight { Sight }
import ../hiding/stretches { Shadow, Span, divide, whole }
import ../mesh { Mesh }
import ../picking/slivers { is_filler }
import ../scene { Scene }
import ../view { View }
import ./blade { Blade }
import ./contacts { contact_segments }
import ./cut_segments { CutSegment, contours_of, flat_contours, segments_across, segments_along }
import ./fates { Fate, fate_of, find_ceilings }
import ./sheets { Sheets }
import ./solids { Solids }

// A triangle that's all or part of what's kept of a face.
pub data Remnant { face: Int, corners: [Vec3<F64>; 3] }

pub type Cut {
  pub readonly blade: Blade,

  // One for each of the scene's faces.
  pub readonly fates: List<Fate>,

  // One or two for each face that's trimmed.
  pub readonly remnants: List<Remnant>,

  // The segments of the cut outline, in order of mesh.
  pub readonly segments: List<CutSegment>,

  // The same, as they lie in the plane.
  flattened: Contours,

  // The closed contours around the solids' cut faces.
  pub readonly face_contours: Contours,
}

// The scene is of `meshes` and `view`.
pub fn Cut.new(scene: Scene, take blade: Blade, meshes: [Mesh], view: View) -> Cut {
  solids = Solids(scene, blade, meshes, view)
  sheets = Sheets(scene, blade, solids)
  var fates = scene.faces.map(face => fate_of(face, blade))
  for face in solids.spare_faces { fates[face] = :removed }

  var segments = segments_across(scene, blade, fates)
  for face in find_ceilings(segments, sheets, solids, scene, blade) { fates[face] = :removed }

  segments.append(segments_along(sheets.sides, scene, segment => is_parted(segment, fates, solids)))
  segments.append(contact_segments(sheets.sides, fates, scene, blade))
  segments.sort_by_int(segment => segment.mesh)
  flattened = flat_contours(segments, scene, blade)
  closed = segments.filter(segment => solids.has(segment.mesh))
  face_contours = contours_of(closed, segment => segment.mesh, corner => corner.position(scene))
  remnants = remnants_of(scene, blade, fates)
  Cut { blade, fates, remnants, segments, flattened, face_contours }
}

// Says whether the cut outline runs along an edge that's in the plane. A solid has a cut face
// beside it just if the faces that stay don't pair off.
fn is_parted(segment: CutSegment, fates: [Fate], solids: Solids) -> Bool {
  staying = segment.face_numbers.count(face => fates[face] != :removed)
  if solids.has(segment.mesh) { staying % 2 == 1 } else { 0 < staying < segment.face_numbers.size }
}

fn remnants_of(scene: Scene, blade: Blade, fates: [Fate]) -> List<Remnant> {
  var remnants = List<Remnant>()
  for face, fate in fates {
    if fate != :trimmed { continue }
    ring = blade.trim(scene.faces[face].corners).map(corner => corner.position(scene))
    for at in 2..ring.size {
      remnants.push(Remnant { face, corners: [ring[0], ring[at - 1], ring[at]] })
    }
  }

  remnants
}

// Says whether any of an edge is left to be drawn, other than as cut outline. `faces` are those
// that meet along it.
pub fn Cut.spares(self, from: Int, to: Int, faces: [Int], scene: Scene) -> Bool {
  if not @blade.holds([from, to]) { return @blade.kept_span(from, to) is not none }
  if faces.all(face => @fates[face] == :removed or is_filler(scene.faces[face], scene)) {
    return false
  }

  // A tiny edge may stand upright in the plane, and have no length there to measure.
  start = @blade.flatten(scene.points[from].position)
  end = @blade.flatten(scene.points[to].position)
  if (end - start).length() <= scene.tolerance {
    return faces.all(face => @fates[face] != :removed)
  }

  // The outline may be that of another shell, which touches this edge and shares no vertex with it.
  sight = Sight(start, end, scene.rounding, scene.tolerance)
  outlined =
    @flattened.parts_beside(sight, scene.tolerance, mesh => mesh == scene.points[from].mesh)
  divide(outlined, sight.slack()).any(stretch => stretch.visibility == :visible)
}

// Returns the parts of a line that the cut faces cover.
pub fn Cut.shadows_on(self, sight: Sight) -> List<Shadow> {
  all = Span { from: 0, to: whole }
  if sight.part_behind(all, point => @blade.distance_behind(point)) is none { return [] }

  @face_contours.parts_enclosed(sight).filter_map(span => {
    sight.part_behind(span, point => @blade.distance_behind(point))
  })
}
