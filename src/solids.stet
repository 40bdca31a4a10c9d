// Tells the solids from the open meshes.

import ./blade { Blade }
import ./scene { Scene }
import ./sides { Side, sides_among, were_stacked }
import ./slivers { is_filler }

pub type Solids {
  meshes: Set<Int> = Set(),

  // The faces that had to be set aside for their meshes to be closed.
  pub readonly spare_faces: Set<Int> = Set(),
}

// Only looks at the meshes that the plane meets, since it makes no difference to the others.
pub fn Solids.new(scene: Scene, blade: Blade) -> Solids {
  var met = Set<Int>(), solids = Solids {}
  for face in scene.faces {
    if blade.meets(face.corners) { met.add(scene.mesh_of(face)) }
  }

  sides = sides_among(scene, scene.points.map(point => met.has(point.mesh)))
  for own in sides.chunks_by(side => scene.points[side.low].mesh) {
    spare = spare_faces_of(own, scene) else continue
    solids.meshes.add(scene.points[own[0].low].mesh)
    solids.spare_faces.add_all(spare)
  }

  solids
}

pub fn Solids.has(self, mesh: Int) -> Bool { @meshes.has(mesh) }

// Takes the sides of one mesh, and returns none if it's open.
fn spare_faces_of(sides: [Side], scene: Scene) -> Set<Int>? {
  repeats = repeated_faces(sides, scene)
  if repeats.is_empty() {
    return if is_closed(sides, scene) {
      some(repeats)
    } else {
      closed_without(repeats, sides, scene)
    }
  }

  // A repeat may be a slip, or it may be the wall between two shells that touch.
  closed_without(repeats, sides, scene) else closed_without(Set(), sides, scene)
}

// Returns these faces and any stray slivers, if the rest of their mesh is closed.
fn closed_without(faces: Set<Int>, sides: [Side], scene: Scene) -> Set<Int>? {
  var rest = sides.filter(side => not faces.has(side.face))
  strays = stray_slivers(rest, scene)
  rest.retain(side => not strays.has(side.face))
  if is_closed(rest, scene) { faces.union(strays) } else { none }
}

// Each face around an edge leads into the material or out of it, so they come in pairs.
fn is_closed(sides: [Side], scene: Scene) -> Bool {
  not sides.is_empty()
    and sides
      .chunks_by(side => side.edge())
      .all(meeting => meeting.size % 2 == 0 and not were_stacked(meeting, scene))
}

// Returns the faces that have the same corners as an earlier one.
fn repeated_faces(sides: [Side], scene: Scene) -> Set<Int> {
  var repeats = Set<Int>()
  for meeting in sides.chunks_by(side => side.edge()) {
    if meeting.size <= 2 { continue }
    for _, alike in meeting
        .map(side => side.face)
        .group_by(face => scene.faces[face].corners.sorted()) {
      repeats.extend(alike.sorted()[1..])
    }
  }

  repeats
}

// Returns the slivers that fill no seam, because a side has no face on it but other such slivers.
fn stray_slivers(sides: [Side], scene: Scene) -> Set<Int> {
  var faces_at = Map<(Int, Int), List<Int>>()
  for meeting in sides.chunks_by(side => side.edge()) {
    if meeting.any(side => is_filler(scene.faces[side.face], scene)) {
      faces_at[meeting[0].edge()] = meeting.map(side => side.face)
    }
  }

  var strays = Set<Int>(), edges = faces_at.keys()
  while edges.pop() is some(edge) {
    [face] = faces_at[edge].filter(face => not strays.has(face)) else continue
    if not is_filler(scene.faces[face], scene) { continue }
    strays.add(face)
    [a, b, c] = scene.faces[face].corners.sorted() else panic("there are three corners")
    edges.extend([(a, b), (a, c), (b, c)])
  }

  strays
}
