// Tells the solids from the open meshes.
//
// To within the tolerance, a solid's thin part looks just like a two-sided sheet, or like repeated
// triangles. So a mesh that seems to have those is looked at again with no tolerance.

import ../mesh { Mesh }
import ../picking/sides { Side, sides_among, were_stacked }
import ../picking/slivers { is_filler }
import ../picking/surfaces { find_flat }
import ../scene { Scene }
import ../view { View }
import ./blade { Blade }

pub type Solids {
  meshes: Set<Int> = Set(),

  // The faces that had to be set aside for their meshes to be closed.
  pub readonly spare_faces: Set<Int> = Set(),
}

// Whether a mesh encloses material. Some do so only once their spare faces are set aside.
type Closure = open | closed | closed_without(Set<Int>)

fn Closure.without(take spare: Set<Int>) -> Closure {
  if spare.is_empty() { :closed } else { :closed_without(spare) }
}

fn Closure.spare_faces(take self) -> Set<Int> {
  match take self {
    :open | :closed => Set()
    :closed_without(spare) => spare
  }
}

// Only looks at the meshes that the plane meets, since it makes no difference to the others. The
// scene is of `meshes` and `view`.
pub fn Solids.new(scene: Scene, blade: Blade, meshes: [Mesh], view: View) -> Solids {
  var met = Set<Int>(), solids = Solids {}, are_flat = List<Bool>()
  for face in scene.faces {
    if blade.meets(face.corners) { met.add(scene.mesh_of(face)) }
  }

  sides = sides_among(scene, scene.points.map(point => met.has(point.mesh)))
  for own in sides.chunks_by(side => scene.points[side.low].mesh) {
    mesh = scene.points[own[0].low].mesh
    var closure = closure_of(own, scene)
    if scene.has_tolerance() and closure is not :closed and not has_plain_border(own, scene) {
      // Rounding can give a flat two-sided sheet some thickness, but it's still only a sheet.
      if are_flat.is_empty() {
        are_flat = find_flat(scene, scene.faces.map(face => scene.mesh_of(face)), meshes.size)
      }

      if not are_flat[mesh] {
        closure = closure_as_given(own, scene, meshes[mesh], view, closure)
      }
    }

    if closure is :open { continue }
    solids.spare_faces.add_all(closure.spare_faces())
    solids.meshes.add(mesh)
  }

  solids
}

pub fn Solids.has(self, mesh: Int) -> Bool { @meshes.has(mesh) }

// Says whether a mesh is open, whichever repeats or slivers are set aside.
fn has_plain_border(sides: [Side], scene: Scene) -> Bool {
  sides
    .chunks_by(side => side.edge())
    .any(meeting => meeting is [side] and not scene.faces[side.face].is_sliver())
}

// Takes the sides of one mesh. `blurred` is the answer that allows for the tolerance.
fn closure_as_given(
  sides: [Side],
  scene: Scene,
  mesh: Mesh,
  view: View,
  take blurred: Closure,
) -> Closure {
  given = Scene([mesh], view, scene.rounding.ldexp(scene.exponent))
  given_sides = sides_among(given, List.filled(given.points.size, true))
  exact = closure_of(given_sides, given)
  if exact is not :open {
    triangles = Set.of(exact.spare_faces().map(face => given.faces[face].triangle))
    spare =
      Set.of(sides.map(side => side.face).filter(at => triangles.has(scene.faces[at].triangle)))
    if pair_off(sides.filter(side => not spare.has(side.face))) { return Closure.without(spare) }
  }

  if blurred is not :open { return blurred }

  // It may have both a thin part, and a crack that takes the tolerance to close.
  is_two_sided = given_sides
    .chunks_by(side => side.edge())
    .any(meeting => meeting.size > 1 and were_stacked(meeting, given))
  if pair_off(sides) and not is_two_sided { :closed } else { :open }
}

// Takes the sides of one mesh.
fn closure_of(sides: [Side], scene: Scene) -> Closure {
  repeats = repeated_faces(sides, scene)
  if repeats.is_empty() {
    return if is_closed(sides, scene) { :closed } else { closure_of_rest(Set(), sides, scene) }
  }

  // A repeat may be a slip, or it may be the wall between two shells that touch.
  as_slips = closure_of_rest(repeats, sides, scene)
  if as_slips is :open { closure_of_rest(Set(), sides, scene) } else { as_slips }
}

// The same, once these repeats and any stray slivers are set aside.
fn closure_of_rest(repeats: Set<Int>, sides: [Side], scene: Scene) -> Closure {
  var rest = sides.filter(side => not repeats.has(side.face))
  strays = stray_slivers(rest, scene)
  rest.retain(side => not strays.has(side.face))
  if is_closed(rest, scene) { Closure.without(repeats.union(strays)) } else { :open }
}

fn is_closed(sides: [Side], scene: Scene) -> Bool {
  pair_off(sides) and not sides.chunks_by(side => side.edge()).any(it => were_stacked(it, scene))
}

// Each face around an edge leads into the material or out of it, so they come in pairs.
fn pair_off(sides: [Side]) -> Bool {
  not sides.is_empty() and sides.chunks_by(side => side.edge()).all(it => it.size % 2 == 0)
}

// Returns the faces that have the same corners as an earlier one.
fn repeated_faces(sides: [Side], scene: Scene) -> Set<Int> {
  var repeats = Set<Int>()
  for meeting in sides.chunks_by(side => side.edge()) {
    if meeting.size <= 2 { continue }
    for _, alike in meeting
        .map(side => side.face)
        .group_by(face => scene.faces[face].corners.sorted()) {
      repeats.extend(alike.sorted()[1..])
    }
  }

  repeats
}

// Returns the slivers that fill no seam, because a side has no face on it but other such slivers.
fn stray_slivers(sides: [Side], scene: Scene) -> Set<Int> {
  var faces_at = Map<(Int, Int), List<Int>>()
  for meeting in sides.chunks_by(side => side.edge()) {
    if meeting.any(side => is_filler(scene.faces[side.face], scene)) {
      faces_at[meeting[0].edge()] = meeting.map(side => side.face)
    }
  }

  var strays = Set<Int>(), edges = faces_at.keys()
  while edges.pop() is some(edge) {
    [face] = faces_at[edge].filter(face => not strays.has(face)) else continue
    if not is_filler(scene.faces[face], scene) { continue }
    strays.add(face)
    [a, b, c] = scene.faces[face].corners.sorted() else panic("there are three corners")
    edges.extend([(a, b), (a, c), (b, c)])
  }

  strays
}
