// Lists the sides of the faces, so that those along one edge can be looked at together.

import vectors { Vec3 }
import ../geometry/planes { Plane, least_tilt }
import ../mesh { Mesh }
import ../scene { Face, Facing, Scene, in_one_mesh, slight_angle }
import ./kinds { Wing }
import ./slivers { Splits }

// One side of one face, between the points `low` and `high`. It's forward if the face's winding
// runs from low to high.
pub data Side { low: Int, high: Int, face: Int, is_forward: Bool }

fn Side.new(from: Int, to: Int, face: Int) -> Side {
  Side { low: min(from, to), high: max(from, to), face, is_forward: from < to }
}

pub fn Side.edge(self) -> (Int, Int) { (@low, @high) }

// The face's plane as it's seen along this side, with the normal that it would have if the side
// were forward.
pub fn Side.plane(self, scene: Scene) -> Plane {
  plane = scene.plane_along(scene.faces[@face], @run(scene))
  if @is_forward { plane } else { plane.flipped() }
}

fn Side.run(self, scene: Scene) -> Vec3<F64> {
  scene.points[@high].position - scene.points[@low].position
}

// How far the face reaches from the side's line. The side has to be all of one of its own.
pub fn Side.height(self, scene: Scene) -> F64 {
  [a, b, c] = scene.positions(scene.faces[@face].corners)
  (b - a).cross(c - a).length() / @run(scene).length()
}

// `guides` and `facings` have one for each of the scene's faces. A call for each side would add
// about 3% to a drawing.
pub inline fn Side.wing(self, scene: Scene, guides: [Int], facings: [Facing]) -> Wing {
  (own, guide_face) = (@plane(scene), scene.faces[guides[@face]])
  guide = if guides[@face] == @face {
    own
  } else {
    own.narrowed_by(scene.plane_along(guide_face, @run(scene)))
  }

  lean = if @is_forward { facings[@face] } else { -facings[@face] }

  // A face that's narrow on the page is on one side only if it's well tilted, and tilted that way.
  is_in_doubt = guide_face.is_edge_on() or guide.normal.z * F64(lean) <= 0.0
  Wing { own, guide, lean, is_edge_on: scene.faces[@face].facing == 0 and is_in_doubt }
}

// Says whether the faces along an edge fail to carry on to both sides of it on the page, with
// nothing allowed for the tolerance.
pub fn is_fold(meeting: [Side], scene: Scene) -> Bool {
  meeting.all(side => side.lean(scene) <= least_tilt)
    or meeting.all(side => side.lean(scene) >= -least_tilt)
}

// This is positive if the face lies to the left of the edge on the page.
fn Side.lean(self, scene: Scene) -> F64 {
  tilt = scene.faces[@face].plane.normal.z
  if @is_forward { tilt } else { -tilt }
}

// Says whether the faces along an edge lay flat in one plane, as the caller gave them. Joining
// their corners to others may have bent them since.
//
// This takes away any line, even a silhouette, so it allows for no more than `least_tilt`. If it
// allowed for all of the rounding, a fine curve that's far from the origin would lose its outline.
pub fn were_flat(meeting: [Side], scene: Scene) -> Bool {
  first = meeting[0].given_plane(scene)
  meeting[1..].all(side => side.given_plane(scene).may_be_parallel(first))
    and meeting[1..].any(side => side.given_plane(scene).normal.dot(first.normal) < 0.0)
}

// Says whether two faces along an edge had no bend between them as the caller gave them, or none
// that the rounding of F64s couldn't have made.
//
// Patch lines ask this in place of `were_flat`. The slightest bend would get one at any crease
// angle, so all of the rounding has to be allowed for, and no outline depends on the answer.
pub fn carried_straight_on(a: Side, b: Side, scene: Scene) -> Bool {
  (first, second) = (a.given_plane(scene, most_wobble: 1.0), b.given_plane(scene, most_wobble: 1.0))
  first.normal.dot(second.normal) < 0.0 and second.may_be_parallel(first)
}

// Says whether the faces along an edge lay on top of each other as the caller gave them, as they do
// at the border of a two-sided sheet. Thin faces could pass for that at any angle, so it's limited.
pub fn were_stacked(meeting: [Side], scene: Scene) -> Bool {
  first = meeting[0].given_plane(scene)
  meeting[1..].all(side => {
    plane = side.given_plane(scene)
    wobble = scene.faces[meeting[0].face].plane.wobble + scene.faces[side.face].plane.wobble
    plane.normal.dot(first.normal) > 0.0 and plane.sine_to(first) <= min(wobble, slight_angle)
  })
}

// Its wobble allows only for the rounding of F64s.
fn Side.given_plane(self, scene: Scene, most_wobble: F64 = least_tilt) -> Plane {
  face = scene.faces[@face]
  wobble = min(face.plane.wobble * scene.rounding / scene.tolerance, most_wobble)
  Plane { normal: if face.was_sliver { Vec3<F64>.zero() } else { @given_normal(scene) }, wobble }
}

// The normal that the face was given with, as it would be if the side were forward.
pub fn Side.given_normal(self, scene: Scene) -> Vec3<F64> {
  normal = scene.faces[@face].given_normal
  if @is_forward { normal } else { -normal }
}

// The way that the side ran in the model's own axes, before its ends were joined to others. It has
// to be all of a side of its face.
pub fn Side.given_run(self, scene: Scene, meshes: [Mesh]) -> Vec3<F64> {
  face = scene.faces[@face]
  mesh = meshes[scene.mesh_of(face)]
  [start, end] = [@low, @high].map(point => {
    at = face.corners.find(point) else panic("the side isn't split")
    mesh.vertices[mesh.triangles[face.triangle][at]]
  }) else panic("there are two ends")

  (end - start).map(x => x.ldexp(-scene.exponent))
}

// The sides of each edge are next to each other.
pub spec fn are_sorted(sides: [Side]) -> Bool {
  every i in 0..sides.size {
    every j in 0..i { sides[j].edge() <= sides[i].edge() }
  }
}

pub spec fn lists(sides: [Side], face: Int, ends: (Int, Int)) -> Bool {
  any side in sides { side.face == face and side.edge() == ends }
}

// The side is within one mesh, and nothing splits it.
spec fn is_whole(side: Side, scene: Scene, splits: Splits) -> Bool {
  in_one_mesh(scene.points, side.low, side.high)
    and side.low <= side.high
    and splits.path(side.low, side.high) is none
}

// It's all of a side of its face, and not a part of one.
pub spec fn is_own(side: Side, scene: Scene) -> Bool {
  0 <= side.face < scene.faces.size and scene.faces[side.face].has_side(side.edge())
}

// Each of the face's sides is either split or listed.
spec fn lists_whole_sides(sides: [Side], number: Int, face: Face, splits: Splits) -> Bool {
  [a, b, c] = face.corners
  (splits.path(a, b) is not none or lists(sides, number, (min(a, b), max(a, b))))
    and (splits.path(b, c) is not none or lists(sides, number, (min(b, c), max(b, c))))
    and (splits.path(c, a) is not none or lists(sides, number, (min(c, a), max(c, a))))
}

// The sides are sorted, and are those of all the faces that have area.
pub spec fn are_all_sides(sides: [Side], scene: Scene) -> Bool {
  are_sorted(sides)
    and (every side in sides {
      in_one_mesh(scene.points, side.low, side.high) and side.low <= side.high
    })
    // Where one face is listed along an edge, so is every other that has it as a side.
    and (every side in sides {
      every number, face in scene.faces {
        if face.has_side(side.edge()) and not face.is_sliver() { lists(sides, number, side.edge()) }
      }
    })
    and (scene.has_slivers() or every side in sides { is_own(side, scene) })
}

// The sides are all that there are along one edge.
pub spec fn is_meeting(sides: [Side], scene: Scene) -> Bool {
  opaque
  first = sides.first() else return false
  in_one_mesh(scene.points, first.low, first.high)
    and first.low <= first.high
    and (every side in sides { side.edge() == first.edge() })
    and (every number, face in scene.faces {
      if face.has_side(first.edge()) and not face.is_sliver() { lists(sides, number, first.edge()) }
    })
    and (scene.has_slivers() or every side in sides { is_own(side, scene) })
}

// Returns all of the sides, with those of each edge next to each other.
pub fn sorted_sides(scene: Scene) -> List<Side> {
  claim are_all_sides(result, scene)

  splits = Splits(scene, _ => true)
  var sides = List<Side>()
  for number, face in scene.faces {
    invariant every side in sides { is_whole(side, scene, splits) }
    invariant scene.has_slivers() or every side in sides { is_own(side, scene) }
    invariant every past in 0..number {
      scene.faces[past].is_sliver() or lists_whole_sides(sides, past, scene.faces[past], splits)
    }

    if face.is_sliver() { continue }
    [a, b, c] = face.corners
    add_parts(edit sides, Side(a, b, number), scene, splits)
    add_parts(edit sides, Side(b, c, number), scene, splits)
    add_parts(edit sides, Side(c, a, number), scene, splits)
  }

  sort_by_edge(edit sides, scene.points.size)
  sides
}

pub spec fn is_among(side: Side, scene: Scene, is_marked: [Bool]) -> Bool {
  is_own(side, scene)
    and in_one_mesh(scene.points, side.low, side.high)
    and side.low <= side.high
    and are_marked(is_marked, side.low, side.high)
}

spec fn are_marked(is_marked: [Bool], a: Int, b: Int) -> Bool {
  is_marked.get(a) == true and is_marked.get(b) == true
}

spec fn lists_marked_sides(sides: [Side], number: Int, face: Face, is_marked: [Bool]) -> Bool {
  [a, b, c] = face.corners
  (not are_marked(is_marked, a, b) or lists(sides, number, (min(a, b), max(a, b))))
    and (not are_marked(is_marked, b, c) or lists(sides, number, (min(b, c), max(b, c))))
    and (not are_marked(is_marked, c, a) or lists(sides, number, (min(c, a), max(c, a))))
}

// Returns the sides that run between two marked points, with those of each edge next to each other.
// Slivers are listed like any other face, and split nothing.
pub fn sides_among(scene: Scene, is_marked: [Bool]) -> List<Side> {
  claim are_sorted(result)
  claim every side in result { is_among(side, scene, is_marked) }
  claim every side in result {
    every number, face in scene.faces {
      if face.has_side(side.edge()) { lists(result, number, side.edge()) }
    }
  }

  var sides = List<Side>()
  for number, face in scene.faces {
    invariant every past in 0..number {
      lists_marked_sides(sides, past, scene.faces[past], is_marked)
    }

    [a, b, c] = face.corners
    if is_marked[a] and is_marked[b] { sides.push(Side(a, b, number)) }
    if is_marked[b] and is_marked[c] { sides.push(Side(b, c, number)) }
    if is_marked[c] and is_marked[a] { sides.push(Side(c, a, number)) }
  }

  sort_by_edge(edit sides, scene.points.size)
  sides
}

// The same, except that the slivers that pass a test split the sides beside them and aren't listed.
pub fn split_sides_among(
  scene: Scene,
  is_marked: [Bool],
  passes: pure fn(Face) -> Bool,
) -> List<Side> {
  if not scene.faces.any(passes) { return sides_among(scene, is_marked) }

  splits = Splits(scene, passes)
  var sides = List<Side>()
  for side in sides_among(scene, is_marked) {
    if not passes(scene.faces[side.face]) { add_parts(edit sides, side, scene, splits) }
  }

  sort_by_edge(edit sides, scene.points.size)
  sides
}

fn sort_by_edge(edit sides: [Side], point_count: Int) {
  require 0 <= point_count <= 3_000_000_000  // Any more would overflow the keys.
  proved require every side in sides { 0 <= side.low <= side.high < point_count }
  claim are_sorted(sides) and is_permutation(sides, old sides)

  sides.sort_by_int(side => side.low * point_count + side.high)
}

// Adds the parts of a side, which for nearly every side is just the side itself.
fn add_parts(edit sides: List<Side>, whole: Side, scene: Scene, splits: Splits) {
  proved require splits.fit(scene)
    and in_one_mesh(scene.points, whole.low, whole.high)
    and whole.low <= whole.high
  claim (old sides).is_prefix_of(sides)
  claim every i in (old sides).size..sides.size { is_whole(sides[i], scene, splits) }
  claim if splits.path(whole.low, whole.high) is none { sides == old sides + [whole] }

  var part = whole, later = List<Side>()
  loop {
    invariant every side in later {
      in_one_mesh(scene.points, side.low, side.high) and side.low <= side.high
    }

    invariant in_one_mesh(scene.points, part.low, part.high) and part.low <= part.high

    if splits.path(part.low, part.high) is some(path) {
      for at in 1..path.size {
        (a, b) = (path[at - 1], path[at])
        later.push(if part.is_forward { Side(a, b, whole.face) } else { Side(b, a, whole.face) })
      }
    } else {
      sides.push(part)
    }

    part = later.pop() else return
  }
}
