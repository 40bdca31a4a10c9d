// Decides whether an edge is drawn, and as what, from the faces that meet along it.

part proofs/kinds

import vectors { Vec3 }
import ../geometry/planes { Plane }

// An edge that's both a silhouette and a crease is a silhouette, and one between two patches is a
// patch line only if it's nothing else. Only a section has cut outline and hatching, which don't
// follow edges.
pub type Kind = border | silhouette | crease | cut_outline | hatching | patch_line

// A face as it leaves an edge.
pub data Wing {
  // Its normal is the edge's direction crossed with the way that the face leaves, whatever the
  // face's winding.
  own: Plane,

  // The same for a wider face that a thin one is flat with, or else for the face itself.
  guide: Plane,

  // 1 if the face lies to the left of the edge on the page, and -1 if to the right. A face that's
  // seen edge on has the lean that it inherited, or else 0.
  lean: Int,
  is_edge_on: Bool,
}

// The wing lies in the plane that has this normal, but for the rounding of F64s, and has no less
// than the least wobble that a scene gives.
spec fn lies_along(wing: Wing, normal: Vec3<F64>) -> Bool {
  (wing.own.normal.x - normal.x).abs() <= 1e-13
    and (wing.own.normal.y - normal.y).abs() <= 1e-13
    and (wing.own.normal.z - normal.z).abs() <= 1e-13
    and 5e-13 <= wing.own.wobble <= 1.0
    and 5e-13 <= wing.guide.wobble <= 1.0
}

// This holds for any unit vector, however it was rounded.
spec fn is_about_unit(v: Vec3<F64>) -> Bool {
  (v.x.abs() <= 1.01 and v.y.abs() <= 1.01 and v.z.abs() <= 1.01)
    and (v.x.abs() >= 0.5 or v.y.abs() >= 0.5 or v.z.abs() >= 0.5)
}

// The faces all lie in one plane, and on both sides of the edge.
spec fn are_flat(wings: [Wing]) -> Bool {
  if wings.is_empty() { return false }
  normal = wings[0].own.normal
  is_about_unit(normal)
    and lies_along(wings[0], normal)
    and (any wing in wings { lies_along(wing, -normal) })
    and every wing in wings { lies_along(wing, normal) or lies_along(wing, -normal) }
}

spec fn may_be_flat(a: Plane, b: Plane) -> Bool {
  a.normal.dot(b.normal) <= 0.0 and a.normal.cross(b.normal).length() <= a.wobble + b.wobble
}

// The faces are in one plane, or there are two that are flat to within their wobble.
pub spec fn count_as_flat(wings: [Wing]) -> Bool {
  are_flat(wings)
    or (wings is [a, b] and may_be_flat(a.own, b.own) and may_be_flat(a.guide, b.guide))
}

spec fn surely_bend(a: Plane, b: Plane) -> Bool {
  a.normal.cross(b.normal).length() > a.wobble + b.wobble
}

spec fn may_bend_by(a: Plane, b: Plane, angle: F64) -> Bool {
  a.normal.cross(b.normal).length().atan2(-a.normal.dot(b.normal)) + a.wobble + b.wobble >= angle
}

// Returns none for an edge that isn't drawn. `crease_angle` is in radians.
pub fn classify(wings: [Wing], crease_angle: F64) -> Kind? {
  require not wings.is_empty()
  claim result != :patch_line

  // A flat diagonal is never drawn, whatever the view and the crease angle.
  claim if are_flat(wings) { result is none }

  // Nor is a line between faces that are only flat to within their wobble, unless they turn away.
  claim if wings is [a, b] and may_be_flat(a.own, b.own) and may_be_flat(a.guide, b.guide) {
    result is none or (result == :silhouette and a.lean * b.lean > 0)
  }

  // A lone face has a line, and so do two that surely bend, if they turn away or bend enough.
  claim if wings.size == 1 { result is not none }
  claim if wings is [a, b] and surely_bend(a.own, b.own) {
    if a.lean * b.lean >= 0 { result is not none }
  }

  claim if wings is [a, b] and surely_bend(a.own, b.own) {
    if may_bend_by(a.own, b.own, crease_angle) and may_bend_by(a.guide, b.guide, crease_angle) {
      result is not none
    }
  }

  // And two faces that can't bend that much have no crease.
  claim if wings is [a, b] and result == :crease { may_bend_by(a.own, b.own, crease_angle) }

  proof if are_flat(wings) { flat_wings_pair_off(wings) }

  // Faces that lie on top of each other, as in a two-sided sheet, count as one.
  first = wings[0]
  at = 1 + (wings[1..].find_where(wing => not coincide(first, wing)) else return :border)
  second = wings[at]
  is_junction =
    wings[at + 1..].any(wing => not coincide(first, wing) and not coincide(second, wing))

  // A curve can be so gentle that its faces lie flat, and still turn away.
  if not is_junction and lie_flat(first, second) {
    is_curved = not first.own.is_parallel(second.own)
    return if is_curved and first.lean * second.lean > 0 { :silhouette } else { none }
  }

  if turn_away(wings) { return :silhouette }
  if is_junction or bend_by(first, second, crease_angle) { :crease } else { none }
}

// Returns the place of the first face that doesn't lie on top of the first of all, if the surface
// bends between those two.
pub fn find_bend(wings: [Wing]) -> Int? {
  require not wings.is_empty()
  claim if result is some(at) { 0 < at < wings.size }
  claim if count_as_flat(wings) { result is none }
  claim if wings is [a, b] and surely_bend(a.own, b.own) { result == 1 }

  proof if are_flat(wings) { flat_wings_pair_off(wings) }
  at = 1 + try wings[1..].find_where(wing => not coincide(wings[0], wing))
  if lie_flat(wings[0], wings[at]) { none } else { at }
}

// Says whether there are just two faces, and they're flat to within the tolerance.
pub fn is_flat(wings: [Wing]) -> Bool { wings is [a, b] and lie_flat(a, b) }

// Says whether two faces lie on top of each other.
fn coincide(a: Wing, b: Wing) -> Bool { a.own.normal.dot(b.own.normal) > 0.0 and share_plane(a, b) }

fn lie_flat(a: Wing, b: Wing) -> Bool {
  a.own.normal.dot(b.own.normal) <= 0.0 and share_plane(a, b)
}

// Thin faces are held to their guides' wobble. A bend has to show both between the faces and
// between their guides, since rounding can tilt a thin face, and a curve can lead away from its
// guide.
fn share_plane(a: Wing, b: Wing) -> Bool {
  a.own.may_be_parallel(b.own)
    and (a.own.sine_to(b.own) <= a.guide.wobble + b.guide.wobble
      or a.guide.may_be_parallel(b.guide))
}

// Says whether the surface bends by at least `angle`.
pub fn bend_by(a: Wing, b: Wing, angle: F64) -> Bool {
  most_bend(a.own, b.own) >= angle and most_bend(a.guide, b.guide) >= angle
}

// The wobble settles a tie, so that a shape's equal bends are all drawn.
fn most_bend(a: Plane, b: Plane) -> F64 {
  a.sine_to(b).atan2(-a.normal.dot(b.normal)) + a.wobble + b.wobble
}

// The surface turns away at an edge unless it carries on to both sides of it on the page. A face
// that's seen edge on is on neither side.
fn turn_away(wings: [Wing]) -> Bool {
  has_left = wings.any(wing => wing.lean > 0 and not wing.is_edge_on)
  has_right = wings.any(wing => wing.lean < 0 and not wing.is_edge_on)
  not (has_left and has_right)
}
